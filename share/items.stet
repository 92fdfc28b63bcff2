// A belonging on a claim, and how far it has got.
import ./belongings { Belonging }

// An item is a draft until it's sent.
pub data Item { listed: Belonging, sent_at: Moment? = none }

pub fn Item.is_sent(self) -> Bool { @sent_at is not none }
