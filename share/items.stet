// A belonging on a claim, and how far it has got.
import ./belongings { Belonging }

pub type Reason = Text
  where not it.is_blank() and it.char_count() <= 500, "Give a reason, in up to 500 characters."

pub data Correction { belonging: Belonging, reason: Reason }

pub type Ruling = accepted | corrected(Correction) | declined(Reason)

// An item is a draft until it's sent. `listed` is always what the policyholder wrote.
// The two counts run from when it was sent, so that a ruling is refused if it comes from a screen
// that showed a removed photo, or the loss's earlier day, cause or address.
pub data Item {
  listed: Belonging,
  sent_at: Moment? = none,
  ruling: Ruling? = none,
  photos_removed: Int = 0,
  loss_revisions: Int = 0,
} where ruling is none or sent_at is not none

pub fn Item.is_sent(self) -> Bool { @sent_at is not none }

pub fn Item.is_waiting(self) -> Bool { @is_sent() and @ruling is none }

// Returns the figures that a settlement would use, or none if the item was declined.
pub fn Item.counted(self) -> Belonging? {
  claim (result is none) == (@ruling is some(:declined(_)))
  claim if @ruling is none | some(:accepted) { result == @listed }
  claim if @ruling is some(:corrected(correction)) { result == correction.belonging }

  match @ruling {
    some(:declined(_)) => none
    some(:corrected(correction)) => correction.belonging
    else => @listed
  }
}

pub fn Ruling.reason(self) -> Text? {
  match self {
    :accepted => none
    :corrected(correction) => correction.reason
    :declined(reason) => reason
  }
}
