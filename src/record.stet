// The record of changes to the terms, the signing limits and the roles, which only managers read.
import ../share/money { Amount }
import ../share/terms { Terms }
import ./roles { Role }

// Someone as they were known at the time, since names aren't unique and an invitee can be removed.
pub data Party { id: Text, name: Text, email: Text }

// The server's settings add the first manager, and any who is needed to get back in.
pub type Way = by_hand | invitation | withdrawal | server_settings

// Someone who has no account has no role.
pub type Change =
  | terms(was: Terms, now: Terms)
  | limit(whose: Party, was: Amount?, now: Amount?)
  | role(whose: Party, was: Role?, now: Role?, way: Way)

pub data Entry { author: Party, at: Moment, change: Change }
