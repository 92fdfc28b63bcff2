// A manager's word that two near claims are for separate losses. Policyholders see nothing of it.
import ../share/items { Reason }

pub data Mark { author_id: Text, at: Moment, reason: Reason }

// The id of each claim and the revision of its loss, with the lower id first. A mark is saved under
// this, so it lapses as soon as either loss is revised.
pub type Pair = (Text, Int, Text, Int)

pub fn pair(id: Str, revision: Int, other_id: Str, other_revision: Int) -> Pair {
  claim result == (id, revision, other_id, other_revision)
    or result == (other_id, other_revision, id, revision)
  claim result.0 <= result.2

  if id < other_id {
    (id, revision, other_id, other_revision)
  } else {
    (other_id, other_revision, id, revision)
  }
}
