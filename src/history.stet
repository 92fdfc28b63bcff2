// What has been done on a claim, and the messages between its policyholder and the staff.
import calls { Seen }
import server/backend { Tx, User }
import server/private_rows { Private }
import ./access { OpenClaim }
import ./account
import ./claim_file { Unanswered }
import ./news
import ./state { Event, State }

pub type Message = Text
  where not it.is_blank() and it.char_count() <= 2_000, "Write a message of up to 2,000 characters."

pub data Line { key id: Text, author: Text, at: Moment, text: Text, is_message: Bool }

// `older` is the cursor for the next page. `unanswered_id` is only given to staff.
pub data Timeline { lines: List<Line>, older: Text?, unanswered_id: Text? }

const page_size = 50

// The newest comes first.
export query timeline(user: User, db: State, id: Text, cursor: Text) -> Timeline {
  // Each line is one that's saved under this claim. A proof can't tell which are on which page.
  claim if succeeds {
    every line in result.lines {
      db.saved_event((id, line.id)) is some(event)
        and line.author == account.name_of(db, event.author_id)
        and (line.at, line.text, line.is_message) == (event.at, event.text, event.is_message)
    }
  }

  opened = access.claim_for(db, user, id, :read)
  page = db.history.all().under(id).reversed().page(cursor, page_size, ((_, event_id), stored) => {
    Event { author_id, at, text, is_message } = try access.open(user, stored)
    some(Line { id: event_id, author: account.name_of(db, author_id), at, text, is_message })
  })

  is_staff = access.may(user, opened.holder_id, :review)
  unanswered_id = if is_staff { opened.file.unanswered?.latest_id } else { none }
  Timeline { lines: page.items, older: page.next, unanswered_id }
}

export mutation write(user: User, edit db: State, edit tx: Tx, id: Text, message: Message) {
  var opened = access.claim_for(db, user, id, :read)
  latest_id = add(edit db, edit tx, opened, message.trim(), is_message: true)
  if access.may(user, opened.holder_id, :review) {
    opened.file.unanswered = none
    news.tell_holder(edit tx, opened, :message)
  } else {
    opened.file.unanswered = Unanswered {
      since: opened.file.unanswered?.since else tx.now,
      latest_id,
    }
  }

  opened.save(edit db)
}

// For a message such as "Thank you", which would otherwise stay on the desk.
export mutation skip_reply(user: User, edit db: State, id: Text, seen_id: Seen<Text>) {
  var opened = access.claim_for(db, user, id, :review)
  unanswered = opened.file.unanswered else return
  seen_id.check_unchanged(unanswered.latest_id, "There's a newer message. Please read it first.")
  opened.file.unanswered = none
  opened.save(edit db)
}

// This goes by who wrote each message, and not by their role, which may have changed since.
pub fn has_staff_message(db: State, id: Str) -> Bool {
  claim result == any key: (Text, Text) {
    key.0 == id
      and db.saved_event(key) is some(event)
      and event.is_message
      and db.history.row(key)?.owner != event.author_id
  }

  db.history.count_by(it => it.from_staff, id) > 0
}

// `deed` follows the user's name, as in "accepted “Sofa”."
pub fn record(edit db: State, edit tx: Tx, opened: OpenClaim, deed: Str) {
  _ = add(edit db, edit tx, opened, deed, is_message: false)
}

fn add(edit db: State, edit tx: Tx, opened: OpenClaim, text: Str, is_message: Bool) -> Text {
  event_id = tx.new_id()
  event = Event { author_id: tx.user_id, at: tx.now, text, is_message }
  db.history.insert((opened.id, event_id), Private(opened.holder_id, event))
  event_id
}
