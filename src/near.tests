import time
import server/private_rows { Private }
import ../share/terms { starting_terms }
import ./claim_file { ClaimFile }
import ./ledger { Ledger }
import ./samples { burst_pipe }

expect address_key("1 ELM ST.") == address_key("1 Elm St")
expect address_key(" 1,\tElm-St\u{200b}\u{a0}") == address_key("1 Elm St")
expect address_key("11 Elm St") != address_key("1 Elm St")
expect address_key("3 RUE ÉMILE") == address_key("3 rue e\u{301}mile")
expect address_key("3 rue Émile") != address_key("3 rue Mile")
expect address_key("GROSSE STRASSE 5") == address_key("Große Straße 5")
expect address_key("ул. Мира 1") == address_key("УЛ МИРА, 1")
expect address_key("ул. Мира 1") != address_key("ул. Лени 1")

type Offset = Int where 0 <= it <= 20
type Choice = Int where 0 <= it < 4

// Each spelling has the number of its home.
const spellings: List<(Text, Int)> = [
  ("1 Elm St", 0), ("1 ELM ST.", 0), ("11 Elm St", 1), ("1 Elm", 2),
]

test "the near claims are those within a week that share a policyholder or a home" (
  reports: List<(Choice, Offset, Choice)>,
) {
  // These run over the end of a year, a leap day, and the ends of the calendar.
  start = burst_pipe(each("2025-12-22", "2024-02-20", "0001-01-01", "9999-12-11")).date
  var db = State {}, saved = List<(Text, Text, Loss, Int, Int)>()
  for number, (holder, offset, spelling) in reports {
    date: time.Date = start.plus_days(offset) else panic("that's in the calendar")
    (address, home) = spellings[spelling]
    (id, holder_id, loss) =
      ("claim {number}", "holder {holder}", Loss { ..burst_pipe(), date, address })
    if db.claims.find(it => it.loss, (holder_id, date)) is not none { continue }
    file = ClaimFile { loss, reported_at: Moment.epoch(), ledger: Ledger(starting_terms) }
    db.claims.insert(id, Private(holder_id, file))
    saved.push((id, holder_id, loss, offset, home))
  }

  for (id, holder_id, loss, offset, home) in saved {
    expected = saved
      .filter(
        it => it.0 != id and (it.3 - offset).abs() <= 7 and (it.1 == holder_id or it.4 == home)
      )
      .map(it => copy it.0)
    expect ids(db, id, holder_id, loss, have_paid: false).sorted() == expected.sorted()
    expect ids(db, id, holder_id, loss, have_paid: true).is_empty()

    own = saved.filter(it => it.1 == holder_id and (it.3 - offset).abs() <= 7).map(it => copy it.0)
    expect own_ids_near(db, holder_id, loss.date) == own.sorted()
  }
}
