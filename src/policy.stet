// The terms that each new claim gets.
import calls { Edit }
import server/backend { Tx, User }
import ../share/terms { Category, Terms }
import ./access
import ./record
import ./state { State }

export query current(_: User, db: State) -> Terms { db.terms }

// allow(mass-assignment): A manager sets all of the terms.
export mutation change(user: User, edit db: State, edit tx: Tx, edited: Edit<Terms>) -> Terms {
  // `State.rules` would hold if a manager's change saved any terms at all.
  claim if succeeds { db.terms == edited.over(old db.terms) }

  access.check_manager(user)
  changed = edited.over(db.terms)
  if changed.covers.map(it => it.category) != Category.all {
    fail calls.invalid("The terms have to list each category once.")
  }

  was = replace(edit db.terms, changed)
  if changed != was { record.add(edit db, edit tx, :terms(was, changed)) }
  changed
}
