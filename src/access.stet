// Who may see and do what. Queries and mutations get their rows from these functions, and don't
// test the user themselves.
import calls
import server/backend { User }
import server/private_rows { Private }
import ./roles { Role }

fn role_of(user: User) -> Role { roles.with_rank(user.role) }

pub fn check_manager(user: User) {
  if role_of(user) is not :manager { fail calls.forbidden("Only a claims manager can do that.") }
}

// Returns none if the row is someone else's.
pub fn open<T>(user: User, stored: Private<T>) -> read T? {
  from stored

  claim (result is not none) == (stored.owner == user.id)

  stored.read(private_rows.read_as(user.id))
}
