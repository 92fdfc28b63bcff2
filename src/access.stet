// Who may see and do what. Queries and mutations get their rows from these functions, and don't
// test the user themselves.
import calls
import server/backend { User }
import server/private_rows { Private }
import ../share/money { Amount, Usd }
import ./claim_file { ClaimFile }
import ./roles { Role }
import ./state { State }

fn role_of(user: User) -> Role { roles.with_rank(user.role) }

pub fn is_staff(user: User) -> Bool { role_of(user) is not :policyholder }

pub fn is_manager(user: User) -> Bool { role_of(user) is :manager }

// The limit that's shown on a user's desk.
pub fn signing_reach(db: State, user: User) -> Amount? {
  match role_of(user) {
    :policyholder => none
    :adjuster => db.signing_limits.get(user.id)
    :manager => db.signing_limits.all().values().max()
  }
}

// The ids of those who could sign for this total on a policyholder's claim, lowest limit first.
pub fn signers_for(db: State, holder_id: Str, total: Usd) -> List<Text> {
  db.signing_limits.all()
    .to_list()
    .filter(((signer_id, most)) => most >= total and signer_id != holder_id)
    .sorted_by(((_, most)) => most)
    .map(((signer_id, _)) => copy signer_id)
}

// Whether an adjuster has to leave a total to a colleague, or a manager has to raise a limit.
pub fn is_out_of_reach(db: State, user: User, holder_id: Str, total: Usd) -> Bool {
  signers = signers_for(db, holder_id, total)
  if role_of(user) is :manager { return signers.is_empty() }
  may(user, holder_id, :decide) and not signers.has(user.id)
}

pub fn check_manager(user: User) {
  if role_of(user) is not :manager { fail calls.forbidden("Only a claims manager can do that.") }
}

// This is the only way for a query to look inside a private row.
pub fn open<T>(user: User, stored: Private<T>) -> read T? {
  from stored

  // Policyholders see only their own claims, and adjusters and managers see everyone's.
  claim (result is not none)
    == (stored.owner == user.id
      or user.role == Role.adjuster.rank()
      or user.role == Role.manager.rank())

  if stored.owner != user.id and role_of(user) is :policyholder { return none }
  stored.read(private_rows.read_as(stored.owner))
}

// To `list` is to say what was lost, to `review` is to see what only staff may, and to `decide` is
// to rule or to sign. To `mark` is to say that a claim and one near it are separate losses.
pub type Action = read | list | review | decide | change_terms | mark

// Returns why someone who can see a claim may not do this to it. The first row that matches wins.
table refusal(action: Action, is_holder: Bool, role: Role) -> Str? {
  :read         | _     | _                     => none
  :list         | true  | _                     => none
  :list         | false | _                     => "Only the policyholder can change what they've reported."
  :review       | false | :adjuster or :manager => none
  :review       | _     | _                     => "That's only for the staff who handle this claim."
  :decide       | true  | _                     => "You can't decide your own claim."
  :decide       | false | :adjuster             => none
  :decide       | false | _                     => "Only an adjuster can rule on items or sign."
  :change_terms | false | :manager              => none
  :change_terms | _     | _                     => "Only a claims manager can do that, and not for their own claim."
  :mark         | false | :manager              => none
  :mark         | _     | _                     => "Only a claims manager who holds neither claim can mark them."
}

// The same rules as NOTES.md words them, for the claims here and on the mutations.
pub spec fn is_entitled(db: State, user: User, id: Str, action: Action) -> Bool {
  stored = db.claims.row(id) else return false
  is_holder = stored.owner == user.id
  is_adjuster = user.role == Role.adjuster.rank() and not is_holder
  is_manager = user.role == Role.manager.rank() and not is_holder
  match action {
    :read => is_holder or is_adjuster or is_manager
    :list => is_holder
    :review => is_adjuster or is_manager
    :decide => is_adjuster
    :change_terms | :mark => is_manager
  }
}

pub fn may(user: User, holder_id: Str, action: Action) -> Bool {
  refusal(action, is_holder: holder_id == user.id, role: role_of(user)) is none
}

// A copy of a saved claim, to read or to change and save.
pub data OpenClaim { id: Text, holder_id: Text, file: ClaimFile }

// Someone else's claim gets the same answer as one that doesn't exist.
pub fn claim_for(db: State, user: User, id: Str, action: Action) -> OpenClaim {
  claim succeeds == is_entitled(db, user, id, action)
  claim if succeeds {
    result.id == id and db.claims.row(id)?.owner == result.holder_id
  }

  claim if succeeds { identical(db.saved_file(id), some(result.file)) }

  missing = "We can't find that claim."
  stored = db.claims.get(id) else fail calls.not_found(missing)
  file = open(user, stored) else fail calls.not_found(missing)
  if refusal(action, is_holder: stored.owner == user.id, role: role_of(user)) is some(reason) {
    fail calls.forbidden(reason)
  }

  OpenClaim { id, holder_id: stored.owner, file }
}

pub fn OpenClaim.save(self, edit db: State) {
  claim identical(db.saved_file(@id), some(@file))

  db.claims.put(@id, Private(@holder_id, @file))
}
