// Which account is which shearer. Anyone can join, but sees nothing until the contractor has said
// who they are.
import calls { Seen }
import server/backend { Staff, Tx }
import ../share/names { Name }
import ./account
import ./roles
import ./state { database, State }

pub data SignIn { key account_id: Text, name: Name, email: Name, shearer_id: Text? }

// The accounts that are a shearer's, or are waiting to be.
export query list(_: Staff) -> List<SignIn> {
  db = database.state()
  database.members().list().items.filter_map(member => {
    shearer_id = db.sign_ins.get(member.id)
    is_waiting = not member.disabled and not roles.is_contractor(member.role)
    if shearer_id is none and not is_waiting { return none }
    name = account.name_of(db, member.id)
    SignIn { account_id: member.id, name, email: Name(member.name), shearer_id }
  })
}

export mutation let_in(_: Staff, edit db: State, edit tx: Tx, account_id: Text, shearer_id: Text) {
  check_not_own(tx, account_id)
  if tx.members.get(account_id) is none { fail calls.not_found("That account has been removed.") }
  shearer = db.shearers.get(shearer_id) else fail calls.invalid("Choose someone from the gang.")
  if db.sign_ins.has(account_id) { fail calls.invalid("They've already been let in.") }
  if db.account_of(shearer_id) is not none {
    fail calls.invalid("Someone already signs in as {Name(shearer.name)}.")
  }

  db.sign_ins.insert(account_id, shearer_id)
}

// For a mistake. The account goes back to waiting, and the shearer keeps their counts and claims.
export mutation shut_out(
  _: Staff,
  edit db: State,
  edit tx: Tx,
  account_id: Text,
  shearer_id: Seen<Text?>,
) {
  check_not_own(tx, account_id)
  shearer_id.check_unchanged(db.sign_ins.get(account_id))
  db.end_sign_in(account_id)
}

// Otherwise a contractor could be each side of a claim in turn, and then approve it.
fn check_not_own(tx: Tx, account_id: Str) {
  if account_id == tx.user_id { fail calls.forbidden("You can't change who you sign in as.") }
}
