// The gang, which only the contractor keeps.
import calls
import unicode
import server/backend { Staff, Tx }
import ./state { Shearer, State }

pub type ShearerName = state.ShearerName

pub data GangMember { key id: Text, name: Text }

export query list(_: Staff, db: State) -> List<GangMember> {
  db.shearers.all().map(row => GangMember { id: row.key(), name: row.value().name })
}

export mutation add(_: Staff, edit db: State, edit tx: Tx, name: ShearerName) -> Text {
  check_name_is_free(db, name)
  id = tx.new_id()
  db.shearers.insert(id, Shearer { name })
  id
}

// The tally shows nothing of a shearer but their name, so two can't share one.
fn check_name_is_free(db: State, name: Str) {
  wanted = unicode.name_key(name)
  if db.shearers.all().values().any(other => unicode.name_key(other.name) == wanted) {
    fail calls.invalid("There's already a {name} in the gang. Add an initial.", field: "name")
  }
}
