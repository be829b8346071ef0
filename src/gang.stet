// The gang and its rates, which only the contractor keeps.
import calls { Edit }
import fields
import unicode
import server/backend { Staff, Tx }
import server/private_rows { Private }
import ../share/names { Name }
import ../share/shed { Rate }
import ./access { Viewer }
import ./state { Rates, Shearer, ShearerName, State }

// What the forms edit.
pub data Details {
  name: ShearerName,
  ewes: Rate,
  hoggets: Rate,
  lambs: Rate,
  has_left: Bool = false,
}

pub data GangMember {
  key id: Text,
  name: Name,
  ewes: Rate,
  hoggets: Rate,
  lambs: Rate,
  has_left: Bool,
}

pub GangMember is fields.Fields

export query list(staff: Staff, db: State) -> List<GangMember> {
  viewer = access.as_contractor(staff)
  db.shearers.all().keys().map(id => {
    Details { name, ewes, hoggets, lambs, has_left } = details_of(db, viewer, id)
    GangMember { id, name: Name(name), ewes, hoggets, lambs, has_left }
  })
}

export mutation add(_: Staff, edit db: State, edit tx: Tx, details: Details) -> Text {
  claim if succeeds { has_saved(old db, db, result, details) }

  id = tx.new_id()
  save(edit db, id, details)
  id
}

export mutation update(staff: Staff, edit db: State, id: Text, change: Edit<Details>) -> Details {
  claim if succeeds { has_saved(old db, db, id, result) }

  details = change.over(details_of(db, access.as_contractor(staff), id))
  save(edit db, id, details)
  details
}

fn details_of(db: State, viewer: Viewer, id: Str) -> Details {
  Shearer { name, has_left, .. } = db.shearers.get(id) else fail calls.not_found()
  Rates { ewes, hoggets, lambs } = access.rates(db, viewer, id)
  Details { name, ewes, hoggets, lambs, has_left }
}

fn save(edit db: State, id: Str, details: Details) {
  Details { name, ewes, hoggets, lambs, has_left } = details
  check_name_is_free(db, id, name)
  is_sample = db.shearers.get(id)?.is_sample == true
  db.shearers.put(id, Shearer { name, has_left, is_sample })
  db.rates.put(id, Private(id, Rates { ewes, hoggets, lambs }))
}

// Each rate is saved as that shearer's, for its own sort of sheep, and nobody else's rows change.
spec fn has_saved(before: State, after: State, id: Str, details: Details) -> Bool {
  identical(after, State { ..before, shearers: after.shearers, rates: after.rates })
    and after.shearers.differs_only_at(before.shearers, id)
    and after.rates.differs_only_at(before.rates, id)
    and after.shearers.row(id)?.name == details.name
    and after.rates.row(id) is some(stored)
    and stored.read(private_rows.read_as(id)) is some(rates)
    and (rates.ewes, rates.hoggets, rates.lambs) == (details.ewes, details.hoggets, details.lambs)
}

// The tally shows nothing of a shearer but their name, so two can't share one.
fn check_name_is_free(db: State, id: Str, name: Str) {
  for row in db.shearers.all() {
    if row.key() != id and as_drawn(row.value().name) == as_drawn(name) {
      fail calls.invalid(
        "There's already a {Name(name)} in the gang. Add an initial.",
        field: "name",
      )
    }
  }
}

// A page draws any gap as one space, and some characters not at all. Case is ignored too.
fn as_drawn(name: Str) -> Text {
  var visible = ""
  for c in name.chars {
    if not unicode.is_default_ignorable(c) { visible.push_char(c) }
  }

  unicode.name_key(unicode.words(visible).join(" "))
}
