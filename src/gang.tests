import test_tabs { BrowserTab }
import server/scenarios
import ./helpers/accounts { contractor, joined }
import ./helpers/requests { hire }
import ./helpers/screens { table_rows }
import ./main { play }

with scenarios

fn add_by_form(tab: BrowserTab, name: Str, lambs: Str) {
  tab.click("Add a shearer")
  tab.type("Name", name)
  tab.type("Per ewe", "2.5")
  tab.type("Per hogget", "2.35")
  tab.type("Per lamb", lambs)
  tab.click("Save")
}

test "the contractor adds a shearer with their rates, and changes one" with test_tabs {
  play(() => {
    tab = contractor().open_tab("/gang")
    add_by_form(tab, "Mere", "2")
    expect table_rows(tab) == ["Mere | $2.50 | $2.35 | $2.00 | No account yet | Edit"]
    tab.click("Edit Mere")
    tab.type("Per lamb", "2.10")
    tab.click("Has left the gang")
    tab.click("Save")
    expect table_rows(tab) == ["Mere (has left) | $2.50 | $2.35 | $2.10 | No account yet | Edit"]
  })
}

test "a name that's taken and a rate of nothing are explained" with test_tabs {
  play(() => {
    _ = hire("Mere")
    tab = contractor().open_tab("/gang")
    add_by_form(tab, "mere", "0")
    expect tab.is_visible("Enter a rate from 0.01 to 100.00.")
    tab.type("Per lamb", "2")
    tab.click("Save")
    expect tab.is_visible("There's already a mere in the gang. Add an initial.")
  })
}

test "a slip of the space bar doesn't make a second Tom B" {
  play(() => {
    _ = hire("Tom B")
    expect hire("Tom  B") fails e and e.message.contains("in the gang. Add an initial.")
  })
}

test "nobody else can read or change the gang" {
  play(() => {
    (id, ann) = (hire("Ann"), joined("ann"))
    details = Details { name: "Ann", ewes: 2.00, hoggets: 1.90, lambs: 1.80 }
    expect ann.send(Server.gang.list()) fails e and e.kind is :forbidden
    expect ann.send(Server.gang.add(details)) fails e and e.kind is :forbidden
    expect ann.send(Server.gang.update(id, Edit.of(details, details))) fails e
      and e.kind is :forbidden
  })
}

// Each of these is drawn as one space between two words, or as nothing at a name's end.
const gaps: [Str] = [" ", "  ", "\t", "\n", "\u{a0}", " \u{200b}", "\u{ad} ", " \u{200e} "]

test "names that are drawn alike count as one, and others don't" {
  (gap, ending) = (each(gaps), each(gaps))
  var db = State {}
  db.shearers.put("tom", Shearer { name: "Tom B" })
  expect check_name_is_free(db, "new", "tom{gap}b{ending}") fails _
  expect check_name_is_free(db, "tom", "tom{gap}b{ending}") succeeds
  expect check_name_is_free(db, "new", each("Tom{gap}C", "Tomb{ending}", "Tōm{gap}B")) succeeds
}
