import test_tabs { css }
import server/scenarios
import ./account { contractor, joined }
import ./main { play }

with scenarios

test "the contractor adds shearers, but not two with one name" with test_tabs {
  play(() => {
    tab = contractor().open_tab("/gang")
    for name in ["Mere", "Tom", "mere"] {
      tab.type("Name", name)
      tab.click("Add to the gang")
    }

    expect tab.texts(css("main li p")) == ["Mere", "Tom"]
    expect tab.is_visible("There's already a mere in the gang. Add an initial.")
  })
}

test "nobody else can add one" {
  play(() => {
    expect joined("ann").send(Server.gang.add("Ann")) fails e and e.kind is :forbidden
  })
}
