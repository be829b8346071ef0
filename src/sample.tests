import test_tabs { css }
import server/scenarios { TestClient }
import ./account { contractor, joined }
import ./claims { answer_by_form }
import ./days { at_glenmore }
import ./fixture { monday }
import ./gang
import ./main { play }
import ./sign_ins { let_in_as }
import ./tally { tally_of }
import ./pay { earned }
import ./runs

with scenarios

const today = time.Date { year: 2027, month: 3, day: 1 }

// Loads the sample, and returns its shearers' ids by stand.
pub fn load_sample() -> List<Text> {
  jo = contractor()
  jo.send(Server.sample.load(today))
  jo.send(Server.gang.list()).map(member => copy member.id)
}

test "the sample has claims that can be taken the rest of the way" with test_tabs {
  play(() => {
    jo = contractor().open_tab("/")
    jo.click("Load the sample")
    expect jo.texts(css("h1")) == ["676 ewes shorn at Glenmore Station, 10 in dispute"]
    answer_by_form(jo, "Approve", "Col claims 6 from Isla")

    mere = let_in_as("mere", contractor().send(Server.gang.list())[0].id).open_tab("/")
    answer_by_form(mere, "Agree", "Tama claims 4 from Mere")
    expect mere.texts(css(".stand .total")) == ["170", "149", "141", "132", "84"]

    jo.click("Clear the sample")
    jo.click("Clear it")
    expect jo.is_visible("The tally book is empty")
      and contractor().send(Server.gang.list()).is_empty()
  })
}

test "only the contractor loads the sample, and never over a real gang" {
  play(() => {
    expect joined("mal").send(Server.sample.load(today)) fails e and e.kind is :forbidden
    shed = monday()
    expect shed.jo.send(Server.sample.load(today)) fails e and e.message.contains("of your own")
    expect shed.tom.send(Server.sample.clear()) fails e and e.kind is :forbidden
  })
}

test "clearing the sample keeps real days, and whoever shore on them" {
  play(() => {
    (ids, jo) = (load_sample(), contractor())
    _ = gang.hire("Wiri")
    real = jo.send(Server.days.start([ids[1]], at_glenmore()))
    jo.send(Server.sample.clear())
    expect jo.send(Server.days.list()).map(day => copy day.id) == [real]
    expect jo.send(Server.gang.list()).map(member => copy member.details.name) == ["Tama", "Wiri"]
  })
}

test "nobody is paid for the sample's sheep along with real ones, or judged by its pace" {
  play(() => {
    (ids, jo) = (load_sample(), contractor())
    mere = let_in_as("mere", ids[0])
    expect earned(mere) == 416.50

    real = jo.send(Server.days.start([ids[0], gang.hire("Wiri", 2.00)], at_glenmore()))
    jo.send(Server.runs.write_up(real, 1, [10, 10], 20))
    expect jo.send(Server.pay.wages(none)).rows.map(row => "{row.name} {row.pay}")
      == ["Mere 24.50", "Wiri 20.00"]
    expect earned(mere) == 24.50
    expect tally_of(jo, real).shearers[0].usual is none
  })
}
