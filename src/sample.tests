import test_tabs { BrowserTab, css, open_tab }
import server/scenarios { TestClient, checkpoint, wait }
import ../share/shed { Flock }
import ./days
import ./gang
import ./helpers/accounts { contractor, joined, let_in_as, mailed_code }
import ./helpers/fixture { monday }
import ./helpers/requests { at_glenmore, earned, hire, load_sample, rubbing_out, tally_of }
import ./helpers/screens { answer_by_form, in_cell }
import ./main { play }
import ./pay
import ./run { HeadCount }
import ./runs

with scenarios

const today = time.Date { year: 2027, month: 3, day: 1 }

test "the sample has claims that can be taken the rest of the way" with test_tabs {
  play(() => {
    jo = contractor().open_tab("/")
    jo.click("Load the sample")
    expect jo.texts(css("h1")) == ["676 ewes shorn at Glenmore Station, 10 in dispute"]
    answer_by_form(jo, "Approve", "Col claims 6 from Isla")
    expect [2, 3].flat_map(stand => jo.texts(in_cell(stand, 2, ".count b"))) == ["47", "44"]

    mere = let_in_as("mere", contractor().send(Server.gang.list())[0].id).open_tab("/")
    answer_by_form(mere, "Agree", "Tama claims 4 from Mere")
    expect mere.texts(css(".stand .total")) == ["170", "149", "141", "132", "84"]

    jo.click("Clear the sample")
    jo.click("Clear it")
    expect jo.is_visible("The tally book is empty")
      and contractor().send(Server.gang.list()).is_empty()
  })
}

test "the example in README.md settles a claim, with the counts that it gives" with test_tabs {
  play(() => {
    jo = contractor().open_tab("/")
    jo.click("Load the sample")
    expect example_counts(jo) == ["60", "170", "46", "149", "223", "676"]

    (mere, since) = (open_tab("/", browser: "private"), checkpoint())
    mere.click("Create an account")
    mere.type("Email", "mere@example.com")
    mere.type("Name", "Mere")
    mere.type("Password", "wool-and-raddle")
    mere.click("Join")
    mere.type("Code", mailed_code("mere", since))
    mere.click("Join")
    expect mere.is_visible("Waiting to be let in")

    jo.click("Gang")
    jo.type("Who is mere@example.com?", "Mere")
    jo.click("Let mere@example.com in")
    wait(5s)
    answer_by_form(mere, "Agree", "Tama claims 4 from Mere")
    expect example_counts(mere) == ["60", "170", "46", "149", "223", "676"]
    jo.click("Tally")
    answer_by_form(jo, "Approve", "Tama claims 4 from Mere")
    expect example_counts(jo) == ["56", "166", "50", "153", "223", "676"]
  })
}

// Run 3 and the day's total, for Mere, Tama and the farmer.
fn example_counts(tab: BrowserTab) -> List<Text> {
  stands = tab.texts(css(".stand :is([data-run='3'] .count b, .total)"))
  stands[..4] + tab.texts(css(".farmer :is([data-run='3'] b, .total)"))
}

test "only the contractor loads the sample, and never over a real gang" {
  play(() => {
    expect joined("mal").send(Server.sample.load(today)) fails e and e.kind is :forbidden
    shed = monday()
    expect shed.jo.send(Server.sample.load(today)) fails e and e.message.contains("of your own")
    expect shed.tom.send(Server.sample.clear()) fails e and e.kind is :forbidden
  })
}

test "a real shearer can't be given a stand on a sample day" with test_tabs {
  play(() => {
    (ids, jo, kim) = (load_sample(), contractor(), hire("Kim", 2.50))
    tab = jo.open_tab("/")
    tab.click("More for this day")
    tab.click("Add a stand")
    expect tab.texts(css("dialog option")).is_empty()
    expect tab.has_text(css("dialog"), "Start a real day")
    sample_day = copy jo.send(Server.days.list())[0].id
    expect jo.send(Server.days.add_stand(sample_day, kim)) fails e
      and e.message.contains("Start a real day")

    real = jo.send(Server.days.start([kim, ids[0]], at_glenmore()))
    jo.send(Server.runs.write_up(real, 1, [50, 0], 50))
    expect earned(let_in_as("kim", kim)) == 125.00
    tab.visit("/days/{real}")
    tab.click("More for this day")
    tab.click("Add a stand")
    expect tab.texts(css("dialog option")) == ["Tama", "Col", "Isla", "Josie"]
  })
}

test "a phone's first screen says that a day is a sample, and leads to a claim" with test_tabs {
  play(() => {
    tab = let_in_as("mere", load_sample()[0]).open_tab("/")
    tab.resize(390, 700)
    notice = tab.bounding_box(css("p", text: "This day is part of the sample."))
    expect notice.y + notice.height <= tab.bounding_box(css("figure")).y < 600.0

    link = "1 claim is yours to answer"
    expect tab.bounding_box(link).y < notice.y
    tab.click(link)
    wait(2s)
    expect 0.0 < tab.bounding_box("Agree: Tama claims 4 from Mere").y < 600.0
  })
}

test "clearing the sample keeps real days, and whoever shore on them" {
  play(() => {
    (ids, jo) = (load_sample(), contractor())
    _ = hire("Wiri")
    real = jo.send(Server.days.start([ids[1]], at_glenmore()))
    jo.send(Server.sample.clear())
    expect jo.send(Server.days.list()).map(day => copy day.id) == [real]
    expect jo.send(Server.gang.list()).map(member => copy member.name.raw) == ["Tama", "Wiri"]
  })
}

test "clearing the sample takes what was rubbed out of its days, and not of real ones" {
  play(() => {
    (ids, jo) = (load_sample(), contractor())
    sample_day = copy jo.send(Server.days.list())[0].id
    real = jo.send(Server.days.start(ids, at_glenmore()))
    for day in [sample_day, real] {
      jo.send(Server.runs.write_up(day, 4, [1, 2, 3, 4, 5], 15))
      jo.send(rubbing_out(jo, day, 4))
    }

    jo.send(Server.sample.clear())
    expect jo.send(Server.days.list()).map(day => copy day.id) == [real]
    expect tally_of(jo, real).rubbed_out.map(run => run.farmer_count) == [15]
  })
}

test "nobody is paid for the sample's sheep along with real ones, or judged by its pace" {
  play(() => {
    (ids, jo) = (load_sample(), contractor())
    mere = let_in_as("mere", ids[0])
    expect earned(mere) == 416.50

    real = jo.send(Server.days.start([ids[0], hire("Wiri", 2.00)], at_glenmore()))
    jo.send(Server.runs.write_up(real, 1, [10, 10], 20))
    expect jo.send(Server.pay.wages(none)).rows.map(row => "{row.name} {row.pay}")
      == ["Mere 24.50", "Wiri 20.00"]
    expect earned(mere) == 24.50
    expect tally_of(jo, real).shearers[0].usual is none
  })
}

type DaysAgo = Int where 0 <= it <= 9
data RealDay { days_ago: DaysAgo, flock: Flock, meres: HeadCount, wiris: HeadCount }
type RealDays = List<RealDay> where 1 <= it.size <= 3

// Everything that says what someone has shorn or is owed.
fn figures(jo: TestClient, day_ids: [Text]) -> List<Text> {
  var found = List<Text>()
  for week in [none, some(today), today.plus_days(-7), today.plus_days(-14)] {
    wages = jo.send(Server.pay.wages(week))
    found.push(
      "{wages.week.monday}, {wages.week.earlier else today}, {wages.week.later else today}"
    )
    for row in wages.rows {
      lines = jo.send(Server.pay.sheet(row.shearer_id, week)).lines
      found.push("{row.name}: {row.sheep} for {row.pay}, or {lines.sum(it => it.pay)}")
    }
  }

  for id in day_ids {
    for shearer in tally_of(jo, id).shearers { found.push("usually {shearer.usual else 0}") }
  }

  found
}

test "once there's a real day, clearing the sample changes no pay or pace" (real: RealDays) {
  set_time_limit(2m)
  play(() => {
    (ids, jo) = (load_sample(), contractor())
    stands: List<Text> = [ids[0], hire("Wiri")]
    var day_ids = List<Text>()
    for RealDay { days_ago, flock, meres, wiris } in real {
      date = today.plus_days(-days_ago) else panic("that's a date")
      id = jo.send(Server.days.start(stands, at_glenmore("{date}", flock)))
      jo.send(Server.runs.write_up(id, 1, [meres, wiris], meres + wiris))
      day_ids.push(id)
    }

    with_sample = figures(jo, day_ids)
    jo.send(Server.sample.clear())
    expect with_sample == figures(jo, day_ids)
  })
}
