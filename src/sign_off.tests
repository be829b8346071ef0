import test_tabs { BrowserTab, css }
import server/scenarios { wait }
import ../share/shed { days_figure }
import ./helpers/accounts { contractor, invited }
import ./helpers/fixture { Shed, monday, toms_stand }
import ./helpers/requests {
  answer, at_farm, at_glenmore, earned, edit_day, hire, load_sample, rubbing_out, set_rate,
  sign_day, signing_off, tally_of,
}
import ./main { play }
import ./pay
import ./runs

with scenarios

fn sign_as_written(shed: Shed) { sign_day(shed.jo, shed.day, [84, 97, 61]) }

test "a day isn't signed off with a claim open, or on totals that have since moved" {
  play(() => {
    shed = monday()
    id = shed.ask(shed.mere, toms_stand, 4)
    expect sign_as_written(shed) fails e and e.message.contains("open claim")
    answer(shed.tom, id, :agree)
    expect sign_as_written(shed) fails e and e.message.contains("open claim")
    answer(shed.jo, id, :approve)
    expect sign_as_written(shed) fails e and e.code == "changed_elsewhere"

    signing = signing_off(shed.jo, shed.day, [88, 93, 61])
    expect shed.mere.send(signing) fails e and e.kind is :forbidden
    shed.jo.send(signing)
  })
}

test "nothing about a day can change once it's signed off" {
  play(() => {
    (shed, late) = (monday(), hire("Wiri"))
    sign_as_written(shed)
    expect shed.ask(shed.mere, toms_stand, 4) fails e and e.message.contains("signed off")
    expect edit_day(shed.jo, shed.day, at_glenmore(flock: :lambs)) fails e
      and e.message.contains("signed off")
    for change in [
      Server.runs.write_up(shed.day, 3, [1, 1, 1], 3),
      rubbing_out(shed.jo, shed.day, 1),
      Server.days.add_stand(shed.day, late),
      Server.days.remove(shed.day, Seen.of(at_glenmore())),
    ] {
      expect shed.jo.send(change) fails e and e.message.contains("signed off")
    }
  })
}

test "a new rate changes the pay for an open day, and not for one that's signed off" {
  play(() => {
    shed = monday()
    sign_as_written(shed)
    shed.write_up(shed.jo.send(Server.days.start(shed.shearer_ids, at_glenmore())), 1, [0, 10, 0])
    set_rate(shed.jo, "Tom", 3.00)
    expect earned(shed.tom) == 272.50  // 97 at $2.50, and 10 at $3.00
    expect shed.tom.send(Server.pay.sheet(none, none)).lines.map(it => it.is_final) == [true, false]
    wage = copy shed.jo.send(Server.pay.wages(none)).rows[toms_stand]
    expect wage.pay == 272.50 and wage.days == 2 and not wage.is_final
  })
}

test "the contractor signs off a day, and nobody is then offered a change" with test_tabs {
  play(() => {
    shed = monday()
    (jo, mere) = (shed.jo.open_tab("/"), shed.mere.open_tab("/"))
    jo.click("Sign off")
    jo.click("Sign it off")
    wait(5s)
    expect mere.is_visible("Signed off") and mere.count(css("main button")) == 0
    expect jo.count(css("main button")) == 0
  })
}

test "a day isn't signed off at the rate for a flock that she wasn't shown" with test_tabs {
  play(() => {
    shed = monday()
    tab = shed.jo.open_tab("/")
    tab.click("Sign off")
    edit_day(shed.jo, shed.day, at_glenmore(flock: :lambs))
    tab.click("Sign it off")
    expect not tally_of(shed.jo, shed.day).is_signed_off

    expect tab.texts(css("h1")) == ["242 lambs shorn at Glenmore"]
    tab.click("Sign off")
    tab.click("Sign it off")
    expect tally_of(shed.jo, shed.day).is_signed_off
  })
}

// ## When the day or its pay changes while she's being asked

// Presses Sign off, and returns the question.
fn ask(tab: BrowserTab) -> List<Text> {
  tab.click("Sign off")
  tab.texts(css("dialog h2, dialog p"))
}

// Returns whether the day is then signed off.
fn confirm(shed: Shed, tab: BrowserTab) -> Bool {
  tab.click("Sign it off")
  tab.set_network(:ok)
  wait(20s)
  tally_of(shed.jo, shed.day).is_signed_off
}

const is_final = "The tally and the pay will be final, and nobody can claim from this day again."

test "a day isn't signed off at a rate that was raised while she was asked" with test_tabs {
  has_signal = each(true, false)
  play(() => {
    (shed, (bo, _)) = (monday(), invited("bo", :contractor))
    tab = shed.jo.open_tab("/")
    question = ask(tab)
    if not has_signal { tab.set_network(:offline) }
    set_rate(bo, "Tom", 3.00)
    wait(5s)
    expect not confirm(shed, tab) and tab.has_text(css("body"), "has changed since you saw it")
    expect question == [
      "Sign off 242 ewes at Glenmore on Mon, Mar 1, 2027?",
      "The gang has earned $517.25. {is_final}",
    ]

    expect ask(tab)[1] == "The gang has earned $565.75. {is_final}"
    expect confirm(shed, tab) and tab.is_visible("The gang earned $565.75.")
  })
}

test "a day isn't signed off at a farm that was changed while she was asked" with test_tabs {
  play(() => {
    shed = monday()
    tab = shed.jo.open_tab("/")
    _ = ask(tab)
    edit_day(shed.jo, shed.day, at_farm("Ben Nevis"))
    expect not confirm(shed, tab)
    expect ask(tab) == [
      "Sign off 242 ewes at Ben Nevis on Mon, Mar 1, 2027?",
      "The gang has earned $517.25. {is_final}",
    ]
  })
}

test "a run that's written while her tally is open stops her first sign-off" with test_tabs {
  play(() => {
    shed = monday()
    tab = shed.jo.open_tab("/")
    shed.write_up(shed.day, 3, [1, 1, 1])
    wait(5s)
    expect ask(tab)[0] == "Sign off 245 ewes at Glenmore on Mon, Mar 1, 2027?"
    expect not confirm(shed, tab)
    _ = ask(tab)
    expect confirm(shed, tab)
  })
}

test "a rate that's changed and put back while she's asked doesn't stop a sign-off" with test_tabs {
  play(() => {
    shed = monday()
    tab = shed.jo.open_tab("/")
    _ = ask(tab)
    for rate in [shed.Rate(3.00), 2.50] {
      set_rate(shed.jo, "Tom", rate)
      wait(5s)
    }

    expect confirm(shed, tab)
  })
}

test "a day isn't signed off at new rates that come to the same figure" with test_tabs {
  play(() => {
    (shed, (bo, _)) = (monday(), invited("bo", :contractor))
    tab = shed.jo.open_tab("/")
    _ = ask(tab)
    set_rate(bo, "Mere", 2.97)
    set_rate(bo, "Tom", 1.66)
    wait(5s)
    expect days_figure(tally_of(bo, shed.day).pay) == 517.25
    expect not confirm(shed, tab)
  })
}

test "new rates that leave the day's pay alone don't stop a sign-off" with test_tabs {
  play(() => {
    (shed, (bo, _), _) = (monday(), invited("bo", :contractor), hire("Kim"))
    tab = shed.jo.open_tab("/")
    _ = ask(tab)
    set_rate(bo, "Tom", 3.00, flock: :lambs)
    set_rate(bo, "Kim", 3.00)
    wait(5s)
    expect confirm(shed, tab) and tab.is_visible("The gang earned $517.25.")
  })
}

test "a sign-off isn't stopped by a rate from before the question, or for a stand with no sheep"
    with test_tabs {
  play(() => {
    shed = monday()
    shed.jo.send(Server.days.add_stand(shed.day, hire("Kim")))
    tab = shed.jo.open_tab("/")
    set_rate(shed.jo, "Tom", 3.00)
    wait(5s)
    expect ask(tab)[1] == "The gang has earned $565.75. {is_final}"
    set_rate(shed.jo, "Kim", 3.00)
    wait(5s)
    expect confirm(shed, tab) and tab.is_visible("The gang earned $565.75.")
  })
}

test "the question before signing off says $0.00 if every run has been rubbed out" with test_tabs {
  play(() => {
    shed = monday()
    for run in 1..=2 { shed.rub_out(shed.day, run) }
    expect ask(shed.jo.open_tab("/"))[1] == "The gang has earned $0.00. {is_final}"
  })
}

test "a sample day's question has no figure once its pay doesn't count" with test_tabs {
  play(() => {
    (ids, jo) = (load_sample(), contractor())
    day = jo.send(Server.days.list())
        .first_where(it => not it.is_signed_off and it.open_claims == 0)
      else panic("the sample has a day that's ready to sign off")
    tab = jo.open_tab("/days/{day.id}")
    expect ask(tab)[1].starts_with("The gang has earned $")
    _ = jo.send(Server.days.start(ids, at_glenmore()))
    tab.click("Sign it off")
    wait(5s)
    expect not tally_of(jo, day.id).is_signed_off

    expect ask(tab)[1] == is_final
    tab.click("Sign it off")
    expect tally_of(jo, day.id).is_signed_off
  })
}
