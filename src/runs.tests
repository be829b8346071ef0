import test_tabs { css }
import server/scenarios { wait }
import ./days
import ./helpers/fixture { monday, toms_stand }
import ./helpers/requests { at_glenmore, rubbing_out, tally_of }
import ./main { play }

with scenarios

test "a run is written up once, by the contractor, and has to match the farmer's count" {
  play(() => {
    shed = monday()
    expect shed.jo.send(Server.runs.write_up(shed.day, 3, [1, 2, 3], 7)) fails e
      and e.message == "The stands add up to 6, but the farmer counted 7."
    expect shed.jo.send(Server.runs.write_up(shed.day, 3, [1, 2], 3)) fails e
      and e.message == "This day has 3 stands, and each needs a count."
    expect shed.jo.send(Server.runs.write_up(shed.day, 1, [52, 40, 31], 123)) fails e
      and e.message == "Run 1 has already been written up."
    expect shed.mere.send(Server.runs.write_up(shed.day, 3, [9, 0, 0], 9)) fails e
      and e.kind is :forbidden
  })
}

test "a run can be rubbed out for 15 minutes, unless it's been claimed from" {
  play(() => {
    shed = monday()
    _ = shed.ask(shed.mere, toms_stand, 4)
    expect tally_of(shed.jo, shed.day).runs.map(run => run.may_rub_out) == [false, true]
    expect shed.rub_out(shed.day, 1) fails e and e.message.contains("Someone has claimed")

    rubbing = rubbing_out(shed.jo, shed.day, 2)
    expect shed.tom.send(rubbing) fails e and e.kind is :forbidden
    wait(14m)
    shed.jo.send(rubbing)
    shed.write_up(shed.day, 2, [45, 44, 30])
    expect shed.jo.send(rubbing) fails e and e.code == "changed_elsewhere"

    wait(15m)
    expect not tally_of(shed.jo, shed.day).runs[1].may_rub_out
    expect shed.rub_out(shed.day, 2) fails e and e.message.contains("15 minutes")
  })
}

test "a day that has counts can't be removed" {
  play(() => {
    shed = monday()
    expect shed.jo.send(Server.days.remove(shed.day, Seen.of(at_glenmore()))) fails e
      and e.message.contains("has counts")
  })
}

// ## Through the page

test "the contractor writes up a run, and is told while it doesn't add up" with test_tabs {
  play(() => {
    tab = monday().jo.open_tab("/")
    tab.click("Write up run 3")
    for (field, count) in [("Mere", "41"), ("Tom", "50"), ("Ana", "0"), ("Farmer's count", "93")] {
      tab.type(field, count)
    }

    expect tab.is_visible("The stands add up to 91, which is 2 fewer than the farmer.")
    tab.click("Put it on the tally")
    expect tab.is_visible("The stands add up to 91, but the farmer counted 93.")
    tab.type("Ana", "2")
    expect tab.is_visible("The stands add up to 93, which matches the farmer.")
    tab.click("Put it on the tally")
    expect tab.texts(css(".stand .total")) == ["125", "147", "63"]
    expect tab.is_visible("Write up run 4")
  })
}

test "the contractor skips to a later run, and is still offered the one before" with test_tabs {
  play(() => {
    tab = monday().jo.open_tab("/")
    tab.click("More for this day")
    tab.click("Skip to run 4")
    for (field, count) in [("Mere", "10"), ("Tom", "12"), ("Ana", "8"), ("Farmer's count", "29")] {
      tab.type(field, count)
    }

    expect tab.is_visible("The stands add up to 30, which is 1 more than the farmer.")
    tab.type("Farmer's count", "30")
    tab.click("Put it on the tally")
    expect tab.texts(css("h1, .summary, .earned")) == [
      "272 ewes shorn at Glenmore",
      "After 3 runs, Tom has the top tally, 109.",
      "The gang has earned $581.25 so far.",
    ]
    expect tab.texts(css(".farmer [role=cell]")) == ["123", "119", "Not counted", "30", "272"]
    expect tab.is_visible("Write up run 3")
  })
}

test "the contractor rubs out a run, and a shearer isn't offered her tools" with test_tabs {
  play(() => {
    shed = monday()
    tab = shed.jo.open_tab("/")
    tab.click("Rub out run 1")
    tab.click("Rub out")
    expect tab.texts(css(".stand .total")) == ["44", "45", "30"]
    expect shed.tom.open_tab("/").texts(css(".story button")) == ["Claim sheep"]
  })
}
