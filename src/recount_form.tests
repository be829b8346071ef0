// Proposing a recount through the page.
import test_tabs { BrowserTab, css }
import server/scenarios { wait }
import ./days
import ./helpers/accounts { contractor, id_of }
import ./helpers/fixture { monday, toms_stand }
import ./helpers/requests { answer, hire, load_sample, tally_of }
import ./helpers/screens { fill_in_recount }
import ./main { play }
import ./people
import ./tally

with scenarios, test_tabs

const send = "Propose the recount"

fn fields(tab: BrowserTab) -> List<Text> {
  ["Mere", "Tom", "Ana", "Farmer's count"].map(name => tab.value(name))
}

test "the form starts from the counts after claims, and says while they don't add up" {
  play(() => {
    shed = monday()
    shed.agree_and_approve(shed.tom, shed.ask(shed.mere, toms_stand, 4))
    tab = shed.jo.open_tab("/")
    fill_in_recount(tab, 1, [])
    expect fields(tab) == ["44", "48", "31", "123"]
    tab.click(send)
    expect tab.is_visible("A recount has to change at least one stand's count.")

    tab.type("Tom", "21")
    expect tab.is_visible("The stands add up to 96, which is 27 fewer than the farmer.")
    expect tab.texts(css(".changes")) == ["Tom 48 → 21"] and tab.count(css("dialog p.muted")) == 0
    tab.click(send)
    expect tab.is_visible("The stands add up to 96, but the farmer counted 123.")
    tab.type("Farmer's count", "96")
    expect tab.is_visible("The stands add up to 96, which matches the farmer.")
    tab.click(send)
    expect tab.texts(css("article .comparison b")) == ["Tom 48 → 21"]
    expect tab.texts(css("#recount-1-0 q")) == ["I misread the clicker."]

    tab.click("More for this day")
    expect tab.is_visible("Recount run 2") and not tab.is_visible("Recount run 1")
  })
}

test "a blank reason, or a count that's out of bounds, is explained and saves nothing" {
  (field, entry, message) = each(
    ("Why is it being recounted?", "  ", "Give a reason, in up to 280 characters."),
    ("Mere", "301", "A count can't be raised to more than 300."),
    ("Mere", "-1", "Enter a count of 0 or more."),
    ("Tom", "29", "Open claims ask for 30, so this can't go below that."),
  )

  play(() => {
    shed = monday()
    _ = shed.ask(shed.mere, toms_stand, 30)
    tab = shed.jo.open_tab("/")
    fill_in_recount(tab, 1, [("Tom", "50"), ("Farmer's count", "121")])
    tab.type(field, entry)
    tab.click(send)
    expect tab.texts(css(".field-error")) == [message]
    expect tab.attribute(field, "aria-invalid") == "true"
    expect tally_of(shed.jo, shed.day).recounts.is_empty()
  })
}

test "a form that was opened before a claim was approved is refused, and shows the new counts" {
  play(() => {
    shed = monday()
    claimed = shed.ask(shed.mere, toms_stand, 4)
    answer(shed.tom, claimed, :agree)
    tab = shed.jo.open_tab("/")
    fill_in_recount(tab, 1, [("Ana", "29"), ("Farmer's count", "121")])
    answer(shed.jo, claimed, :approve)
    if each(false, true) { wait(10s) }
    tab.click(send)
    expect tally_of(shed.jo, shed.day).recounts.is_empty()

    // Trying again doesn't undo the claim.
    expect fields(tab) == ["44", "48", "29", "121"]
    tab.click(send)
    expect tab.texts(css("article .comparison b")) == ["Ana 31 → 29"]
  })
}

test "a shearer who came late has no field for the runs before that" {
  play(() => {
    shed = monday()
    shed.jo.send(Server.days.add_stand(shed.day, hire("Kim")))
    tab = shed.jo.open_tab("/")
    fill_in_recount(tab, each(1, 2), [("Mere", "45"), ("Tom", "45"), ("Ana", "30")])
    expect tab.texts(css(".stand-fields label")) == ["Mere", "Tom", "Ana"]
    tab.type("Farmer's count", "120")
    tab.click(send)
    expect tab.count(css("article")) == 1
  })
}

test "the recount form starts afresh after it's cancelled" {
  play(() => {
    tab = monday().jo.open_tab("/")
    fill_in_recount(tab, 1, [("Tom", "25")])
    tab.click("Cancel")
    fill_in_recount(tab, 2, [])
    expect fields(tab) == ["44", "45", "30", "119"]
    tab.click("Cancel")
    fill_in_recount(tab, 1, [])
    expect fields(tab) == ["40", "52", "31", "123"] and tab.count(css(".changes")) == 0
  })
}

test "what the form says it would change is what its fields hold, however they were redrawn" {
  play(() => {
    shed = monday()
    tab = shed.jo.open_tab("/")
    fill_in_recount(tab, 1, [("Tom", "25")])
    shed.rub_out(shed.day, 1)
    wait(5s)
    shed.write_up(shed.day, 1, [40, 52, 31])
    wait(5s)
    expect fields(tab) == ["40", "25", "31", "123"]
    expect tab.texts(css(".changes")) == ["Tom 52 → 25"]

    tab.reload()
    fill_in_recount(tab, 1, [])
    expect fields(tab) == ["40", "52", "31", "123"] and tab.count(css(".changes")) == 0
  })
}

test "the form warns of someone who can't sign in only if they would lose sheep" {
  play(() => {
    shed = monday()
    shed.jo.send(Server.people.set_disabled(id_of(shed.jo, "tom"), true))
    tab = shed.jo.open_tab("/")
    fill_in_recount(tab, 1, [("Tom", "53"), ("Ana", "30")])
    expect tab.count(css("dialog p.muted")) == 0
    tab.type("Tom", "51")
    expect tab.texts(css("dialog p.muted"))
      == ["Tom can't sign in, and so can't answer for now. You can still send the recount."]
  })
}

test "a recount of the sample can be sent to someone with no account, and goes with its day" {
  play(() => {
    _ = load_sample()
    tab = contractor().open_tab("/")
    fill_in_recount(tab, 3, [("Josie", "27"), ("Farmer's count", "222")])
    expect tab.texts(css("dialog p.muted"))
      == ["Josie has no account yet, and will need one to answer."]
    tab.click(send)
    expect tab.is_visible("Recount takes 1. Josie to answer.")

    tab.click("Clear the sample")
    tab.click("Clear it")
    tab.visit("/claims")
    expect tab.is_visible("Nothing is waiting for you") and tab.count(css("article")) == 0
    _ = load_sample()
    expect contractor().send(Server.tally.of_day(none))?.recounts.size == 0
  })
}

test "a recount is proposed once, whatever the network does" {
  play(() => {
    tab = monday().jo.open_tab("/")
    fill_in_recount(tab, 1, [("Tom", "25"), ("Farmer's count", "96")])
    tab.set_network(each(:lost_request(1), :lost_reply(1), :repeat(5s)))
    tab.click(send)
    wait(45s)
    expect tab.texts(css("article h3")) == ["Recount of run 1"] and tab.count(css("dialog")) == 0
  })
}
