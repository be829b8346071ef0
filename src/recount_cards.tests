// How a recount is shown, and answering it from its card.
import test_tabs { BrowserTab, css }
import server/scenarios { kill, start, wait }
import ../share/cards { RecountId }
import ./days
import ./helpers/accounts { id_of, let_in_as, turn_out }
import ./helpers/fixture { Shed, anas_stand, meres_stand, monday, toms_stand }
import ./helpers/requests {
  answer_recount, at_glenmore, counts_of, earned, propose, sign_day, tally_of,
}
import ./helpers/screens { answer_by_form, badge, in_cell }
import ./main { play }
import ./people

with scenarios, test_tabs

const title = "Recount of run 1"

fn farmers_first_run(tab: BrowserTab) -> List<Text> {
  tab.texts(css(".farmer [data-run='1'] :is(b, small, a)"))
}

test "a slip that's found the next morning is put right once Tom agrees" {
  play(() => {
    shed = monday()
    wait(22h)
    id = shed.propose(1, [40, 25, 31])
    (jo, tom) = (shed.jo.open_tab("/days/{shed.day}"), shed.tom.open_tab("/"))
    expect jo.texts(css("h1")) == ["242 ewes shorn at Glenmore, 27 in dispute"]
    expect jo.count(in_cell(toms_stand, 1, ".disputed")) == 27
      and jo.count(css(".board .disputed, .board .sought")) == 27
    expect jo.texts(css(".stand .notes a")) == ["Recount takes 27. Tom to answer."]
    expect farmers_first_run(jo) == ["123", "Recount proposes 96."]
    expect [shed.tom, shed.jo, shed.mere].map(badge) == ["1", "", ""]

    expect answer_recount(shed.jo, id, :approve) fails e and e.message.contains("agree first")
    expect sign_day(shed.jo, shed.day, [84, 97, 61]) fails e and e.message.contains("open recount")
    expect answer_recount(shed.mere, id, each(:agree(meres_stand), :agree(toms_stand))) fails e
      and e.kind is :forbidden

    answer_by_form(tom, "Agree", title)
    wait(5s)
    expect [shed.tom, shed.jo].map(badge) == ["", "1"]
    expect jo.texts(css(".stand .total")) == ["84", "97", "61"]
    expect tom.texts(css(".stand .notes a")) == ["Recount takes 27. Agreed. Contractor to decide."]
    later = shed.jo.send(Server.days.start(shed.shearer_ids, at_glenmore("2027-03-02")))
    expect tally_of(shed.jo, later).shearers[toms_stand].usual == 49

    answer_by_form(jo, "Approve", title)
    expect_put_right(shed, id, later)
    sign_day(shed.jo, shed.day, [84, 70, 61])
    kill()
    start([])
    expect_put_right(shed, id, later)
  })
}

fn expect_put_right(shed: Shed, id: RecountId, later_day: Str) {
  expect answer_recount(shed.jo, id, :approve) fails e and e.kind is :invalid
  tab = shed.tom.open_tab("/days/{shed.day}")
  expect tab.texts(css("h1")) == ["215 ewes shorn at Glenmore"] and tab.count(css(".notes")) == 0
  expect tab.texts(css(".stand .total, .farmer .total")) == ["84", "70", "61", "215"]
  expect tab.texts(in_cell(toms_stand, 1, ".count > *")) == ["25", "written as 52"]
  expect farmers_first_run(tab) == ["96", "written as 123"]
  expect tab.texts(css(".shifts")) == ["Tom 52 → 25"]
  tab.visit("/days/{later_day}")
  expect tab.texts(css(".who small"))[toms_stand] == "usually 35"
  expect earned(shed.tom) == 175.00
}

test "an open recount's card draws each change against that shearer's usual pace" {
  play(() => {
    shed = monday()
    friday = shed.jo.send(Server.days.start(shed.shearer_ids[..2], at_glenmore("2027-02-26")))
    shed.write_up(friday, 1, [41, 27])
    id = shed.propose(1, [40, 25, 33])
    tab = shed.mere.open_tab("/")
    expect tab.texts(css(".comparison small")) == ["usually 27", "no usual pace yet"]
    expect [".pace", ".disputed", ".sought"].map(it => tab.count(css("article {it}"))) == [1, 27, 2]
    answer_recount(shed.jo, id, :withdraw)
    wait(5s)
    expect tab.count(css("article svg")) == 0
  })
}

test "a recount needs everyone who would lose, and a new one needs them afresh" {
  play(() => {
    shed = monday()
    first = shed.propose(1, [43, 50, 30])
    (jo, tom, ana) = (shed.jo.open_tab("/"), shed.tom.open_tab("/"), shed.ana.open_tab("/claims"))
    expect jo.texts(css("h1")) == ["242 ewes shorn at Glenmore, 3 in dispute"]
    expect jo.texts(css("article hgroup p")) == ["Farmer's count stays 123"]
    expect jo.texts(css(".comparison b")) == ["Mere 40 → 43", "Tom 52 → 50", "Ana 31 → 30"]
    expect [jo, tom].flat_map(tab => tab.texts(css(".next")))
      == ["Tom and Ana to answer.", "You and Ana to answer."]

    answer_by_form(ana, "Agree", title, "I lost count.")
    wait(5s)
    expect jo.texts(css(".next")) == ["Tom to answer."] and ana.count(css("article button")) == 0
    expect jo.texts(css("article button")) == ["Withdraw"]
    expect jo.texts(css(".notes a")) == [
      "Recount adds 3.",
      "Recount takes 2. Tom to answer.",
      "Recount takes 1. Tom to answer.",
      "Recount proposes 123.",
    ]
    expect jo.count(in_cell(meres_stand, 1, ".sought")) == 3
    expect answer_recount(shed.jo, first, :approve) fails e and e.message.contains("agree first")
    answer_by_form(tom, "Refuse", title, "I had 52.")
    expect counts_of(shed.jo, shed.day, 1) == [40, 52, 31]

    second = shed.propose(1, [43, 50, 30])
    answer_recount(shed.tom, second, :agree(toms_stand))
    expect answer_recount(shed.jo, second, :approve) fails e and e.message.contains("agree first")
    answer_recount(shed.ana, second, :agree(anas_stand))
    wait(5s)
    jo.click("Approve: {title}")
    expect jo.has_text(css("dialog"), "Mere gains 3, Tom loses 2, and Ana loses 1,")
    jo.click(css("dialog button", text: "Approve"))
    expect jo.texts(css(".stand .total")) == ["87", "95", "60"]
    expect shed.wages() == ["87 for 174.00", "95 for 237.50", "60 for 105.00"]

    expect jo.texts(css(".outcome")) == ["Nothing changed.", "The run was put right."]
    expect jo.texts(css(".shifts")) == List.filled(2, "Mere 40 → 43, Tom 52 → 50, Ana 31 → 30")
    expect jo.texts(css("#recount-1-0 .trail b"))
      == ["The contractor proposed it", "Ana agreed", "Tom refused"]
    expect jo.texts(css("#recount-1-0 q")) == ["Counted again.", "I lost count.", "I had 52."]
    expect jo.texts(css("#recount-1-1 .trail b"))
      == ["The contractor proposed it", "Tom agreed", "Ana agreed", "The contractor approved"]
    wait(5s)
    expect ana.texts(css(".outcome")) == ["The run was put right.", "Nothing changed."]
  })
}

test "a recount that nobody loses by goes straight to the contractor" {
  play(() => {
    shed = monday()
    wait(5m)
    _ = shed.propose(2, [44, 45, 32])
    expect [shed.jo, shed.mere, shed.tom, shed.ana].map(badge) == ["1", "", "", ""]
    jo = shed.jo.open_tab("/")
    expect jo.texts(css("h1")) == ["242 ewes shorn at Glenmore"] and not jo.is_visible("Sign off")
    expect jo.texts(css(".stand .notes a")) == ["Recount adds 2. Yours to decide."]
    expect shed.ask(shed.mere, anas_stand, 31, run: 2) fails e and e.message.contains("only 30")

    answer_by_form(jo, "Withdraw", "Recount of run 2")
    expect jo.is_visible("The contractor withdrew it") and jo.is_visible("Sign off")
    expect jo.is_visible("Rub out run 1") and not jo.is_visible("Rub out run 2")

    answer_recount(shed.jo, shed.propose(2, [44, 45, 32]), :approve)
    wait(5s)
    expect jo.texts(css("h1")) == ["244 ewes shorn at Glenmore"]
    expect shed.wages()[anas_stand] == "63 for 110.25"
    _ = shed.ask(shed.mere, anas_stand, 32, run: 2)
  })
}

test "claims go on while a recount is open, and its card follows them until it's settled" {
  play(() => {
    shed = monday()
    claimed = shed.ask(shed.mere, toms_stand, 30)
    expect shed.propose(1, [40, 29, 31]) fails e and e.message.contains("Open claims ask for 30")
    _ = shed.propose(1, [40, 30, 31])
    tom = shed.tom.open_tab("/")
    expect tom.texts(css("h1")) == ["242 ewes shorn at Glenmore, 52 in dispute"]
    expect tom.texts(css(".your-turn a")) == ["1 claim and 1 recount are yours to answer"]
      and tom.attribute(css(".your-turn a"), "href") == "#recount-1-0"
      and tom.texts(css(".waiting")) == ["2"]
    expect shed.ask(shed.ana, toms_stand, 1) fails e and e.message.contains("only 0")

    shed.agree_and_approve(shed.tom, claimed)
    wait(5s)
    expect tom.texts(css(".count b")) == ["70", "44", "22", "45", "31", "30"]
    expect tom.texts(css(".comparison b")) == ["Tom 22 → 0"]
    tom.click("Agree: {title}")
    expect tom.has_text(css("dialog"), "22 will come off your count")
    tom.click(css("dialog button", text: "Agree"))
    answer_by_form(shed.jo.open_tab("/claims"), "Approve", title)
    expect counts_of(shed.jo, shed.day, 1) == [70, 0, 31]
      and tally_of(shed.jo, shed.day).runs[0].farmer_count == 101

    shed.agree_and_approve(shed.ana, shed.ask(shed.tom, anas_stand, 5))
    wait(5s)
    expect tom.texts(css(".shifts")) == ["Tom 22 → 0"]
    expect tom.texts(css("#recount-1-0 hgroup p")) == ["Farmer's count 123 → 101"]
  })
}

test "Tom is asked again once the account that agreed isn't his" {
  play(() => {
    shed = monday()
    id = shed.propose(1, [40, 50, 31])
    answer_recount(shed.tom, id, :agree(toms_stand))
    jo = shed.jo.open_tab("/")
    jo.click("Approve: {title}")
    turn_out(shed.jo, "tom")
    thomas = let_in_as("thomas", shed.shearer_ids[toms_stand])
    jo.click(css("dialog button", text: "Approve"))
    expect jo.has_text(css("dialog"), "has to agree first")
    expect [thomas, shed.jo].map(badge) == ["1", ""]

    answer_by_form(thomas.open_tab("/"), "Agree", title)
    shed.jo.send(Server.people.set_disabled(id_of(shed.jo, "thomas"), true))
    wait(5s)
    expect jo.texts(css(".trail b"))[1..]
      == ["Someone who no longer signs in as Tom agreed", "Tom agreed"]
    jo.click(css("dialog button", text: "Approve"))
    expect counts_of(shed.jo, shed.day, 1) == [40, 50, 31]
  })
}

test "a contractor can't approve a change to a count that is or was hers" {
  play(() => {
    shed = monday()
    (jo, ana) = (shed.jo, shed.ana)
    jo.send(Server.people.set_role(id_of(jo, "ana"), :contractor))
    own = propose(ana, shed.day, 1, [40, 52, 29])
    tab = ana.open_tab("/")
    expect tab.texts(css("article button")) == ["Agree", "Refuse", "Withdraw"]
    answer_by_form(tab, "Agree", title)
    expect tab.texts(css(".next")) == ["Agreed. Another contractor to decide."]
    expect answer_recount(ana, own, :approve) fails e and e.message.contains("another contractor")
    answer_recount(jo, own, :approve)
    expect tally_of(jo, shed.day).totals == [84, 97, 59]

    toms = propose(ana, shed.day, 2, [44, 44, 30])
    answer_recount(shed.tom, toms, :agree(toms_stand))
    answer_recount(ana, toms, :approve)
    expect jo.send(Server.days.list())[0].sheep == 239

    turn_out(jo, "ana")
    gain = propose(ana, shed.day, 2, [44, 44, 31])
    expect answer_recount(ana, gain, :approve) fails e and e.message.contains("another contractor")
    expect [ana, jo].map(badge) == ["", "1"]
  })
}

test "an open recount is listed among the claims by its age, however old its day is" {
  play(() => {
    shed = monday()
    _ = shed.ask(shed.mere, toms_stand, 4)
    wait(1m)
    old_day = shed.jo.send(Server.days.start(shed.shearer_ids, at_glenmore("2027-02-01")))
    shed.write_up(old_day, 1, [10, 10, 10])
    _ = propose(shed.jo, old_day, 1, [10, 9, 10])
    wait(1m)
    _ = shed.ask(shed.ana, toms_stand, 2)
    for date in 10..=17 {
      _ = shed.jo.send(Server.days.start(shed.shearer_ids, at_glenmore("2027-02-{date}")))
    }

    tom = shed.tom.open_tab("/claims")
    expect tom.is_visible("2 claims and 1 recount are waiting for you")
    expect tom.texts(css("h3")) == ["Mere claims 4 from Tom", title, "Ana claims 2 from Tom"]
    tom.click("Glenmore, Mon, Feb 1, 2027")
    expect tom.texts(css(".your-turn a")) == ["1 recount is yours to answer"]
  })
}

test "a day's cards go by run, and both of a card's notes in the drawing lead to it" {
  play(() => {
    shed = monday()
    _ = (shed.ask(shed.mere, toms_stand, 4, run: 2), shed.ask(shed.ana, meres_stand, 2))
    _ = (shed.propose(2, [44, 40, 30]), shed.ask(shed.mere, anas_stand, 1))
    tab = shed.tom.open_tab("/")
    expect tab.texts(css("h1")) == ["242 ewes shorn at Glenmore, 12 in dispute"]
    expect tab.texts(css("article h3")) == [
      "Ana claims 2 from Mere",
      "Mere claims 1 from Ana",
      "Recount of run 2",
      "Mere claims 4 from Tom",
    ]

    notes = [1, 2, 3, 4].map(place => {
      id = tab.attribute(css("article:nth-child({place})"), "id") else panic("each has an id")
      tab.texts(css(".notes a[href='#{id}']"))
    })

    expect notes == [
      ["Ana claims 2. Mere to answer.", "Asks Mere for 2."],
      ["Asks Ana for 1.", "Mere claims 1. Ana to answer."],
      ["Recount takes 5. Yours to answer.", "Recount proposes 114."],
      ["Asks Tom for 4.", "Mere claims 4. Yours to answer."],
    ]
  })
}

test "an answer to a recount that has been withdrawn is explained, and its words aren't lost" {
  play(() => {
    shed = monday()
    id = shed.propose(2, [44, 40, 30])
    tab = shed.tom.open_tab("/claims")
    tab.click("Refuse: Recount of run 2")
    tab.type("Anything to add? (optional)", "I had 45.")
    answer_recount(shed.jo, id, :withdraw)
    wait(10s)
    tab.click(css("dialog button", text: "Refuse"))
    expect tab.has_text(css("dialog"), "This recount has already been withdrawn.")
    expect tab.value("Anything to add? (optional)") == "I had 45."
    expect tab.texts(css(".trail b"))
      == ["The contractor proposed it", "The contractor withdrew it"]
  })
}
