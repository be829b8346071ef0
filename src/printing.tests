// What comes out on paper. A tally gets pinned up in the shed, where every shearer can read it.
import test_tabs { css }
import server/scenarios
import ../share/shed { Rate }
import ./helpers/fixture { Shed, monday, toms_stand }
import ./helpers/requests { set_rate, sign_day }
import ./helpers/screens { printed }
import ./main { play }

with scenarios, test_tabs

fn has_money(texts: [Text]) -> Bool { texts.any(text => text.has('$')) }

test "the contractor's tally is printed with every count, and no money" {
  is_signed_off = each(false, true)
  play(() => {
    shed = monday()
    if is_signed_off { sign_day(shed.jo, shed.day, [84, 97, 61]) }
    tab = shed.jo.open_tab("/")
    expect printed(tab, "h1") == ["242 ewes shorn at Glenmore"]
    expect printed(tab, ".count b") == ["40", "44", "52", "45", "31", "30"]
    expect printed(tab, ".total") == ["Day", "84", "97", "61", "242"]
    expect not has_money(printed(tab))
    expect tab.has_text(css(".earned"), "$517.25")
  })
}

test "the question before signing off is printed without its detail, and others with theirs" {
  play(() => {
    tab = monday().jo.open_tab("/")
    tab.click("Sign off")
    expect printed(tab, "dialog :is(h2, p)")
      == ["Sign off 242 ewes at Glenmore on Mon, Mar 1, 2027?"]
    expect not has_money(printed(tab))

    tab.click("Cancel")
    tab.click("Rub out run 2")
    expect printed(tab, "dialog :is(h2, p)") == [
      "Rub out run 2, and write it again?",
      "What was written will no longer count, but everyone will still see it.",
    ]
  })
}

test "the wages, a pay sheet and the list of days are printed with their money" {
  play(() => {
    shed = monday()
    tab = shed.jo.open_tab("/wages")
    expect printed(tab, ".stats dd")[0] == "$517.25"
    tab.visit("/wages/{shed.shearer_ids[toms_stand]}")
    expect printed(tab, ".stats dd")[0] == "$242.50"
    tab.visit("/days")
    expect printed(tab, "tbody td").has("$517.25")
  })
}

type Occasion = quiet | with_cards | signing_off | writing_up | rubbing_out | signed_off

// Her tally on paper. An open dialog is printed in place of the page.
fn printout(shed: Shed, occasion: Occasion) -> List<Text> {
  if occasion is :with_cards {
    shed.agree_and_approve(shed.tom, shed.ask(shed.mere, toms_stand, 4))
    _ = (shed.ask(shed.ana, toms_stand, 2), shed.propose(2, [44, 25, 30]))
  }

  if occasion is :signed_off { sign_day(shed.jo, shed.day, [84, 97, 61]) }
  tab = shed.jo.open_tab("/")
  if occasion is :signing_off { tab.click("Sign off") }
  if occasion is :writing_up { tab.click("Write up run 3") }
  if occasion is :rubbing_out { tab.click("Rub out run 2") }
  printed(tab) + [tab.title()]
}

test "whenever the contractor's tally is printed, nothing on it depends on a rate" {
  set_time_limit(2m)
  occasion = each(Occasion.all)
  var printouts = List<List<Text>>()
  for toms_rate in [Rate(2.50), 3.17] {
    play(() => {
      shed = monday()
      set_rate(shed.jo, "Tom", toms_rate)
      printouts.push(printout(shed, occasion))
    })
  }

  expect printouts[0] == printouts[1] and not has_money(printouts[0])
}
