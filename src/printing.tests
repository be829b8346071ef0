// What comes out on paper. A tally gets pinned up in the shed, where every shearer can read it.
import test_tabs { BrowserTab, css }
import server/scenarios { wait }
import ./fixture { monday, sign_day, toms_stand }
import ./main { play }

with scenarios, test_tabs

fn printed(tab: BrowserTab, selector: Str = "body") -> List<Text> {
  wait(5s)
  tab.set_printing(true)
  texts = tab.texts(css(selector))
  tab.set_printing(false)
  texts
}

fn has_money(texts: [Text]) -> Bool { texts.any(text => text.has('$')) }

test "the contractor's tally is printed with every count, and no money" {
  is_signed_off = each(false, true)
  play(() => {
    shed = monday()
    if is_signed_off { sign_day(shed.jo, shed.day, [84, 97, 61]) }
    tab = shed.jo.open_tab("/")
    expect printed(tab, "h1") == ["242 ewes shorn at Glenmore"]
    expect printed(tab, ".count b") == ["40", "44", "52", "45", "31", "30"]
    expect printed(tab, ".total") == ["Day", "84", "97", "61", "242"]
    expect not has_money(printed(tab))
    expect tab.has_text(css(".earned"), "$517.25")
  })
}

test "the wages, a pay sheet and the list of days are printed with theirs" {
  play(() => {
    shed = monday()
    tab = shed.jo.open_tab("/wages")
    expect printed(tab, ".stats dd")[0] == "$517.25"
    tab.visit("/wages/{shed.shearer_ids[toms_stand]}")
    expect printed(tab, ".stats dd")[0] == "$242.50"
    tab.visit("/days")
    expect printed(tab, "tbody td").has("$517.25")
  })
}
