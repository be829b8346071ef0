// Names that are written from right to left. The first tests measure the page in Chromium, since
// its text can be in the right order and still be drawn in the wrong one.
import calls { Edit }
import test_tabs { BrowserTab, css }
import server/scenarios { wait }
import ../share/cards { RecountId }
import ../share/names { Name }
import ./days
import ./helpers/accounts { id_of, turn_out }
import ./helpers/fixture { Shed, anas_stand, meres_stand, monday, toms_stand }
import ./helpers/requests { answer, answer_recount, at_farm, edit_day, hire, rename }
import ./helpers/screens { fill_in_recount }
import ./main { play }
import ./people
import ./sign_ins

with scenarios, test_tabs

const ali = "علي"
const david = "דוד"

// The names and counts inside an element, as they're read from the top and then from the left.
fn as_drawn(tab: BrowserTab, within: Str) -> List<Text> {
  wait(5s)
  parts = css("{within} :is(.whose, .from-to > span)")
  (texts, boxes) = (tab.texts(parts), tab.bounding_boxes(parts))
  places = List.filled_by(texts.size, at => at)
  line_of = places.map(at => boxes.count(it => it.y + it.height / 2.0 < boxes[at].y))
  places.sorted_by(at => (line_of[at], boxes[at].x)).map(at => without_marks(texts[at]))
}

fn without_marks(text: Str) -> Text { text.replace("\u{2068}", "").replace("\u{2069}", "") }

fn approve_recount(shed: Shed) {
  shed.agree_and_approve_recount(RecountId { day_id: shed.day, run: 2, number: 0 })
}

test "a recount's form and card draw a loss as a loss for a right-to-left name" {
  play(() => {
    shed = monday()
    rename(shed.jo, "Tom", ali)
    tab = shed.jo.open_tab("/")
    fill_in_recount(tab, 2, [(ali, "25"), ("Farmer's count", "99")])
    expect as_drawn(tab, "dialog") == [ali, "45", "25"]
    tab.click("Propose the recount")
    expect as_drawn(tab, "article.open") == [ali, "45", "25"]
    approve_recount(shed)
    expect as_drawn(tab, "article .shifts") == [ali, "45", "25"]
  })
}

test "a claim's form and card draw a loss as a loss for a right-to-left name" {
  play(() => {
    shed = monday()
    rename(shed.jo, "Tom", ali)
    tab = shed.mere.open_tab("/")
    tab.click("Claim from {ali} in run 1")
    tab.type("How many", "4")
    expect as_drawn(tab, "dialog") == ["Mere", "40", "44", ali, "52", "48"]
    tab.type("Why are they yours?", "My gate was open.")
    tab.click("Send the claim")
    expect as_drawn(tab, "article") == ["Mere", "40", "44", ali, "52", "48"]
  })
}

test "two right-to-left names each keep their own counts, on a phone too" {
  width = each(1280, 390)
  play(() => {
    shed = monday()
    rename(shed.jo, "Tom", ali)
    rename(shed.jo, "Ana", david)
    tab = shed.jo.open_tab("/")
    tab.resize(width, 800)
    fill_in_recount(tab, 2, [(ali, "25"), (david, "38"), ("Farmer's count", "107")])
    expect as_drawn(tab, "dialog") == [ali, "45", "25", david, "30", "38"]
    tab.click("Propose the recount")
    approve_recount(shed)
    expect as_drawn(tab, "article .shifts") == [ali, "45", "25", david, "30", "38"]
  })
}

// ## Every screen
// By Unicode's rules (UAX #9), what's inside an isolate can't move anything that's outside it. So
// wherever a name shares a line, all of it has to be inside one, and the page's words outside.

// Each has this letter. The second also tries to break out of an isolate, and to leave one open.
const letter = 'ע'
const awkward_names: [Str] = ["עלי", "A\u{2069}\u{202e}ע\u{85}ע\u{2067}"]

// Counts the letters that aren't inside an isolate.
fn exposed(text: Str) -> Int {
  var depth = 0, count = 0
  for c in text.chars {
    match c {
      '\u{2066}'..='\u{2068}' => depth += 1
      '\u{2069}' => depth = max(0, depth - 1)
      '\u{1c}'..='\u{1e}' | '\u{85}' | '\u{2029}' => depth = 0
      else => if c == letter and depth == 0 { count += 1 }
    }
  }

  expect depth == 0
  count
}

const awkward_chars: [Str] = [
  "ע", "A", "7", " ", "\u{202c}", "\u{202e}", "\u{2066}", "\u{2067}", "\u{2068}", "\u{2069}",
  "\u{1c}", "\u{85}", "\u{2029}",
]

test "whatever a name has in it, it stays inside its isolate" (picks: List<u8>) {
  name = picks.map(pick => awkward_chars[pick % awkward_chars.size]).join("")
  expect exposed("{Name(name)}{letter}") == 1
  expect "{Name(name)}".split_text("{letter}").size == name.split_text("{letter}").size
}

// A name that's the whole of a label or an option has nothing beside it to reorder.
fn check_screen(tab: BrowserTab) {
  wait(2s)
  drawn = tab.texts(css("body :not(label, option, :has(label, option), svg *)"))
  for text in drawn + [tab.title()] { expect exposed(text) == 0 }
}

fn check_dialog(tab: BrowserTab, presses: [Str]) {
  for button in presses { tab.click(button) }
  check_screen(tab)
  tab.click(css("dialog button", text: "Cancel"))
}

// Everyone and everything is given the name, and the day has cards of each kind.
fn busy_shed(name: Str) -> Shed {
  shed = monday()
  jo = shed.jo
  for i, was in ["Mere", "Tom", "Ana"] { rename(jo, was, "{name}{i}") }
  edit_day(jo, shed.day, at_farm(name))
  _ = hire("{name}3")
  jo.send(Server.people.invite("{name}", "kim@example.com", :shearer))

  shed.rub_out(shed.day, 2)
  shed.write_up(shed.day, 2, [57, 45, 30])
  shed.agree_and_approve(shed.tom, shed.ask(shed.mere, toms_stand, 4))
  answer(shed.tom, shed.ask(shed.mere, toms_stand, 1), :agree)
  answer(shed.ana, shed.ask(shed.mere, anas_stand, 2), :agree)
  _ = shed.ask(shed.tom, meres_stand, 3)
  answer_recount(shed.tom, shed.propose(2, [57, 40, 35]), :refuse(toms_stand))
  _ = shed.propose(2, [57, 44, 29])
  _ = shed.propose(1, [45, 49, 31])
  turn_out(jo, "ana")
  shed
}

test "no name can reorder what's around it on the contractor's screens" {
  set_time_limit(2m)
  name = each(awkward_names)
  play(() => {
    shed = busy_shed(name)
    tab = shed.jo.open_tab("/")
    for address in ["/claims", "/days", "/wages", "/wages/{shed.shearer_ids[0]}", "/people"] {
      tab.visit(address)
      check_screen(tab)
    }

    check_dialog(tab, ["Make kim@example.com contractor"])
    tab.visit("/gang")
    check_dialog(tab, ["Shut out tom@example.com"])
    check_dialog(tab, ["Edit {name}0"])

    tab.visit("/")
    check_dialog(tab, [css("#claim-1-1 .primary")])
    check_dialog(tab, [css("#recount-1-0 .primary")])
    check_dialog(tab, ["Write up run 3"])

    day = shed.jo.send(Server.days.start(shed.shearer_ids, at_farm(name)))
    tab.visit("/days/{day}")
    check_dialog(tab, ["More for this day", "Remove the day"])
    shed.write_up(day, 1, [5, 5, 5])
    wait(5s)
    check_dialog(tab, ["Sign off"])
    tab.click("More for this day")
    tab.click("Recount run 1")
    for stand in 0..3 { tab.type(css("[name='counts[{stand}]']"), "4") }
    check_screen(tab)
  })
}

test "no name can reorder what's around it on a shearer's screens" {
  set_time_limit(2m)
  name = each(awkward_names)
  play(() => {
    tab = busy_shed(name).mere.open_tab("/")
    check_dialog(tab, [css("#claim-1-3 .primary")])
    tab.click("Claim sheep")
    tab.type("Why are they yours?", "My gate was open.")
    check_screen(tab)
    tab.click("Send the claim")
    check_screen(tab)
    for address in ["/claims", "/days", "/pay"] {
      tab.visit(address)
      check_screen(tab)
    }
  })
}

test "no name can reorder what's around it in a refusal" {
  name = each(awkward_names)
  play(() => {
    shed = busy_shed(name)
    (jo, mere) = (shed.jo, shed.shearer_ids[meres_stand])
    expect hire("{name}0") fails e and e.message.contains("in the gang") and exposed(e.message) == 0
    expect jo.send(Server.days.add_stand(shed.day, mere)) fails e
      and e.message.contains("already has a stand")
      and exposed(e.message) == 0
    expect jo.send(Server.sign_ins.let_in(id_of(jo, "kim"), mere)) fails e
      and e.message.contains("already signs in")
      and exposed(e.message) == 0
  })
}
