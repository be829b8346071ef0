// Names that are written from right to left. These tests measure the page in Chromium, since its
// text can be in the right order and still be drawn in the wrong one.
import test_tabs { BrowserTab, css }
import server/scenarios { wait }
import ./fixture { Shed, answer, answer_recount, monday, toms_stand }
import ./gang { rename }
import ./main { play }
import ./recount_form { fill_in_recount }
import ./recounts { RecountId }

with scenarios, test_tabs

const ali = "علي"
const david = "דוד"

// The names and counts inside an element, as they're read from the top and then from the left.
fn as_drawn(tab: BrowserTab, within: Str) -> List<Text> {
  wait(5s)
  parts = css("{within} :is(.whose, .from-to > span)")
  (texts, boxes) = (tab.texts(parts), tab.bounding_boxes(parts))
  places = List.filled_by(texts.size, at => at)
  line_of = places.map(at => boxes.count(it => it.y + it.height / 2.0 < boxes[at].y))
  places.sorted_by(at => (line_of[at], boxes[at].x)).map(at => without_marks(texts[at]))
}

fn without_marks(text: Str) -> Text { text.replace("\u{2068}", "").replace("\u{2069}", "") }

fn approve_recount(shed: Shed) {
  id = RecountId { day_id: shed.day, run: 2, number: 0 }
  answer_recount(shed.tom, id, :agree(toms_stand))
  answer_recount(shed.jo, id, :approve)
}

test "a recount's loss is drawn as a loss, in its form and on its card" {
  play(() => {
    shed = monday()
    rename(shed.jo, "Tom", ali)
    tab = shed.jo.open_tab("/")
    fill_in_recount(tab, 2, [(ali, "25"), ("Farmer's count", "99")])
    expect as_drawn(tab, "dialog") == [ali, "45", "25"]
    tab.click("Propose the recount")
    expect as_drawn(tab, "article.open") == [ali, "45", "25"]
    approve_recount(shed)
    expect as_drawn(tab, "article .shifts") == [ali, "45", "25"]
  })
}

test "so is a claim's" {
  play(() => {
    shed = monday()
    rename(shed.jo, "Tom", ali)
    tab = shed.mere.open_tab("/")
    tab.click("Claim from {ali} in run 1")
    tab.type("How many", "4")
    expect as_drawn(tab, "dialog") == ["Mere", "40", "44", ali, "52", "48"]
    tab.type("Why are they yours?", "My gate was open.")
    tab.click("Send the claim")
    expect as_drawn(tab, "article") == ["Mere", "40", "44", ali, "52", "48"]
  })
}

test "two such names each keep their own counts, on a phone too" {
  width = each(1280, 390)
  play(() => {
    shed = monday()
    rename(shed.jo, "Tom", ali)
    rename(shed.jo, "Ana", david)
    tab = shed.jo.open_tab("/")
    tab.resize(width, 800)
    fill_in_recount(tab, 2, [(ali, "25"), (david, "38"), ("Farmer's count", "107")])
    expect as_drawn(tab, "dialog") == [ali, "45", "25", david, "30", "38"]
    tab.click("Propose the recount")
    approve_recount(shed)
    expect as_drawn(tab, "article .shifts") == [ali, "45", "25", david, "30", "38"]
  })
}
