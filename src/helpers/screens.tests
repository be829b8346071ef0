// Reading the page, and filling in its forms.
import test_tabs { BrowserTab, css }
import server/scenarios { TestClient, wait }

// ## Reading

// Each row of the screen's table, such as "Tom | 1 | 97". `columns` picks some by their headings.
pub fn table_rows(tab: BrowserTab, columns: [Str] = []) -> List<Text> {
  headings = tab.texts(css("thead th"))
  places = columns.map(name => headings.find(name) else panic("no column is headed {name}"))
  tab.texts(css("tbody td")).chunks(headings.size).map(row => {
    if columns.is_empty() { row.join(" | ") } else { places.map(at => copy row[at]).join(" | ") }
  })
}

// Selects part of one stand's run. The first row is the headings, and the first cell is the name.
pub fn in_cell(stand: Int, run: Int, part: Str) -> Text {
  css(".board > :nth-child({stand + 2}) > :nth-child({run + 1}) {part}")
}

// The badge on Claims, or "" if there's none.
pub fn badge(person: TestClient) -> Text {
  tab = person.open_tab("/claims")
  shown = tab.texts(css(".waiting")).join("")
  tab.close()
  shown
}

// What a shearer's pay sheet says that open claims and recounts could do.
pub fn at_stake(shearer: TestClient) -> List<Text> {
  tab = shearer.open_tab("/pay")
  shown = tab.texts(css(".stats :is(dt, dd)"))[4..].chunks(2).map(pair => pair.join(" "))
  tab.close()
  shown
}

pub fn printed(tab: BrowserTab, selector: Str = "body") -> List<Text> {
  wait(5s)
  tab.set_printing(true)
  texts = tab.texts(css(selector))
  tab.set_printing(false)
  texts
}

// ## Filling in forms

pub fn sign_in_by_form(tab: BrowserTab, name: Str, password: Str) {
  tab.type("Email", "{name}@example.com")
  tab.type("Password", password)
  tab.click("Sign in")
}

pub fn answer_by_form(tab: BrowserTab, verb: Str, title: Str, remark: Str = "") {
  tab.click("{verb}: {title}")
  tab.type("Anything to add? (optional)", remark)
  tab.click(css("dialog button", text: verb))
}

pub fn fill_in_recount(tab: BrowserTab, run: Int, counts: [(Str, Str)]) {
  tab.click("More for this day")
  tab.click("Recount run {run}")
  for (field, count) in counts { tab.type(field, count) }
  tab.type("Why is it being recounted?", "I misread the clicker.")
}
