// Reading a screen, and typing in it.
import test_tabs { BrowserTab, css }

// ## A case

// The newest line of its history: what happened, any note, and the day and the adviser.
pub fn last_line_in(tab: BrowserTab) -> List<Text> { tab.texts(css(".history li:last-child > *")) }

// ## Results
// Figures are written as given = helped + didn't help + couldn't try + following + lost.

// The figures in the cards at the top.
pub fn totals_in(tab: BrowserTab) -> Text {
  [given, lost, helped, failed, _, untried] =
    tab.texts(css(".figures dd")) else panic("the cards have six figures")
  following = tab.texts(css(".score p"))[0].words().list()[2]
  "{given} = {helped} + {failed} + {untried} + {following} + {lost}"
}

// Each row of the table, as its name and its figures.
pub fn rows_in(tab: BrowserTab) -> List<Text> {
  names = tab.texts(css("tbody .row-link, tbody .village"))
  cells = tab.texts(css("tbody td:nth-last-child(-n + 6)")).map(first_number)
  List.filled_by(names.size, row => {
    "{names[row]} {cells[row * 6]} = {cells[row * 6 + 1..row * 6 + 6].join(" + ")}"
  })
}

// A cell may go on with its reasons, and says "None" or "No results yet" for 0.
fn first_number(cell: Str) -> Text {
  if cell.starts_with("No") { "0" } else { cell[..cell.bytes.skip(0, digits)] }
}

const digits = ascii_set("0123456789")

// ## The Village or Problem field
// No screen has more than one.

pub fn name_field() -> Text { css("input[role=combobox]") }

// The labels in its list, while that's open.
pub fn options_in(tab: BrowserTab) -> List<Text> { tab.texts(css("[role=option]")) }

// Types in the field, and returns what its list then offers.
pub fn type_name(tab: BrowserTab, typed: Str) -> List<Text> {
  tab.type(name_field(), typed)
  options_in(tab)
}

// Types in the field, and picks `label` from its list.
pub fn pick_name(tab: BrowserTab, typed: Str, label: Str) {
  tab.type(name_field(), typed)
  tab.click(css("[role=option]", text: label))
}

// Types in the field and leaves it, without picking from the list.
pub fn enter_name(tab: BrowserTab, typed: Str) {
  tab.type(name_field(), typed)
  tab.click(css("h1"))
}
