// Using a page, and reading it.
import test_tabs { BrowserTab, css }
import server/scenarios { TestClient }

// She opens her bench, signs out a board, and ticks these places on its drawing.
pub fn start_sheet(apprentice: TestClient, ticks: [Str]) -> BrowserTab {
  tab = apprentice.open_tab("/")
  tab.click("Sign out a board")
  for target in ticks { tab.click(target) }
  tab
}

pub fn start_repair(tab: BrowserTab, remedy: Str, note: Str = "") {
  tab.click("Record a repair of board 1")
  tab.click(remedy)
  tab.type(css("textarea"), note)
}

pub const over_the_limit = "A hand-in with more than 2 ticks that weren't planted passes nothing."

pub fn ticked_places(tab: BrowserTab) -> List<Text> { tab.texts(css(".place:has(.mark-ticked)")) }

// The text of each row's cells on the class list, apart from its tiles.
pub fn class_rows(tab: BrowserTab) -> List<List<Text>> {
  tab.texts(css("tbody tr > :not(:has(.tiles))")).chunks(7).map(row => row.map(cell => copy cell))
}

// ## Layout

pub const phone_width = 390

// Whether the page scrolls sideways, or anything that shows this text spills out or is clipped.
pub fn is_clipped(tab: BrowserTab, text: Str) -> Bool {
  // A data table's rows let their menu buttons stick out into the margin, so this goes by the
  // cells.
  holders = css("body *:not(.sr-only, tr, :has(tr))", showing: text)
  tab.overflows_horizontally(css("html"))
    or tab.overflows_horizontally(holders)
    or tab.bounding_boxes(holders).any(box => box.x < 0.0 or box.x + box.width > F64(phone_width))
}

// Whether any cell of the class list, or any of its tiles, has to be scrolled to or is clipped.
pub fn hides_a_figure(tab: BrowserTab, width: Int) -> Bool {
  tab.resize(width, 800)
  figures = css(".class-list :is(td, td *)")
  tab.overflows_horizontally(css("html, .class-list"))
    or tab.overflows_horizontally(css(".class-list td"))
    or tab.bounding_boxes(figures).any(box => box.x < 0.0 or box.x + box.width > F64(width))
    // A card needs room on the left for its labels.
    or tab.bounding_boxes(css(".class-list .tiles")).any(box => box.x < 100.0)
}
