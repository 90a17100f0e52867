// Steps and questions that the page tests share.
import test_tabs { BrowserTab, css, open_tab }
import ./grid { Step }
import ./rows { Rows }
import ./samples

// Types these rows on the open sheet, and leaves their zeros blank.
pub fn fill(tab: BrowserTab, typed: Rows) {
  for at, figures in [typed.use, typed.shortage, typed.arrival, typed.closing, typed.order] {
    for week, figure in figures.words().list() {
      if figure != "0" { tab.type("{Step.all[at].label}, week {week + 1}", figure) }
    }
  }
}

// Returns the figures in a row that she can't change, with spaces between them.
pub fn row(tab: BrowserTab, step: Step) -> Text {
  tab.texts(css("tr[data-step={step.name}] td")).join(" ")
}

pub fn cell(step: Step, week: Int) -> Text { css("#cell-{step.name}-{week - 1}") }

pub fn tally(tab: BrowserTab) -> List<Text> { tab.texts(css(".tally li")) }

pub fn findings(tab: BrowserTab) -> List<Text> { tab.texts(css(".findings li")) }

// Returns the cells on a checked sheet that have a mark, by name.
pub fn marked(tab: BrowserTab, mark: Str) -> List<Text> {
  grid.working_order.filter_map(it => {
    name = tab.name_of(cell(it.step, it.week + 1))
    if name.ends_with(", {mark}") { Text(name.cut(':').0) } else { none }
  })
}

// Picks a cell, and returns what the page says of it.
pub fn said_of(tab: BrowserTab, step: Step, week: Int) -> Text {
  tab.click(cell(step, week))
  tab.texts(css(".coach p"))[0]
}

// Returns what the timeline has the customers want in each week, with spaces between them.
pub fn demand(tab: BrowserTab) -> Text {
  List.filled_by(8, week => tab.value("Customers, week {week + 1}")).join(" ")
}

// Enters what the customers want in one week of the timeline.
pub fn want(tab: BrowserTab, week: Int, text: Str) {
  tab.type("Customers, week {week}", text)
  tab.press("enter")
}

// Returns the weeks, counting from 1, whose customers have this class on the timeline.
pub fn weeks_with(tab: BrowserTab, class: Str) -> List<Int> {
  all = List.filled_by(8, week => week + 1)
  all.filter(week => tab.count(css(".in-week:nth-child({week}) .wanted.{class}")) == 1)
}

// Returns the small print in "Your rows".
pub fn statuses(tab: BrowserTab) -> List<Text> { tab.texts(css(".skills li small")) }

// Returns the run that each row has.
pub fn runs(tab: BrowserTab) -> List<Int> {
  List.filled_by(5, row => tab.count(css(".skills li:nth-child({row + 1}) .earned")))
}

// Checks the open sheet, and goes on to what follows it.
pub fn hand_in(tab: BrowserTab) {
  tab.click("Check this sheet")
  tab.click(css("#next"))
}

// Fills in and checks these sheets in turn, starting with the open one.
pub fn plan(tab: BrowserTab, sheets: [Rows]) {
  for typed in sheets {
    fill(tab, typed)
    hand_in(tab)
  }
}

// Returns her work as the page has saved it.
pub fn saved_work(tab: BrowserTab) -> Text {
  tab.stored(:local, "training") else panic("it was saved")
}

// Has the page load this as her saved work.
pub fn load(tab: BrowserTab, saved: Str) {
  tab.store(:local, "training", saved)
  tab.reload()
}

pub fn open_saved(saved: Str) -> BrowserTab {
  tab = open_tab("/")
  load(tab, saved)
  tab
}

// Opens the page at level 2, and plans this many parts as the system does.
pub fn open_level_2(done: Size = 0) -> BrowserTab {
  tab = open_saved(samples.level_1_mastered)
  tab.click("Go on to level 2")
  plan(tab, rows.level_2[..done])
  tab
}
