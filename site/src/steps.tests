// Steps and questions that the page tests share.
//
// They use the first product, which is the same for everyone. Worked by hand, its plan is:
//
//                                     week   1   2   3   4   5   6   7   8
//   Bicycle: 20 in stock, 1 week,      use   0   0  20   0  15   0  15  25
//   batches of 10, 10 due in week 4  order   0   0   0  10   0  10  30   0
//   Wheel: 15 in stock, 2 weeks,       use   0   0   0  20   0  20  60   0    2 to a bicycle
//   batches of 15, 15 due in week 4  order   0   0   0  15  60   0   0   0
//   Bolt: 110 in stock, 1 week,        use   0   0   0  65 180  20  60   0    2 to a bicycle,
//   batches of 60, 60 due in week 4  order   0   0   0 120   0  60   0   0    and 3 to a wheel
import test_tabs { BrowserTab, css, open_tab }
import ./grid { Step }
import ./samples

// Types a row, given as its figures with spaces between them. Zeros are left blank.
pub fn fill(tab: BrowserTab, step: Step, figures: Str) {
  for week, figure in figures.words().list() {
    if figure != "0" { tab.type("{step.label}, week {week + 1}", figure) }
  }
}

// Returns the figures in a row that she can't change, with spaces between them.
pub fn row(tab: BrowserTab, step: Step) -> Text {
  tab.texts(css("tr[data-step={step.name}] td")).join(" ")
}

pub fn cell(step: Step, week: Int) -> Text { css("#cell-{step.name}-{week - 1}") }

pub fn tally(tab: BrowserTab) -> List<Text> { tab.texts(css(".tally li")) }

// Returns what the timeline has the customers want in each week, with spaces between them.
pub fn demand(tab: BrowserTab) -> Text {
  List.filled_by(8, week => tab.value("Customers, week {week + 1}")).join(" ")
}

// Returns the weeks, counting from 1, whose customers have this class on the timeline.
pub fn weeks_with(tab: BrowserTab, class: Str) -> List<Int> {
  all = List.filled_by(8, week => week + 1)
  all.filter(week => tab.count(css(".in-week:nth-child({week}) .wanted.{class}")) == 1)
}

// Returns the run that each row has.
pub fn runs(tab: BrowserTab) -> List<Int> {
  List.filled_by(5, row => tab.count(css(".skills li:nth-child({row + 1}) .earned")))
}

pub fn fill_bicycle(tab: BrowserTab) {
  fill(tab, :shortage, "0 0 0 0 5 0 10 25")
  fill(tab, :arrival, "0 0 0 0 10 0 10 30")
  fill(tab, :closing, "20 20 0 10 5 5 0 5")
  fill(tab, :order, "0 0 0 10 0 10 30 0")
}

pub fn fill_wheel(tab: BrowserTab) {
  fill(tab, :use, "0 0 0 20 0 20 60 0")
  fill(tab, :shortage, "0 0 0 0 0 10 55 0")
  fill(tab, :arrival, "0 0 0 0 0 15 60 0")
  fill(tab, :closing, "15 15 15 10 10 5 5 5")
  fill(tab, :order, "0 0 0 15 60 0 0 0")
}

pub fn fill_bolt(tab: BrowserTab) {
  fill(tab, :use, "0 0 0 65 180 20 60 0")
  fill(tab, :shortage, "0 0 0 0 75 0 35 0")
  fill(tab, :arrival, "0 0 0 0 120 0 60 0")
  fill(tab, :closing, "110 110 110 105 45 25 25 25")
  fill(tab, :order, "0 0 0 120 0 60 0 0")
}

// Checks the open sheet, and goes on to what follows it.
pub fn hand_in(tab: BrowserTab) {
  tab.click("Check this sheet")
  tab.click(css("#next"))
}

// Plans this many of the first product's parts as the system does.
pub fn plan_first_product(tab: BrowserTab, done: Size = 3) {
  for at in 0..done {
    match at {
      0 => fill_bicycle(tab)
      1 => fill_wheel(tab)
      else => fill_bolt(tab)
    }

    hand_in(tab)
  }
}

// Plans the first product with one slip, which is to order the wheels in the week that they're
// needed. The bolts then follow correctly from that.
pub fn plan_with_late_wheels(tab: BrowserTab) {
  fill_bicycle(tab)
  hand_in(tab)
  fill_wheel(tab)
  fill(tab, :order, "0 0 0 00 00 15 60 0")
  hand_in(tab)
  fill(tab, :use, "0 0 0 20 0 65 240 0")
  fill(tab, :shortage, "0 0 0 0 0 0 155 0")
  fill(tab, :arrival, "0 0 0 0 0 0 180 0")
  fill(tab, :closing, "110 110 110 150 150 85 25 25")
  fill(tab, :order, "0 0 0 0 0 180 0 0")
  hand_in(tab)
}

// Plans the first product bringing in just one batch for each shortage, which is too few only in
// the bicycle's week 8. Every other figure follows.
pub fn plan_with_single_batches(tab: BrowserTab) {
  fill(tab, :shortage, "0 0 0 0 5 0 10 25")
  fill(tab, :arrival, "0 0 0 0 10 0 10 10")
  fill(tab, :closing, "20 20 0 10 5 5 0 -15")
  fill(tab, :order, "0 0 0 10 0 10 10 0")
  hand_in(tab)
  fill(tab, :use, "0 0 0 20 0 20 20 0")
  fill(tab, :shortage, "0 0 0 0 0 10 15 0")
  fill(tab, :arrival, "0 0 0 0 0 15 15 0")
  fill(tab, :closing, "15 15 15 10 10 5 0 0")
  fill(tab, :order, "0 0 0 15 15 0 0 0")
  hand_in(tab)
  fill(tab, :use, "0 0 0 65 45 20 20 0")
  fill(tab, :closing, "110 110 110 105 60 40 20 20")
  hand_in(tab)
}

pub fn open_second_results() -> BrowserTab {
  tab = open_tab("/")
  tab.store(:local, "training", samples.second_results)
  tab.reload()
  tab
}

// The Shortage, New arrivals and Closing stock of a sheet.
pub type Rows = [Literal; 3]

// The system's rows for the first product of level 2, as the ticket gave them.
pub const level_2_rows: [Rows; 3] = [
  ["0 0 5 0 0 0 15 20", "0 0 10 0 0 0 20 20", "20 20 10 20 5 5 10 5"],
  ["0 0 0 0 0 20 35 0", "0 0 0 0 0 25 35 0", "35 15 15 30 30 15 10 10"],
  ["0 0 0 0 50 0 40 0", "0 0 0 0 90 0 40 0", "110 90 90 75 60 20 20 20"],
]

pub fn fill_rows(tab: BrowserTab, rows: Rows) {
  for at, step in [Step.shortage, :arrival, :closing] { fill(tab, step, rows[at]) }
}

// Opens the page at level 2, and plans this many parts as the system does.
pub fn open_level_2(done: Size = 0) -> BrowserTab {
  tab = open_second_results()
  tab.click("Go on to level 2")
  for rows in level_2_rows[..done] {
    fill_rows(tab, rows)
    hand_in(tab)
  }

  tab
}
