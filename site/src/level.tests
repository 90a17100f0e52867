import test_tabs { BrowserTab, css, open_tab, role }
import ./rows { Rows }
import ./samples
import ./steps { cell, fill, findings, hand_in, open_level_2, plan, row, runs, tally }

with test_tabs

const offer = "Go on to level 2"

fn level_shown(tab: BrowserTab) -> List<Text> { tab.texts(css(".level")) }

fn outcomes(tab: BrowserTab) -> List<Text> { tab.texts(css("tbody td:nth-child(5)")) }

// Checks the open sheet with these rows on it, and returns its marks.
fn check(tab: BrowserTab, typed: Rows) -> Text {
  fill(tab, typed)
  tab.click("Check this sheet")
  tally(tab).join(", ")
}

// Copies each part's use from its working in a second browser, where it costs her nothing.
fn plan_the_use(tab: BrowserTab) {
  helper = open_tab("/", browser: "another")
  while tab.is_visible("Check this sheet") {
    steps.load(helper, steps.saved_work(tab))
    for week in 1..=8 {
      helper.press_in("Use, week {week}", "ctrl+/")
      tab.type("Use, week {week}", helper.texts(css(".term:last-child b"))[0])
    }

    hand_in(tab)
  }
}

test "level 2 is offered after two faultless products, and she may stay at level 1" {
  tab = open_tab("/")
  plan(tab, rows.level_1)
  expect runs(tab) == [2, 3, 3, 3, 3] and not tab.is_visible(offer)
  tab.click("Next product")
  plan_the_use(tab)
  expect runs(tab) == [3, 3, 3, 3, 3] and tab.is_visible(offer)

  tab.click("Next product")
  expect level_shown(tab) == ["Level 1"] and tab.count(css("input")) == 32
  expect tab.texts(css(".facts dt")) == ["Stock on hand", "Delivery delay", "Batch size"]
}

test "older saved work gets the offer, and the level lasts until she starts over" {
  tab = steps.open_saved(samples.level_1_mastered)
  expect tab.count(css(".toast")) == 0 and level_shown(tab) == ["Level 1"]
  tab.click(offer)
  expect tab.is_focused("Shortage, week 1")
  tab.reload()
  expect level_shown(tab) == ["Level 2"] and runs(tab) == [3, 0, 0, 0, 3]

  for button in ["How it works", "Start over", "Forget it all"] { tab.click(button) }
  expect level_shown(tab) == ["Level 1"] and runs(tab) == [0, 0, 0, 0, 0]
  expect tab.texts(css(".facts h2")) == ["Bicycle"]
  expect tab.texts(css(".facts dd")) == ["20", "1 week", "10"]
}

test "an offer that's left in a frozen tab doesn't undo what she has since done at level 2" {
  further = steps.saved_work(open_level_2(done: 1))
  frozen = steps.open_saved(samples.level_1_mastered)
  frozen.store(:local, "training", further, is_heard: false)
  frozen.click(offer)
  expect runs(frozen) == [3, 1, 1, 1, 3] and frozen.stored(:local, "training") == further
}

test "the level 2 bicycle, planned as the system does, masters every row" {
  tab = open_level_2()
  facts = [
    "20, 5, 1 week, Batches of 10",
    "35, 10, 2 weeks, At least 25",
    "110, 20, 1 week, Two weeks' cover",
  ]
  uses = ["0 0 20 0 15 0 15 25", "0 20 0 0 0 40 40 0", "0 20 0 75 105 40 40 0"]
  orders = ["0 10 0 0 0 20 20 0", "0 0 0 25 35 0 0 0", "0 0 0 90 0 40 0 0"]
  expect tab.texts(css(".facts dt"))
    == ["Stock on hand", "Safety stock", "Delivery delay", "Ordering rule"]
  for at, typed in rows.level_2 {
    expect tab.texts(css(".facts dd")).join(", ") == facts[at] and row(tab, :use) == uses[at]
    expect check(tab, typed) == "24 right" and row(tab, :order) == orders[at]
    tab.click(css("#next"))
  }

  expect runs(tab) == [3, 3, 3, 3, 3] and not tab.is_visible(offer)
  tab.click("Next product")
  expect level_shown(tab) == ["Level 2"] and tab.count(css("input")) == 32
  expect tab.texts(css(".facts dt")).has("Ordering rule")
}

test "planning the bicycles as at level 1 forgets the safety stock" {
  tab = open_level_2()
  expect check(tab, Rows { ..rows.bicycle, order: "" }) == "13 right, 7 carried, 4 mistakes"
  expect findings(tab) == ["Safety stock forgotten Shortage, weeks 3, 5, 7 and 8"]
  tab.click("Next: Wheel")
  expect row(tab, :use) == "0 0 0 20 0 20 60 0"
  plan(tab, rows.level_2[1..])
  expect outcomes(tab)[0] == "5 below safety stock in week 3"
}

test "a minimum that's taken for a batch stays open, and the next product is built for it" {
  tab = open_level_2(done: 1)
  expect check(tab, Rows {
    shortage: "0 0 0 0 0 20 35 0",
    arrival: "0 0 0 0 0 25 50 0",
    closing: "35 15 15 30 30 15 25 25",
  }) == "21 right, 2 carried, 1 mistake"

  expect findings(tab) == ["Minimum taken for a batch New arrivals, week 7"]
  tab.click("Next: Bolt")
  expect check(tab, Rows {
    shortage: "0 0 0 0 95 0 40 0",
    arrival: "0 0 0 0 135 0 40 0",
    closing: "110 90 90 75 60 20 20 20",
  }) == "22 right, 2 carried"

  expect runs(tab)[2] == 1
  expect tab.texts(css(".skills li:nth-child(3) small"))[0] == "Minimum taken for a batch"
  tab.click("See the results")
  tab.click("Next product")
  expect tab.texts(css(".stress"))
    == ["Built to stress New arrivals, and catch this slip: Minimum taken for a batch."]
}

test "an ignored minimum is one mistake" {
  tab = open_level_2(done: 1)
  expect check(tab, Rows {
    shortage: "0 0 0 0 0 20 40 0",
    arrival: "0 0 0 0 0 20 40 0",
    closing: "35 15 15 30 30 10 10 10",
  }) == "20 right, 3 carried, 1 mistake"

  expect findings(tab) == ["Minimum ignored New arrivals, week 6"]
}

test "bringing just each week's shortage leaves the next week uncovered" {
  tab = open_level_2(done: 2)
  expect check(tab, Rows {
    shortage: "0 0 0 0 50 40 40 0",
    arrival: "0 0 0 0 50 40 40 0",
    closing: "110 90 90 75 20 20 20 20",
  }) == "20 right, 2 carried, 2 mistakes"

  expect findings(tab) == ["Next week not covered New arrivals, weeks 5 and 6"]
  expect tab.texts(css("ins")) == ["90", "80"]
}

test "safety stock that's taken off the closing stock is one mistake" {
  tab = open_level_2(done: 2)
  expect check(tab, Rows {
    shortage: "0 0 0 0 70 0 40 0",
    arrival: "0 0 0 0 110 0 40 0",
    closing: "90 70 70 55 60 20 20 20",
  }) == "18 right, 5 carried, 1 mistake"

  expect findings(tab) == ["Safety stock taken off Closing stock, week 1"]
}

test "a shortage that makes up the safety stock is carried, though nothing is used that week" {
  tab = open_level_2(done: 2)
  expect check(tab, Rows {
    shortage: "0 0 0 0 50 0 20 20",
    arrival: "0 0 0 0 90 0 20 20",
    closing: "110 90 90 75 60 20 0 20",
  }) == "19 right, 4 carried, 1 mistake"

  expect findings(tab) == ["Safety stock forgotten Shortage, week 7"]
  expect tab.name_of(cell(:shortage, 8)) == "Shortage, week 8: 20, carried"
  tab.click("See the results")
  expect outcomes(tab) == [
    "Just what the system orders",
    "Just what the system orders",
    "20 below safety stock in week 7",
  ]
}

test "the page survives whatever is pressed at level 2" {
  set_time_limit(120s)
  open_level_2(done: 1).run_random_steps(100)
}

test "the largest figures are explained on every sheet, and on the results" {
  set_time_limit(120s)
  tab = open_level_2()

  // Under the wheels' minimum, 9999 follows from a shortage of 9999, so that row counts.
  cases: [(Literal, Int); 2] = [
    ("9999 9999 9999 9999 9999 9999 9999 9999", 1),
    ("-9999 9999 -9999 9999 -9999 9999 -9999 9999", 0),
  ]
  (largest, arrivals_run) = cases[each(0, 1)]
  for _ in 0..3 {
    _ = check(tab, Rows { shortage: largest, arrival: largest, closing: largest })
    tab.click(cell(:arrival, 4))
    expect tab.texts(css(".working b"))[0] == "9999"
    tab.click(css("#next"))
  }

  expect outcomes(tab).size == 3 and runs(tab) == [3, 0, arrivals_run, 0, 3]
}
