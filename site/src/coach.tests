import test_tabs { BrowserTab, css, open_tab, role }
import ./grid { Step }
import ./rows { Rows }
import ./samples
import ./steps { cell, fill, findings, hand_in, open_level_2, plan, said_of, tally }

with test_tabs

// Returns the sum that's shown, as its amounts and signs.
fn working_shown(tab: BrowserTab) -> Text { tab.texts(css(".working b, .working .sign")).join(" ") }

fn working_for(tab: BrowserTab, target: Str) -> Text {
  tab.click(target)
  working_shown(tab)
}

test "an open cell's working is shown only when she asks, and only for that cell" {
  tab = open_tab("/")
  expect working_shown(tab) == ""
  tab.click("Show the working")
  expect working_shown(tab) == "0 − 20 − 0 = −20 → 0" and tab.is_focused("Shortage, week 1")
  tab.press("enter")
  expect working_shown(tab) == "" and tab.is_visible("Show the working")

  // This one is made from a closing stock that she hasn't got to.
  tab.focus("Shortage, week 5")
  expect not tab.is_visible("Show the working")
}

// Tabbing to the button won't do, since it picks each later cell on the way.
test "she can ask for the working of the cell that she's in with only a keyboard" {
  tab = open_tab("/")
  fill(tab, rows.bicycle)
  tab.press_in("Shortage, week 5", "ctrl+/")
  expect working_shown(tab) == "15 − 10 − 0 = 5" and tab.is_focused("Shortage, week 5")
  tab.click("Check this sheet")
  expect tab.is_visible(role(:img, "Shortage: 0 of 3")) and tab.count(css(".earned")) == 3
}

test "in every cell, the keyboard shows and costs just what the mouse does" {
  set_time_limit(120s)
  (by_mouse, by_keys) = (open_tab("/"), open_tab("/", browser: "another"))
  step = each(Step.all)
  for tab in [by_mouse, by_keys] {
    // Her later weeks are blank, so some cells have no working to give yet.
    fill(tab, Rows { shortage: "0 0 0 0 5", arrival: "0 0 0 0 10", closing: "20 20 0 10 5" })
  }

  for week in reverse 1..=8 {
    by_mouse.click(cell(step, week))
    if by_mouse.is_visible("Show the working") { by_mouse.click("Show the working") }
    by_keys.press_in(cell(step, week), "ctrl+/")
    expect by_keys.texts(css(".coach")) == by_mouse.texts(css(".coach"))
    expect by_keys.stored(:local, "training") == by_mouse.stored(:local, "training")
  }
}

test "a checked sheet shows the working of each row, and the figures that it's made from" {
  tab = open_tab("/")
  plan(tab, [rows.bicycle])
  fill(tab, rows.wheel)
  tab.click("Check this sheet")
  expect working_for(tab, cell(:order, 5)) == "5 + 2 = 7 → 60"
  expect tab.texts(css(".source")) == ["60"]
  expect working_for(tab, cell(:order, 7)) == "7 + 2 = 9 → 0"

  tab.click("Next: Bolt")
  fill(tab, rows.bolt)
  tab.click("Check this sheet")
  expect working_for(tab, cell(:use, 4)) == "10 × 2 + 15 × 3 = 65"
  expect tab.texts(css(".source")) == ["10", "15"]
  expect working_for(tab, cell(:shortage, 5)) == "180 − 105 − 0 = 75"
  expect working_for(tab, cell(:arrival, 5)) == "75 → 2 × 60 = 120"
  expect working_for(tab, cell(:closing, 4)) == "110 + 60 + 0 − 65 = 105"
  expect tab.texts(css(".source")) == ["65", "60", "0", "110"]
}

test "forgotten stock is named, and a figure that's carried from it is explained" {
  tab = open_tab("/")
  fill(tab, Rows {
    shortage: "0 0 20 0 0 0 0 25",
    arrival: "0 0 20 0 0 0 0 30",
    closing: "20 20 20 30 15 15 0 5",
    order: "0 20 0 0 0 0 30 0",
  })

  tab.click("Check this sheet")
  expect findings(tab) == ["Forgotten stock Shortage, week 3"]
  expect tab.texts(css(".coach h3")) == ["Shortage, week 3: Forgotten stock"]
  expect working_shown(tab) == "20 − 20 − 0 = 0"

  expect working_for(tab, cell(:closing, 4)) == "20 + 10 + 0 − 0 = 30"
  expect tab.has_text(css(".coach"), "The system has 10, but 30 follows correctly")
  tab.click(css(".findings button"))
  expect tab.is_focused(cell(:shortage, 3))
}

test "orders shifted the wrong way, and a shared part counted once, are each named" {
  tab = open_tab("/")
  plan(tab, [rows.bicycle])
  fill(tab, rows.wheel_shifted_later)
  tab.click("Check this sheet")
  expect findings(tab) == ["Order shifted the wrong way Orders, weeks 4, 5 and 8"]

  tab.click("Next: Bolt")
  fill(tab, Rows { use: "0 0 0 20 0 20 60 0", closing: "110 110 110 150 150 130 70 70" })
  tab.click("Check this sheet")
  expect findings(tab) == ["Shared part counted once Use, week 8"]
}

test "orders that are copied as the use are named as an ignored quantity" {
  tab = open_tab("/")
  plan(tab, [rows.bicycle])
  fill(tab, Rows {
    use: "0 0 0 10 0 10 30 0",
    shortage: "0 0 0 0 0 0 20 0",
    arrival: "0 0 0 0 0 0 30 0",
    closing: "15 15 15 20 20 10 10 10",
    order: "0 0 0 0 30 0 0 0",
  })

  tab.click("Check this sheet")
  expect tally(tab) == ["26 right", "11 carried", "3 mistakes"]
  expect findings(tab) == ["Quantity ignored Use, weeks 4, 6 and 7"]
  expect said_of(tab, :use, 4)
    == "You copied the orders as they stand. Multiply each by the number of wheels that it takes."
}

test "going back to the first week's stock is named as stock that's used twice" {
  tab = open_tab("/")
  fill(tab, Rows {
    shortage: "0 0 0 0 0 0 0 5",
    arrival: "0 0 0 0 0 0 0 10",
    closing: "20 20 0 10 -5 -5 -20 -35",
    order: "0 0 0 0 0 0 10 0",
  })

  tab.click("Check this sheet")
  expect tally(tab) == ["18 right", "10 carried", "4 mistakes"]
  expect findings(tab) == ["Stock used twice Shortage, weeks 5, 6, 7 and 8"]
  expect said_of(tab, :shortage, 5)
    == "You went back to the first week's stock of 20. Each week opens with what the last one left."
}

test "a stray shortage has no name, and the overdue order that it leads to is carried" {
  tab = open_tab("/")
  fill(tab, Rows {
    shortage: "10 0 0 0 0 0 10 25",
    arrival: "10 0 0 0 0 0 10 30",
    closing: "30 30 10 20 5 5 0 5",
    order: "10 0 0 0 0 10 30 0",
  })

  tab.click("Check this sheet")
  expect tally(tab) == ["22 right", "9 carried", "1 mistake"]
  expect findings(tab) == ["Doesn't follow Shortage, week 1"]
  expect said_of(tab, :shortage, 1) == "You wrote 10, but the figures before it give 0."
  expect said_of(tab, :order, 1)
    == "You added what's overdue to this order, as a planning system would. It isn't another mistake."
}

test "a figure that would be too large to type isn't marked, and its row doesn't count" {
  tab = open_tab("/")
  fill(tab, Rows {
    shortage: "0 0 0 0 5 0 10 9999",
    arrival: "0 0 0 0 10 0 10 9999",
    closing: "20 20 0 10 5 5 0 9974",
    order: "0 0 0 10 0 10 9999 0",
  })

  tab.click("Check this sheet")
  expect tally(tab) == ["28 right", "2 carried", "1 not marked", "1 mistake"]
  expect said_of(tab, :arrival, 8)
    == "Your earlier figures lead to 10000, which is too large to type. It isn't another mistake."
  expect steps.runs(tab) == [0, 0, 0, 1, 1]
}

test "she isn't told of a slip when she plans a part from her parent's corrected orders" {
  tab = open_tab("/")
  plan(tab, [rows.bicycle, rows.wheel_shifted_later])

  // This is the system's sheet, which counts both parents. Her own orders use 45 in week 8.
  fill(tab, rows.bolt)
  tab.click("Check this sheet")
  expect findings(tab) == []
  expect tab.texts(css(".skills li small"))[0] == "2 to go"

  expect working_for(tab, cell(:use, 8)) == "0 × 2 + 15 × 3 = 45"
  expect tab.texts(css(".coach h3")) == ["Use, week 8: back on track"]
  expect tab.texts(css(".coach p"))[0]
    == "Your earlier figures lead to 45, but 0 is what the system has, and so is the rest of your row. It isn't another mistake."
  expect said_of(tab, :use, 4)
    == "Your earlier figures lead to 20, but 65 is what the system has. It isn't another mistake."
}

test "stock that her figures leave below zero is owed in the next week" {
  tab = open_tab("/")
  tab.type("Closing stock, week 2", "-5")
  tab.focus("Shortage, week 3")
  tab.click("Show the working")
  expect working_shown(tab) == "20 − (−5) − 0 = 25"
  expect tab.has_text(css(".coach"), "This week opens below zero")
}

test "she's told when her figures would need an order before the first week" {
  tab = open_tab("/")
  tab.type("New arrivals, week 1", "10")
  expect tab.has_text(css(".alert"), "Your figures have 10 bicycles arriving sooner")
  tab.type("New arrivals, week 1", "0")
  expect tab.count(css(".alert")) == 0
}

test "if an earlier sheet makes an order overdue, she isn't sent to look for a mistake on this one" {
  tab = open_tab("/")
  fill(tab, rows.bicycle)
  tab.type("Orders, week 1", "10")
  hand_in(tab)

  // She's told before she gets to the arrival, which she might otherwise leave out as impossible.
  before = tab.texts(css(".alert"))
  fill(tab, Rows {
    use: "20 0 0 20 0 20 60 0",
    shortage: "5 0 0 0 0 15 60 0",
    arrival: "15 0 0 0 0 15 60 0",
    closing: "10 10 10 5 5 0 0 0",
    order: "0 0 0 15 60 0 0 0",
  })

  expect tab.has_text(css(".alert"), "Your orders on an earlier sheet use up the wheels")
  expect tab.texts(css(".alert")) == before
  tab.click("Check this sheet")
  expect tab.count(css(".findings li")) == 0
}

test "help counts against the row whose working she saw, and no other" {
  tab = open_tab("/")
  fill(tab, rows.bicycle)
  tab.focus("Closing stock, week 5")
  tab.click("Show the working")
  tab.click("Check this sheet")
  expect tab.is_visible(role(:img, "Closing stock: 0 of 3")) and tab.count(css(".earned")) == 3
}

test "a filled figure's working is kept back until she has given what it's made from" {
  tab = open_tab("/")
  tab.click("Drill Shortage alone")
  expect working_for(tab, cell(:arrival, 3)) == ""
  tab.type("Shortage, week 3", "1")
  batch = tab.texts(css(".facts dd"))[2]
  expect working_for(tab, cell(:arrival, 3)) == "1 → 1 × {batch} = {batch}"
}

fn method_in(tab: BrowserTab, target: Str) -> Text {
  tab.focus(target)
  tab.texts(css(".coach p"))[0]
}

test "at level 2, the methods give the safety stock and the part's own rule" {
  done = each(0..3)
  tab = open_level_2(done: done)
  rules = [
    "“Batches of 10”. Round the shortage up to a multiple of 10.",
    "“At least 25”. Bring the shortage or 25, whichever is larger.",
    "“Two weeks' cover”. Bring the shortage, plus whatever next week's use exceeds next week's On order by. Week 8 has no next week.",
  ]
  expect method_in(tab, "Shortage, week 1").contains("use, plus the safety stock, exceed")
  expect method_in(tab, "Closing stock, week 1").ends_with("so don't take that off.")
  expect method_in(tab, "New arrivals, week 1").ends_with(rules[done])
  tab.type("Shortage, week 1", "0")
  expect method_in(tab, "New arrivals, week 1").ends_with(rules[done])
}

test "the working adds the safety stock, and sets a shortage against the minimum" {
  tab = open_level_2(done: 1)
  fill(tab, rows.level_2[1])
  tab.click("Check this sheet")
  expect working_for(tab, cell(:shortage, 6)) == "40 + 10 − 30 − 0 = 20"
  expect working_for(tab, cell(:shortage, 4)) == "0 + 10 − 15 − 15 = −20 → 0"
  expect working_for(tab, cell(:arrival, 5)) == "0 → 0"
  expect working_for(tab, cell(:arrival, 6)) == "20 or 25 → 25"
  expect working_for(tab, cell(:arrival, 7)) == "35 or 25 → 35"
  expect working_for(tab, cell(:closing, 6)) == "30 + 0 + 25 − 40 = 15"
}

test "the working of two weeks' cover looks at next week's use, and what's on order for it" {
  tab = open_level_2(done: 2)
  fill(tab, Rows { shortage: "0 0 5 0 50 0 0 10", closing: "110 15" })
  tab.click("Check this sheet")
  expect working_for(tab, cell(:arrival, 3)) == "5 + 75 − 60 = 20"
  expect tab.texts(css(".source")) == ["75", "60", "5"]
  expect working_for(tab, cell(:arrival, 4)) == "0 → 0"
  expect working_for(tab, cell(:arrival, 5)) == "50 + 40 − 0 = 90"
  expect working_for(tab, cell(:arrival, 8)) == "10 + 0 = 10"
}

test "a delivery that's more than next week's use takes nothing off this week's arrivals" {
  sheet = samples.guarded_sheet_with(1, :two_weeks, [(:shortage, [10, 0, 0, 0, 0, 0, 0, 0])])
  shown = working.terms(sheet, [], [], Cell { step: :arrival, week: 0 }, 2)
  expect shown.map(term => "{term.sign}{term.amount}").join("") == "10+0=10"
}

test "she's told when her earlier orders take a part below its safety stock too soon for any order" {
  tab = open_level_2()
  fill(tab, Rows {
    shortage: "0 0 5 0 0 0 10 25",
    arrival: "0 0 15 0 0 0 10 30",
    closing: "20 20 15 25 10 10 5 10",
  })

  tab.click("Check this sheet")
  expect findings(tab) == ["Doesn't follow New arrivals, week 3"]
  tab.click("Next: Wheel")
  expect steps.row(tab, :use) == "0 30 0 0 0 20 60 0"

  fill(tab, Rows {
    shortage: "0 5 0 0 0 0 45 0",
    arrival: "0 25 0 0 0 0 45 0",
    closing: "35 30 30 45 45 25 10 10",
  })

  [alert] = tab.texts(css(".alert")) else panic("there's one alert")
  expect alert.starts_with(
    "Your orders on an earlier sheet take the wheels below their safety stock sooner than any order could bring more. That isn't another mistake"
  )
  tab.click("Check this sheet")
  expect tally(tab) == ["13 right", "11 carried"]
}
