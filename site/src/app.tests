import test_tabs { css, open_tab, role }
import ./grid { Step }
import ./rows { Rows }
import ./steps { cell, fill, findings, marked, plan, row, said_of, tally }

with test_tabs

test "the first sheet gives her the part's facts and what customers want" {
  tab = open_tab("/")
  expect tab.texts(css(".facts dd")) == ["20", "1 week", "10"]
  expect row(tab, :use) == "0 0 20 0 15 0 15 25"
  expect tab.texts(css(".given td")).join(" ") == "0 0 0 10 0 0 0 0"
  expect tab.is_disabled(role(:tab, "Wheel"))
}

test "a product that's planned correctly is right all the way down" {
  tab = open_tab("/")
  fill(tab, rows.bicycle)
  tab.click("Check this sheet")
  expect tally(tab) == ["32 right"]
  tab.click("Next: Wheel")
  expect tab.texts(css(".facts dd")) == ["15", "2 weeks", "15"]
  plan(tab, [rows.wheel])
  expect tab.texts(css(".earlier td")).join(" ") == "0 0 0 10 0 10 30 0 0 0 0 15 60 0 0 0"
  fill(tab, rows.bolt)
  tab.click("Check this sheet")
  expect tally(tab) == ["40 right"]
}

test "a mistake is marked once, and what follows from it is carried, even onto the next part" {
  tab = open_tab("/")
  fill(tab, rows.bicycle)
  tab.type("Orders, week 7", "40")
  tab.click("Check this sheet")
  expect tally(tab) == ["31 right", "1 mistake"]
  expect tab.texts(css("del")) == ["40"] and tab.texts(css("ins")) == ["30"]

  tab.click("Next: Wheel")
  expect tab.texts(css(".earlier td")).join(" ") == "0 0 0 10 0 10 40 0"
  fill(tab, Rows {
    use: "0 0 0 20 0 20 80 0",
    shortage: "0 0 0 0 0 10 75 0",
    arrival: "0 0 0 0 0 15 75 0",
    closing: "15 15 15 10 10 5 0 0",
    order: "0 0 0 15 75 0 0 0",
  })

  tab.click("Check this sheet")
  expect tally(tab) == ["34 right", "6 carried"]
  expect tab.name_of(cell(:order, 5)) == "Orders, week 5: 75, carried"
}

test "the README's example runs as it's shown" {
  tab = open_tab("/")
  fill(tab, Rows {
    shortage: "0 0 0 0 15 0 0 25",
    arrival: "0 0 0 0 20 0 0 30",
    closing: "20 20 0 10 15 15 0 5",
    order: "0 0 0 20 0 0 30 0",
  })

  tab.click("Check this sheet")
  expect tally(tab) == ["24 right", "7 carried", "1 mistake"]
  expect findings(tab) == ["Forgotten stock Shortage, week 5"]
  expect said_of(tab, :shortage, 5)
    == "You left out the bicycles that were on the shelf when the week began."
  expect marked(tab, "carried") == [
    "New arrivals, week 5",
    "Closing stock, week 5",
    "Closing stock, week 6",
    "Shortage, week 7",
    "New arrivals, week 7",
    "Orders, week 4",
    "Orders, week 6",
  ]
  expect said_of(tab, :arrival, 5)
    == "The system has 10, but 20 follows correctly from your earlier figures. It isn't another mistake."

  tab.click("Next: Wheel")
  fill(tab, Rows { use: "0 0 0 40 0 0 60 0" })
  tab.click("Check this sheet")
  expect not findings(tab).any(finding => finding.contains("Use, "))
}

test "a figure that isn't whole stops the check, until it's mended" {
  tab = open_tab("/")
  fill(tab, rows.bicycle)
  tab.type("Shortage, week 5", "4.5")
  tab.click("Check this sheet")
  expect tab.texts(role(:alert))
    == ["Shortage, week 5 needs a whole number, up to 9999 and with no commas."]
  expect tab.is_focused("Shortage, week 5") and tally(tab).is_empty()
  tab.type("Shortage, week 5", "5")
  expect tab.count(role(:alert)) == 0
  tab.click("Check this sheet")
  expect tally(tab) == ["32 right"]
}

test "a refusal gives the largest figure in a spelling that a cell takes" {
  tab = open_tab("/")
  tab.type("Shortage, week 5", "1,200")
  tab.click("Check this sheet")
  largest = tab.texts(role(:alert))[0].cut_text("up to ").1?.cut(' ').0 else panic("it has a limit")
  tab.type("Shortage, week 5", largest)
  expect tab.count(role(:alert)) == 0
}

test "an empty sheet is checked only if she says so" {
  tab = open_tab("/")
  tab.click("Check this sheet")
  tab.click("Keep working")
  expect tally(tab).is_empty()
  tab.click("Check this sheet")
  tab.click("Check it")
  expect tally(tab).size > 0
}

test "a stray Enter doesn't stop her being asked about an empty sheet" {
  tab = open_tab("/")
  plan(tab, [rows.bicycle])
  tab.press_in("Use, week 1", "enter")
  tab.click("Check this sheet")
  expect tab.is_visible("Check an empty sheet?")
  tab.click("Keep working")
  expect tally(tab).is_empty() and tab.value("Use, week 1") == "0"
  expect tab.is_visible(role(:img, "Closing stock: 1 of 3"))

  for step in Step.all {
    for week in 1..=8 { tab.type("{step.label}, week {week}", "0") }
  }

  tab.click("Check this sheet")
  tab.click("Check it")
  expect tally(tab) == ["23 right", "12 carried", "5 mistakes"]
}

test "she's asked about any sheet whose figures read as 0, in any drill and at either level" {
  set_time_limit(120s)
  (is_level_2, step) = (each(false, true), each(Step.all))
  tab = if is_level_2 { steps.open_level_2() } else { open_tab("/") }
  tab.click("Drill {step.label} alone")
  for week, zero in ["0", "00", "-0", "−0", "+0", " 0 ", " "] {
    tab.type("{step.label}, week {week + 1}", zero)
    saved = tab.stored(:local, "training")
    tab.click("Check this sheet")
    tab.click("Keep working")
    expect tab.stored(:local, "training") == saved
  }

  tab.type("{step.label}, week 8", "-1")
  tab.click("Check this sheet")
  expect tally(tab).size > 0
}

test "a sheet with one other figure is checked or refused with no question" {
  (text, is_checked, alerts) = each(("20", true, 0), ("ten", false, 1))
  tab = open_tab("/")
  plan(tab, [rows.bicycle])
  tab.type("Use, week 4", text)
  tab.click("Check this sheet")
  expect not tab.is_visible("Check an empty sheet?")
  expect (tally(tab).size > 0) == is_checked and tab.count(role(:alert)) == alerts
}

test "Enter goes down each week, along the orders and then to the check, and fills in zeros" {
  tab = open_tab("/")
  tab.focus("Shortage, week 1")
  tab.press("enter")
  expect tab.value("Shortage, week 1") == "0" and tab.is_focused("New arrivals, week 1")
  tab.press("enter")
  tab.press("enter")
  expect tab.is_focused("Shortage, week 2")
  tab.press_in("Closing stock, week 8", "enter")
  expect tab.is_focused("Orders, week 1")
  tab.press_in("Orders, week 8", "enter")
  expect tab.is_focused("Check this sheet") and tally(tab).is_empty()
}

test "Enter that's held down neither runs through the sheet nor checks it" {
  tab = open_tab("/")
  tab.focus("Orders, week 7")
  tab.key_down("enter")
  tab.key_repeat("enter")
  tab.key_up("enter")
  expect tab.is_focused("Orders, week 8")
  tab.key_down("enter")
  tab.key_repeat("enter")
  tab.key_up("enter")
  expect tab.is_focused("Check this sheet") and tally(tab).is_empty()
}

test "going back to a checked sheet starts at her first mistake" {
  tab = open_tab("/")
  plan(tab, rows.late_wheels)
  tab.click(role(:tab, "Wheel"))
  expect tab.texts(css(".coach h3")) == ["Orders, week 4: Order not shifted"]
  expect tab.count(css("input")) == 0
}

test "the page survives whatever is pressed" {
  set_time_limit(120s)
  open_tab("/").run_random_steps(150)
}

test "the arrow keys move among the cells" {
  tab = open_tab("/")
  tab.press_in("Shortage, week 1", "right")
  tab.press("down")
  expect tab.is_focused("New arrivals, week 2")
  tab.press("up")
  tab.press("up")
  tab.press("left")
  expect tab.is_focused(cell(:use, 1))
}
