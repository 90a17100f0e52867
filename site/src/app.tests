import test_tabs { BoundingBox, BrowserTab, css, open_tab, role }
import ./grid { Step }
import ./rows { Rows }
import ./steps { cell, fill, hand_in, plan, row, tally }

with test_tabs

test "the first sheet gives her the part's facts and what customers want" {
  tab = open_tab("/")
  expect tab.texts(css(".facts dd")) == ["20", "1 week", "10"]
  expect row(tab, :use) == "0 0 20 0 15 0 15 25"
  expect tab.texts(css(".given td")).join(" ") == "0 0 0 10 0 0 0 0"
  expect tab.is_disabled(role(:tab, "Wheel"))
}

test "a product that's planned correctly is right all the way down" {
  tab = open_tab("/")
  fill(tab, rows.bicycle)
  tab.click("Check this sheet")
  expect tally(tab) == ["32 right"]
  tab.click("Next: Wheel")
  expect tab.texts(css(".facts dd")) == ["15", "2 weeks", "15"]
  plan(tab, [rows.wheel])
  expect tab.texts(css(".earlier td")).join(" ") == "0 0 0 10 0 10 30 0 0 0 0 15 60 0 0 0"
  fill(tab, rows.bolt)
  tab.click("Check this sheet")
  expect tally(tab) == ["40 right"]
}

test "a mistake is marked once, and what follows from it is carried, even onto the next part" {
  tab = open_tab("/")
  fill(tab, rows.bicycle)
  tab.type("Orders, week 7", "40")
  tab.click("Check this sheet")
  expect tally(tab) == ["31 right", "1 mistake"]
  expect tab.texts(css("del")) == ["40"] and tab.texts(css("ins")) == ["30"]

  tab.click("Next: Wheel")
  expect tab.texts(css(".earlier td")).join(" ") == "0 0 0 10 0 10 40 0"
  fill(tab, Rows {
    use: "0 0 0 20 0 20 80 0",
    shortage: "0 0 0 0 0 10 75 0",
    arrival: "0 0 0 0 0 15 75 0",
    closing: "15 15 15 10 10 5 0 0",
    order: "0 0 0 15 75 0 0 0",
  })

  tab.click("Check this sheet")
  expect tally(tab) == ["34 right", "6 carried"]
  expect tab.name_of(cell(:order, 5)) == "Orders, week 5: 75, carried"
}

test "a figure that isn't whole stops the check, until it's mended" {
  tab = open_tab("/")
  fill(tab, rows.bicycle)
  tab.type("Shortage, week 5", "4.5")
  tab.click("Check this sheet")
  expect tab.texts(role(:alert))
    == ["Shortage, week 5 needs a whole number, up to 9999 and with no commas."]
  expect tab.is_focused("Shortage, week 5") and tally(tab).is_empty()
  tab.type("Shortage, week 5", "5")
  expect tab.count(role(:alert)) == 0
  tab.click("Check this sheet")
  expect tally(tab) == ["32 right"]
}

test "a refusal gives the largest figure in a spelling that a cell takes" {
  tab = open_tab("/")
  tab.type("Shortage, week 5", "1,200")
  tab.click("Check this sheet")
  largest = tab.texts(role(:alert))[0].cut_text("up to ").1?.cut(' ').0 else panic("it has a limit")
  tab.type("Shortage, week 5", largest)
  expect tab.count(role(:alert)) == 0
}

test "an empty sheet is checked only if she says so" {
  tab = open_tab("/")
  tab.click("Check this sheet")
  tab.click("Keep working")
  expect tally(tab).is_empty()
  tab.click("Check this sheet")
  tab.click("Check it")
  expect tally(tab).size > 0
}

test "a stray Enter doesn't stop her being asked about an empty sheet" {
  tab = open_tab("/")
  plan(tab, [rows.bicycle])
  tab.press_in("Use, week 1", "enter")
  tab.click("Check this sheet")
  expect tab.is_visible("Check an empty sheet?")
  tab.click("Keep working")
  expect tally(tab).is_empty() and tab.value("Use, week 1") == "0"
  expect tab.is_visible(role(:img, "Closing stock: 1 of 3"))

  for step in Step.all {
    for week in 1..=8 { tab.type("{step.label}, week {week}", "0") }
  }

  tab.click("Check this sheet")
  tab.click("Check it")
  expect tally(tab) == ["23 right", "12 carried", "5 mistakes"]
}

test "she's asked about any sheet whose figures read as 0, in any drill and at either level" {
  set_time_limit(120s)
  (is_level_2, step) = (each(false, true), each(Step.all))
  tab = if is_level_2 { steps.open_level_2() } else { open_tab("/") }
  tab.click("Drill {step.label} alone")
  for week, zero in ["0", "00", "-0", "−0", "+0", " 0 ", " "] {
    tab.type("{step.label}, week {week + 1}", zero)
    saved = tab.stored(:local, "training")
    tab.click("Check this sheet")
    tab.click("Keep working")
    expect tab.stored(:local, "training") == saved
  }

  tab.type("{step.label}, week 8", "-1")
  tab.click("Check this sheet")
  expect tally(tab).size > 0
}

test "a sheet with one other figure is checked or refused with no question" {
  (text, is_checked, alerts) = each(("20", true, 0), ("ten", false, 1))
  tab = open_tab("/")
  plan(tab, [rows.bicycle])
  tab.type("Use, week 4", text)
  tab.click("Check this sheet")
  expect not tab.is_visible("Check an empty sheet?")
  expect (tally(tab).size > 0) == is_checked and tab.count(role(:alert)) == alerts
}

test "Enter goes down each week, along the orders and then to the check, and fills in zeros" {
  tab = open_tab("/")
  tab.focus("Shortage, week 1")
  tab.press("enter")
  expect tab.value("Shortage, week 1") == "0" and tab.is_focused("New arrivals, week 1")
  tab.press("enter")
  tab.press("enter")
  expect tab.is_focused("Shortage, week 2")
  tab.press_in("Closing stock, week 8", "enter")
  expect tab.is_focused("Orders, week 1")
  tab.press_in("Orders, week 8", "enter")
  expect tab.is_focused("Check this sheet") and tally(tab).is_empty()
}

test "Enter that's held down neither runs through the sheet nor checks it" {
  tab = open_tab("/")
  tab.focus("Orders, week 7")
  tab.key_down("enter")
  tab.key_repeat("enter")
  tab.key_up("enter")
  expect tab.is_focused("Orders, week 8")
  tab.key_down("enter")
  tab.key_repeat("enter")
  tab.key_up("enter")
  expect tab.is_focused("Check this sheet") and tally(tab).is_empty()
}

test "a double click on the check doesn't skip the marks" {
  tab = open_tab("/")
  fill(tab, rows.bicycle)
  check = tab.bounding_box("Check this sheet")
  tab.click("Check this sheet")
  expect not tab.bounding_box("Next: Wheel").overlaps(check)
}

test "going back to a checked sheet starts at her first mistake" {
  tab = open_tab("/")
  plan(tab, rows.late_wheels)
  tab.click(role(:tab, "Wheel"))
  expect tab.texts(css(".coach h3")) == ["Orders, week 4: Order not shifted"]
  expect tab.count(css("input")) == 0
}

test "each tab's icon is wholly inside its tab, and the strip that clips them" {
  tab = open_tab("/")
  strip = tab.bounding_box(css("[role=tablist]"))
  pictures = tab.bounding_boxes(css("[role=tab] svg"))
  expect pictures.size == 4
  for at, box in tab.bounding_boxes(role(:tab)) {
    expect strip.x <= box.x <= pictures[at].x
    expect pictures[at].x + pictures[at].width <= box.x + box.width <= strip.x + strip.width
  }
}

test "a sheet and the results fit a small phone" {
  tab = open_tab("/")
  tab.resize(360, 700)
  expect not tab.overflows_horizontally(css("html"))
  plan(tab, rows.late_wheels)
  expect not tab.overflows_horizontally(css("html"))
}

test "on a small phone she can read back a figure of any length that a cell takes" {
  tab = open_tab("/")
  tab.resize(360, 700)
  figures = ["8", "88", "888", "-88", "-120", "8888", "-8888"]
  for week, figure in figures { tab.type("Closing stock, week {week + 1}", figure) }

  tab.focus("Orders, week 1")
  cut_off =
    List.filled_by(figures.size, week => tab.overflows_horizontally(cell(:closing, week + 1)))
  expect cut_off == List.filled(figures.size, false)
}

// Returns the figures on a checked sheet that have a mark, and that its sign runs into.
fn touched_figures(tab: BrowserTab, mark: Str) -> List<Text> {
  digits = css("[data-mark={mark}] .digits")
  (texts, boxes) = (tab.texts(digits), tab.bounding_boxes(digits))
  signs = tab.bounding_boxes(css("[data-mark={mark}] .corner"))
  expect signs.size == boxes.size > 0
  var touched = List<Text>()
  for at, sign in signs {
    if sign.overlaps(boxes[at]) { touched.push(texts[at]) }
  }

  touched
}

test "on a small phone, the arrow of a carried figure doesn't touch it" {
  set_time_limit(120s)
  tab = open_tab("/")
  tab.resize(360, 700)
  plan(tab, rows.late_wheels)
  tab.click(role(:tab, "Bolt"))
  expect touched_figures(tab, "carried") == []
}

test "no mark's sign touches its figure, however long that is and however wide the screen" {
  set_time_limit(120s)
  tab = open_tab("/")
  fill(tab, Rows {
    arrival: "0 100 0 1000 9999 0 0 30",
    closing: "20 120 100 1110 -9999 -9999 1 5",
  })

  tab.click("Check this sheet")

  // 641 and 993 are the narrowest widths of the two wider layouts.
  for width in [1280, 993, 641, 640, 360, 320] {
    tab.resize(width, 700)
    for mark in ["carried", "recovered", "excused"] {
      expect (width, mark, touched_figures(tab, mark)) == (width, mark, [])
    }
  }
}

test "the page survives whatever is pressed" {
  set_time_limit(120s)
  open_tab("/").run_random_steps(150)
}

test "the arrow keys move among the cells" {
  tab = open_tab("/")
  tab.press_in("Shortage, week 1", "right")
  tab.press("down")
  expect tab.is_focused("New arrivals, week 2")
  tab.press("up")
  tab.press("up")
  tab.press("left")
  expect tab.is_focused(cell(:use, 1))
}

// Returns the figures that a selector finds, and that come within 2 pixels of a later one.
fn crowded_figures(tab: BrowserTab, selector: Str) -> List<Text> {
  (texts, boxes) = (tab.texts(css(selector)), tab.bounding_boxes(css(selector)))
  expect texts.count(text => text.char_count() >= 4) >= 4
  var crowded = List<Text>()
  for at, box in boxes {
    is_crowded = boxes[at + 1..].any(other => {
      (other.y - box.y).abs() < 5.0
        and other.x < box.x + box.width + 2.0
        and box.x < other.x + other.width + 2.0
    })

    if is_crowded { crowded.push(texts[at]) }
  }

  crowded
}

test "on a small phone, long figures keep apart on a sheet, in the rows above it and on the timeline" {
  set_time_limit(120s)
  tab = open_tab("/")
  tab.resize(360, 700)
  fill(tab, Rows {
    arrival: "0 1000 1000 1000 9999 8888 8888 30",
    closing: "20 1020 2000 3010 -9999 -9999 1888 5",
    order: "1000 1000 1000 9999 8888 -8888 -8888 0",
  })

  tab.click("Check this sheet")
  expect crowded_figures(tab, ".worksheet .digits") == []
  tab.click("Next: Wheel")
  expect crowded_figures(tab, ".earlier .digits") == []

  for _ in 0..2 {
    fill(tab, Rows { order: "1000 1000 1000 9999 8888 8888 8888 0" })
    hand_in(tab)
  }

  expect crowded_figures(tab, ".timeline .digits") == []
  expect not tab.overflows_horizontally(css("html"))
}

fn is_inside(inner: BoundingBox, outer: BoundingBox) -> Bool {
  outer.x <= inner.x
    and inner.x + inner.width <= outer.x + outer.width
    and outer.y <= inner.y
    and inner.y + inner.height <= outer.y + outer.height
}

// Returns each struck-out figure and correction that aren't both inside their own cell, and apart.
fn spilled_pairs(tab: BrowserTab) -> List<Text> {
  cells = tab.bounding_boxes(css("td:has(del)"))
  (struck, corrections) = (tab.bounding_boxes(css("del")), tab.bounding_boxes(css("ins")))
  var spilled = List<Text>()
  for at, box in cells {
    is_whole = is_inside(struck[at], box) and is_inside(corrections[at], box)
    if not is_whole or struck[at].overlaps(corrections[at]) {
      spilled.push(tab.texts(css("td:has(del)"))[at])
    }
  }

  spilled
}

test "a correction doesn't run into the next week" {
  set_time_limit(120s)
  tab = open_tab("/")
  if each(true, false) {
    plan(tab, rows.level_1[..2])
    fill(tab, Rows {
      use: "0 0 0 65 180 20 60 0",
      shortage: "0 0 0 0 10 0 0 0",
      arrival: "0 0 0 0 60 0 0 0",
      closing: "110 110 110 170 230 230 230 230",
      order: "0 0 0 60 0 0 0 0",
    })

    tab.click("Check this sheet")
    expect tally(tab) == ["29 right", "7 carried", "4 mistakes"]
    expect tab.texts(css("ins")) == ["105", "50", "210", "170"]
  } else {
    fill(tab, Rows { ..rows.bicycle, closing: "-9000 9000 -9000 9000 -9000 9000 -9000 9000" })
    tab.click("Check this sheet")
    expect tab.texts(css("[data-step=closing] ins")).join(" ")
      == "20 −9000 8980 −8990 8995 −9000 8995 −8995"
  }

  for width in [320, 641, 667, 700, 993, 1024, 1280] {
    tab.resize(width, 800)
    expect (width, spilled_pairs(tab)) == (width, [])
  }
}

test "figures of every length, and every pair of them, are whole in their cells at any width" {
  set_time_limit(120s)
  written = each("9", "99", "999", "9999", "-9999")
  widths = [320, 360, 480, 640, 641, 700, 760, 840, 920, 992, 993, 1060, 1130, 1200, 1280, 1920]
  tab = open_tab("/")
  plan(tab, [Rows { order: "4 44 444 4444 -4444 -4444 -4444 4444" }])
  fill(tab, Rows { use: "{written} ".repeat(8), closing: "{written} ".repeat(8) })

  tab.focus("Orders, week 1")
  for width in widths {
    tab.resize(width, 800)
    expect (width, tab.overflows_horizontally(css("input"))) == (width, false)
  }

  tab.click("Check this sheet")
  expect tab.texts(css("[data-step=use] ins"))[..5] == ["8", "88", "888", "8888", "−8888"]
  for width in widths {
    tab.resize(width, 800)
    expect (width, spilled_pairs(tab)) == (width, [])
    cells = tab.bounding_boxes(css("td"))
    figures = tab.bounding_boxes(css("td .digits"))
    expect (width, figures.filter(it => not cells.any(box => is_inside(it, box)))) == (width, [])
  }
}
