// That the page fits its window, and that every figure on it can be read. The widths 641 and 993
// are the narrowest of the two wider layouts.
import test_tabs { BoundingBox, BrowserTab, css, open_tab, role }
import ./rows { Rows }
import ./samples
import ./steps { cell, demand, fill, plan, tally, want }

with test_tabs

// Whether two boxes overlap, or are on one line and so close that they'd be read as one figure.
fn are_crowded(a: BoundingBox, b: BoundingBox) -> Bool {
  is_on_one_line = (a.y - b.y).abs() < 5.0
  a.overlaps(b) or (is_on_one_line and a.x < b.x + b.width + 2.0 and b.x < a.x + a.width + 2.0)
}

// Returns the text of each thing that a selector finds, and that crowds another.
fn crowded(tab: BrowserTab, selector: Str) -> List<Text> {
  (texts, boxes) = (tab.texts(css(selector)), tab.bounding_boxes(css(selector)))
  var found = List<Text>()
  for at, box in boxes {
    if boxes[at + 1..].any(other => are_crowded(box, other)) { found.push(texts[at]) }
  }

  found
}

fn is_inside(inner: BoundingBox, outer: BoundingBox) -> Bool {
  outer.x <= inner.x
    and inner.x + inner.width <= outer.x + outer.width
    and outer.y <= inner.y
    and inner.y + inner.height <= outer.y + outer.height
}

// Returns the text of each thing that a selector finds, and that isn't wholly inside its own cell.
// No cell may have two of them.
fn spilled(tab: BrowserTab, selector: Str) -> List<Text> {
  (texts, boxes) = (tab.texts(css("td {selector}")), tab.bounding_boxes(css("td {selector}")))
  cells = tab.bounding_boxes(css("td:has({selector})"))
  expect cells.size == boxes.size > 0
  var found = List<Text>()
  for at, box in boxes {
    if not is_inside(box, cells[at]) { found.push(texts[at]) }
  }

  found
}

test "a double click on the check doesn't skip the marks" {
  tab = open_tab("/")
  fill(tab, rows.bicycle)
  check = tab.bounding_box("Check this sheet")
  tab.click("Check this sheet")
  expect not tab.bounding_box("Next: Wheel").overlaps(check)
}

test "each tab's icon is wholly inside its tab, and the strip that clips them" {
  tab = open_tab("/")
  strip = tab.bounding_box(css("[role=tablist]"))
  pictures = tab.bounding_boxes(css("[role=tab] svg"))
  expect pictures.size == 4
  for at, box in tab.bounding_boxes(role(:tab)) {
    expect strip.x <= box.x <= pictures[at].x
    expect pictures[at].x + pictures[at].width <= box.x + box.width <= strip.x + strip.width
  }
}

test "a sheet and the results fit a small phone" {
  tab = open_tab("/")
  tab.resize(360, 700)
  expect not tab.overflows_horizontally(css("html"))
  plan(tab, rows.late_wheels)
  expect not tab.overflows_horizontally(css("html"))
}

test "on a small phone she can read back a figure of any length that a cell takes" {
  tab = open_tab("/")
  tab.resize(360, 700)
  figures = ["8", "88", "888", "-88", "-120", "8888", "-8888"]
  for week, figure in figures { tab.type("Closing stock, week {week + 1}", figure) }

  tab.focus("Orders, week 1")
  cut_off =
    List.filled_by(figures.size, week => tab.overflows_horizontally(cell(:closing, week + 1)))
  expect cut_off == List.filled(figures.size, false)
}

// Returns the figures that have a mark, and that its sign crowds.
fn crowded_by_sign(tab: BrowserTab, mark: Str) -> List<Text> {
  (figures, signs) = ("[data-mark={mark}] .digits", "[data-mark={mark}] .corner")
  expect tab.count(css(signs)) == tab.count(css(figures)) > 0
  crowded(tab, "{figures}, {signs}")
}

test "on a small phone, the arrow of a carried figure doesn't touch it" {
  set_time_limit(120s)
  tab = open_tab("/")
  tab.resize(360, 700)
  plan(tab, rows.late_wheels)
  tab.click(role(:tab, "Bolt"))
  expect crowded_by_sign(tab, "carried") == []
}

test "no mark's sign touches its figure, however long that is and however wide the screen" {
  set_time_limit(120s)
  tab = open_tab("/")
  fill(tab, Rows {
    arrival: "0 100 0 1000 9999 0 0 30",
    closing: "20 120 100 1110 -9999 -9999 1 5",
  })

  tab.click("Check this sheet")
  for width in [1280, 993, 641, 640, 360, 320] {
    tab.resize(width, 700)
    for mark in ["carried", "back_on_track", "not_marked"] {
      expect (width, mark, crowded_by_sign(tab, mark)) == (width, mark, [])
    }
  }
}

fn expect_long_figures_apart(tab: BrowserTab, selector: Str) {
  expect tab.texts(css(selector)).count(text => text.char_count() >= 4) >= 4
  expect (selector, crowded(tab, selector)) == (selector, [])
}

test "on a small phone, long figures keep apart on a sheet, in the rows above it and on the timeline" {
  set_time_limit(120s)
  tab = open_tab("/")
  tab.resize(360, 700)
  fill(tab, Rows {
    arrival: "0 1000 1000 1000 9999 8888 8888 30",
    closing: "20 1020 2000 3010 -9999 -9999 1888 5",
    order: "1000 1000 1000 9999 8888 -8888 -8888 0",
  })

  tab.click("Check this sheet")
  expect_long_figures_apart(tab, ".worksheet .digits")
  tab.click("Next: Wheel")
  expect_long_figures_apart(tab, ".earlier .digits")

  plan(tab, List.filled(2, Rows { order: "1000 1000 1000 9999 8888 8888 8888 0" }))
  expect_long_figures_apart(tab, ".timeline .digits")
  expect not tab.overflows_horizontally(css("html"))
}

// Returns the struck-out figures and corrections that aren't inside their own cell, and apart.
fn unclear_corrections(tab: BrowserTab) -> List<Text> {
  spilled(tab, "del") + spilled(tab, "ins") + crowded(tab, "del, ins")
}

test "a correction doesn't run into the next week" {
  set_time_limit(120s)
  tab = open_tab("/")
  if each(true, false) {
    plan(tab, rows.level_1[..2])
    fill(tab, Rows {
      use: "0 0 0 65 180 20 60 0",
      shortage: "0 0 0 0 10 0 0 0",
      arrival: "0 0 0 0 60 0 0 0",
      closing: "110 110 110 170 230 230 230 230",
      order: "0 0 0 60 0 0 0 0",
    })

    tab.click("Check this sheet")
    expect tally(tab) == ["29 right", "7 carried", "4 mistakes"]
    expect tab.texts(css("ins")) == ["105", "50", "210", "170"]
  } else {
    fill(tab, Rows { ..rows.bicycle, closing: "-9000 9000 -9000 9000 -9000 9000 -9000 9000" })
    tab.click("Check this sheet")
    expect tab.texts(css("[data-step=closing] ins")).join(" ")
      == "20 −9000 8980 −8990 8995 −9000 8995 −8995"
  }

  for width in [320, 641, 667, 700, 993, 1024, 1280] {
    tab.resize(width, 800)
    expect (width, unclear_corrections(tab)) == (width, [])
  }
}

test "figures of every length, and every pair of them, are whole in their cells at any width" {
  set_time_limit(120s)
  written = each("9", "99", "999", "9999", "-9999")
  widths = [320, 360, 480, 640, 641, 700, 760, 840, 920, 992, 993, 1060, 1130, 1200, 1280, 1920]
  tab = open_tab("/")
  plan(tab, [Rows { order: "4 44 444 4444 -4444 -4444 -4444 4444" }])
  fill(tab, Rows { use: "{written} ".repeat(8), closing: "{written} ".repeat(8) })

  tab.focus("Orders, week 1")
  for width in widths {
    tab.resize(width, 800)
    expect (width, tab.overflows_horizontally(css("input"))) == (width, false)
  }

  tab.click("Check this sheet")
  expect tab.texts(css("[data-step=use] ins"))[..5] == ["8", "88", "888", "8888", "−8888"]
  for width in widths {
    tab.resize(width, 800)
    expect (width, unclear_corrections(tab)) == (width, [])
    for figure in ["del .digits", "ins .digits", ".digits:not(del *, ins *)"] {
      expect (width, spilled(tab, figure)) == (width, [])
    }
  }
}

fn expect_clear_timeline(tab: BrowserTab) {
  expect crowded(tab, ".wanted, .was s, .timeline .digits") == []
  for week in 1..=8 {
    expect not tab.overflows_horizontally("Customers, week {week}")
  }

  expect not tab.overflows_horizontally(css("html"))
}

test "on a small phone every week can be changed, and no figures overlap" {
  set_time_limit(120s)
  tab = open_tab("/")
  plan(tab, rows.level_1)
  tab.resize(360, 700)

  // Week 3 takes all the bicycles in stock, so it has to give them up before an earlier week can.
  for week in [3, 1, 2, 4, 5, 6, 7, 8] {
    tab.click("Customers, week {week}")
    want(tab, week, if week == 3 { "0" } else if week < 5 { "10" } else { "99" })
  }

  expect demand(tab) == "10 10 0 10 99 99 99 99"
  expect_clear_timeline(tab)
}

test "on a small phone, no figures overlap with the most that a large product's customers can want" {
  set_time_limit(120s)
  tab = steps.open_saved(samples.large_drone())
  tab.resize(360, 700)
  for week in reverse 1..=8 { want(tab, week, "99") }

  expect tab.texts(css(".system .arrow")).any(figure => figure.size == 4)
  expect_clear_timeline(tab)
}
