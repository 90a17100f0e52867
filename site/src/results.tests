import test_tabs { BrowserTab, css, open_tab, role }
import ./rows { Rows }
import ./steps { plan }

with test_tabs

fn table_cells(tab: BrowserTab) -> Text { tab.texts(css("tbody td")).join(" | ") }

test "a faultless plan is the system's, and has no arrows of its own" {
  tab = open_tab("/")
  expect tab.is_disabled(role(:tab, "Results"))
  plan(tab, rows.level_1)
  expect tab.texts(css("#headline")) == ["No mistakes"]
  expect steps.demand(tab) == "0 0 20 0 15 0 15 25"
  expect tab.texts(css(".system .arrow")) == ["10", "10", "30", "15", "60", "120", "60"]
  expect tab.count(css(".hers")) == 0
    and tab.count(css("td", text: "Just what the system orders")) == 3
}

test "picking an order traces it back to the customers" {
  tab = open_tab("/")
  plan(tab, rows.level_1)
  expect tab.texts(css(".reasons b")) == [
    "Why order 120 bolts in week 4?",
    "Why order 60 wheels in week 5?",
    "Why order 30 bicycles in week 7?",
  ]
  expect tab.texts(css(".arrow.lit")) == ["30", "60", "120"] and steps.weeks_with(tab, "lit") == [8]

  tab.click("Why order 15 wheels in week 4?")
  expect tab.texts(css(".reasons li")) == [
    "Why order 15 wheels in week 4? In week 6, making 10 bicycles takes 20, with 10 in hand. That's 10 short, and they come in batches of 15, after 2 weeks.",
    "Why order 10 bicycles in week 6? In week 7, customers want 15, with 5 in hand. That's 10 short, and they come in batches of 10, after 1 week.",
  ]
}

test "late orders are drawn beside the system's, with the shortages that they cause" {
  tab = open_tab("/")
  plan(tab, rows.late_wheels)
  expect tab.texts(css("#headline")) == ["4 mistakes, and 13 figures carried correctly"]
  expect tab.texts(css(".hers .arrow")) == ["15", "60", "180"]
  expect tab.count(css(".no-orders")) == 0
  expect tab.texts(css(".short")) == ["10 short", "70 short", "55 short"]
  expect table_cells(tab)
    == [
      "Bicycle | 0 | 0 | – | Just what the system orders",
      "Wheel | 4 | 0 | Order not shifted | 10 wheels short in week 6",
      "Bolt | 0 | 13 | – | Never short, though it isn't what the system orders",
    ].join(" | ")
}

test "her lane says when she ordered none of a part, clear of its shortages" {
  set_time_limit(120s)
  tab = open_tab("/")
  plan(tab, [
    Rows { ..rows.bicycle, order: "" },
    Rows { closing: "15 15 15 30 30 30 30 30" },
    Rows { closing: "110 110 110 170 170 170 170 170" },
  ])
  expect tab.texts(css("tbody td:nth-child(2)")) == ["3", "0", "0"]
  expect tab.texts(css(".hers .no-orders")) == ["no orders", "no orders", "no orders"]
  expect tab.texts(css(".short")) == ["5 short", "5 short", "20 short", "45 short"]
  for width in [1280, 360] {
    tab.resize(width, 800)
    week_boxes = tab.bounding_boxes(css(".weeks .in-week"))
    expect tab.bounding_boxes(css(".hers .in-week")).map(box => box.x)
      == week_boxes[4..].map(box => box.x)
    for short in tab.bounding_boxes(css(".short")) {
      expect not tab.bounding_boxes(css(".no-orders")).any(box => box.overlaps(short))
    }
  }
}

test "an arrow runs from the week of its order to the week that it arrives" {
  tab = open_tab("/")
  plan(tab, rows.late_wheels)
  middles = tab.bounding_boxes(css(".weeks .in-week")).map(box => box.x + box.width / 2.0)
  for (target, from, to) in [
    ("Why order 60 wheels in week 5?", 5, 7),
    (role(:img, "You ordered 15 wheels in week 6"), 6, 8),
  ] {
    box = tab.bounding_box(target)
    expect (box.x - middles[from - 1]).abs() < 1.0
    expect (box.x + box.width - middles[to - 1]).abs() < 1.0
  }
}

test "her order in week 8 is shown whole, on an arrow that starts in that week" {
  set_time_limit(120s)
  last = each("120", "8888")
  tab = open_tab("/")
  plan(tab, [rows.bicycle, rows.wheel, Rows { ..rows.bolt, order: "0 0 0 0 0 120 0 {last}" }])
  expect tab.texts(css(".hers .arrow")) == ["120", last]

  // 641 and 993 are the narrowest widths of the two wider layouts.
  for width in [1280, 993, 641, 360, 320] {
    tab.resize(width, 800)
    arrows = tab.bounding_boxes(css(".hers .arrow"))
    for at, figure in tab.bounding_boxes(css(".hers .arrow .digits")) {
      // The last few pixels are the arrow's tip.
      expect arrows[at].x <= figure.x
        and figure.x + figure.width <= arrows[at].x + arrows[at].width - 3.0
    }

    week = tab.bounding_boxes(css(".weeks .in-week"))[7]
    expect (arrows[1].x - week.x - week.width / 2.0).abs() < 1.0
    expect not tab.overflows_horizontally(css(".timeline"))
  }
}

test "the next product has her mastered rows filled in, as the results promise" {
  tab = open_tab("/")
  plan(tab, rows.late_wheels)
  expect tab.is_visible(
    "The next product is built to stress the Orders row, with Shortage, New arrivals and Closing stock filled in."
  )
  tab.click("Next product")
  expect tab.is_visible("What goes into a robot") and tab.has_text(css(".facts"), "Fill in Orders.")
  expect tab.is_focused("Orders, week 1")
  expect tab.count(css("input")) == 8 and tab.count(css("tr[data-step=order] input")) == 8
  expect not tab.has_text(css(".worksheet"), "…")
}

test "an order that covers two weeks is traced back through both, with each safety stock and rule" {
  tab = steps.open_level_2(done: 3)
  expect tab.texts(css(".reasons li")) == [
    "Why order 90 bolts in week 4? In week 5, making 35 wheels takes 105, with 75 in hand and a safety stock of 20. That's 50 short, and two weeks' cover adds 40 more for week 6, when making 20 bicycles takes 40. They come after 1 week.",
    "Why order 35 wheels in week 5? In week 7, making 20 bicycles takes 40, with 15 in hand and a safety stock of 10. That's 35 short, and they come at least 25 at a time, after 2 weeks.",
    "Why order 20 bicycles in week 6? In week 7, customers want 15, with 5 in hand and a safety stock of 5. That's 15 short, and they come in batches of 10, after 1 week.",
    "Why order 20 bicycles in week 7? In week 8, customers want 25, with 10 in hand and a safety stock of 5. That's 20 short, and they come in batches of 10, after 1 week.",
  ]
  expect tab.texts(css(".arrow.lit")) == ["20", "20", "35", "90"]
  expect steps.weeks_with(tab, "lit") == [7, 8] and steps.demand(tab) == "0 0 20 0 15 0 15 25"
}
