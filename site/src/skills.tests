import test_tabs { BrowserTab, css, open_tab, role }
import ./rows { Rows }
import ./steps { cell, fill, findings, hand_in, marked, plan, row, runs, said_of, statuses, tally }

with test_tabs

test "the panel counts clean rows, and names the slip that broke a run" {
  tab = open_tab("/")
  expect statuses(tab).all(status => status == "3 to go")
  fill(tab, rows.bicycle)
  tab.type("New arrivals, week 8", "25")
  tab.click("Check this sheet")
  expect statuses(tab)[..3] == ["3 to go", "2 to go", "Batch size ignored"]
}

test "she earns nothing by a product in which she never takes off the use" {
  tab = open_tab("/")
  plan(tab, [
    Rows { closing: "20 20 20 30 30 30 30 30" },
    Rows { closing: "15 15 15 30 30 30 30 30" },
    Rows { closing: "110 110 110 170 170 170 170 170" },
  ])
  expect tab.texts(css("#headline")) == ["4 mistakes, and 40 figures carried correctly"]
  expect runs(tab) == [0, 0, 0, 0, 0] and statuses(tab)[3] == "Use not taken off"
  expect tab.is_visible("The next product is built to stress the Closing stock row.")
  tab.click("Next product")
  expect tab.texts(css(".stress"))
    == ["Built to stress Closing stock, and catch this slip: Use not taken off."]
}

test "too few batches stays open through parts where one batch is enough, and through a reload" {
  tab = open_tab("/")
  plan(tab, rows.single_batches)
  expect tab.texts(css("#headline"))[0].starts_with("1 mistake,")
  expect (runs(tab)[2], statuses(tab)[2]) == (1, "Too few batches")
  tab.reload()
  expect (runs(tab)[2], statuses(tab)[2]) == (1, "Too few batches")
}

test "a forgotten delivery stays open through a part where it would make no difference" {
  tab = open_tab("/")
  plan(tab, [
    rows.bicycle,
    Rows {
      use: "0 0 0 20 0 20 60 0",
      shortage: "0 0 0 5 0 0 55 0",
      arrival: "0 0 0 15 0 0 60 0",
      closing: "15 15 15 25 25 5 5 5",
      order: "0 15 0 0 60 0 0 0",
    },
    Rows {
      use: "0 45 0 20 180 20 60 0",
      shortage: "0 0 0 0 75 0 35 0",
      arrival: "0 0 0 0 120 0 60 0",
      closing: "110 65 65 105 45 25 25 25",
      order: "0 0 0 120 0 60 0 0",
    },
  ])
  expect tab.texts(css("#headline"))[0].starts_with("1 mistake,")
  expect (runs(tab)[1], statuses(tab)[1]) == (1, "Forgotten delivery")
}

test "ordering one week ahead stays open through a part whose delay is one week" {
  tab = open_tab("/")
  plan(tab, [rows.bicycle])
  fill(tab, Rows { ..rows.wheel, order: "0 0 0 0 15 60 0 0" })
  tab.click("Check this sheet")
  expect tally(tab) == ["37 right", "3 mistakes"]
  expect findings(tab) == ["Order shifted by the wrong delay Orders, weeks 4, 5 and 6"]
  expect said_of(tab, :order, 4)
    == "You moved the orders earlier, but not by this part's delay of 2 weeks."

  tab.click("Next: Bolt")
  fill(tab, Rows {
    use: "0 0 0 20 45 200 60 0",
    shortage: "0 0 0 0 0 95 35 0",
    arrival: "0 0 0 0 0 120 60 0",
    closing: "110 110 110 150 105 25 25 25",
    order: "0 0 0 0 120 60 0 0",
  })

  tab.click("Check this sheet")
  expect tally(tab) == ["29 right", "11 carried"]
  expect (runs(tab)[4], statuses(tab)[4]) == (1, "Order shifted by the wrong delay")
}

test "a slip closes on a part where it would have shown, and its row is still the weakest" {
  tab = open_tab("/")
  plan(tab, rows.late_wheels)
  expect (runs(tab)[4], statuses(tab)[4]) == (1, "2 to go")
  tab.click("Next product")
  expect tab.texts(css(".stress"))
    == ["Built to stress Orders, and catch this slip: Order not shifted."]
}

test "the system's sheets have no mistake on them, though she ordered the bicycles late" {
  tab = open_tab("/")
  plan(tab, [Rows { ..rows.bicycle, order: "0 0 0 0 10 0 10 30" }])
  for typed in [rows.wheel, rows.bolt] {
    fill(tab, typed)
    tab.click("Check this sheet")
    expect tally(tab) == ["35 right", "5 back on track"]
    expect marked(tab, "back on track") == [4, 5, 6, 7, 8].map(week => "Use, week {week}")
    tab.click(css("#next"))
  }

  expect tab.texts(css("#headline")) == ["5 mistakes"] and runs(tab) == [0, 3, 3, 3, 2]
}

// Shifts the wheels' orders the wrong way, and goes on to the bolts. Her own orders use 45 of those
// in week 8, where the system has 0.
fn shift_wheels_later(tab: BrowserTab) {
  plan(tab, [rows.bicycle])
  fill(tab, rows.wheel_shifted_later)
  tab.click("Check this sheet")
  expect tally(tab) == ["37 right", "3 mistakes"] and runs(tab)[0] == 1
  tab.click("Next: Bolt")
}

test "a row that's the system's leaves her run as it was, whether its 0 is typed or blank" {
  tab = open_tab("/")
  shift_wheels_later(tab)
  fill(tab, rows.bolt)
  tab.type("Use, week 8", each("0", ""))
  tab.click("Check this sheet")
  expect tally(tab) == ["37 right", "3 back on track"]
  expect marked(tab, "back on track") == ["Use, week 4", "Use, week 5", "Use, week 8"]
  expect (runs(tab)[0], statuses(tab)[0]) == (1, "2 to go")
}

test "the system's 0 is a mistake if it doesn't follow, and her row differs in another week" {
  tab = open_tab("/")
  shift_wheels_later(tab)
  fill(tab, Rows {
    ..rows.bolt,
    use: "0 0 0 65 170 20 60 0",
    shortage: "0 0 0 0 65 0 25 0",
    closing: "110 110 110 105 55 35 35 35",
  })

  tab.click("Check this sheet")
  expect tally(tab) == ["31 right", "6 carried", "1 back on track", "2 mistakes"]
  expect marked(tab, "mistake") == ["Use, week 5", "Use, week 8"] and runs(tab)[0] == 0
}

test "the system's arrivals aren't a second mistake after a stray shortage on the same sheet" {
  tab = open_tab("/")
  fill(tab, rows.bicycle)
  tab.type("Shortage, week 6", "5")
  tab.click("Check this sheet")
  expect tally(tab) == ["30 right", "1 back on track", "1 mistake"]
  expect marked(tab, "mistake") == ["Shortage, week 6"]
  expect marked(tab, "back on track") == ["New arrivals, week 6"]
  expect runs(tab) == [0, 0, 0, 1, 1]
}

test "after a faultless product only the use is left, starting below the finished product" {
  tab = open_tab("/")
  plan(tab, rows.level_1)
  expect statuses(tab)
    == ["1 to go, on a shared part", "Mastered", "Mastered", "Mastered", "Mastered"]
  expect tab.count(css(".earned")) == 14
  tab.click("Next product")
  expect tab.texts(css(".stress"))
    == ["Built to stress Use, and catch this slip: Shared part counted once."]
  expect tab.texts(css(".facts h2")) == ["Arm"]
  expect tab.count(css("input")) == 8 and tab.count(css("tr[data-step=use] input")) == 8
  stock = tab.texts(css(".facts dd"))[0].to_int() else panic("the stock is a number")
  expect tab.texts(cell(:closing, 1)) == ["{stock}"]
  tab.type("Use, week 1", "5")
  expect tab.texts(cell(:closing, 1)) == ["{stock - 5}"]
}

test "a drill says which row is hers, and where the others come from" {
  tab = open_tab("/")
  tab.click("Drill Orders alone")
  expect tab.is_visible("Fill in Orders. The other rows keep up with your figures.")
  expect tab.texts(css("tr[data-step] th small")) == [
    "customer demand", "filled in for you", "filled in for you", "filled in for you",
    "planned release",
  ]
  expect said_of(tab, :use, 1)
    == "This is what customers want. Every order in the plan starts here."
}

test "filled rows wait for her figures, and then follow them even when they're wrong" {
  tab = open_tab("/")
  tab.click("Drill Shortage alone")
  expect row(tab, :arrival) == "… … … … … … … …"
  batch = tab.texts(css(".facts dd"))[2]
  tab.type("Shortage, week 3", "1")
  expect row(tab, :arrival) == "0 0 {batch} … … … … …"
  expect tab.name_of(cell(:closing, 4)) == "Closing stock, week 4: waiting for your figures"
}

test "a drill asks before it throws away a product that she has begun" {
  tab = open_tab("/")
  tab.type("Shortage, week 5", "5")
  tab.click("Drill Orders alone")
  tab.click("Keep working")
  expect tab.value("Shortage, week 5") == "5"
  tab.click("Drill Orders alone")
  tab.click("Start the drill")
  expect tab.count(css("input")) == 8 and tab.value("Orders, week 1") == ""
}

test "a drill asks between two sheets as well, but not once the product is finished" {
  tab = open_tab("/")
  plan(tab, [rows.bicycle])
  tab.click("Drill Orders alone")
  tab.click("Keep working")

  plan(tab, [rows.wheel, rows.bolt])
  tab.click("Drill Orders alone")
  expect tab.is_visible("What goes into a robot")
}

test "the kinds of product come round in turn, and with new figures each time" {
  tab = open_tab("/")
  var kinds = List<Text>(), sales = List<Text>()
  for _ in 0..8 {
    tab.click("Drill Orders alone")
    kinds.extend(tab.texts(css(".facts h2")))
    sales.push(row(tab, :use))
  }

  expect kinds.join(" ") == "Robot Drone Telescope Sailboat Radio Rocket Bicycle Robot"
  expect sales[0] != sales[7]
}

fn untried(tab: BrowserTab) -> List<Text> { tab.texts(css(".skills .untried")) }

test "at level 2 the panel says what she has yet to meet, until a part that has it counts" {
  tab = steps.open_level_2()
  expect untried(tab) == [
    "Yet to meet a week that dips into safety stock",
    "Yet to meet a shortage under a minimum, a shortage over a minimum and an order that covers two weeks",
    "Yet to meet a part with safety stock",
  ]
  var counts = List<Int>()
  for typed in rows.level_2 {
    fill(tab, typed)
    hand_in(tab)
    counts.push(untried(tab).size)
  }

  expect counts == [1, 1, 0]
}

test "help on the one part with a minimum leaves its row at 2 of 3, with no slip called hers" {
  tab = steps.open_level_2(done: 1)
  fill(tab, rows.level_2[1])
  tab.press_in("New arrivals, week 6", "ctrl+/")
  hand_in(tab)
  plan(tab, [rows.level_2[2]])
  expect runs(tab) == [3, 3, 2, 3, 3]
  expect statuses(tab) == [
    "Mastered",
    "Mastered",
    "1 to go",
    "Yet to meet a shortage under a minimum and a shortage over a minimum",
    "Mastered",
    "Mastered",
  ]

  tab.click(each("Next product", "Drill New arrivals alone"))
  expect tab.texts(css(".facts dd"))[3].starts_with("At least")
}

test "a slip that she has made is named, and isn't among those that she has yet to meet" {
  tab = steps.open_level_2(done: 1)
  plan(tab, [
    Rows {
      shortage: "0 0 0 0 0 20 35 0",
      arrival: "0 0 0 0 0 25 50 0",
      closing: "35 15 15 30 30 15 25 25",
    },
  ])
  expect statuses(tab)[2..4] == [
    "Minimum taken for a batch",
    "Yet to meet a shortage under a minimum and an order that covers two weeks",
  ]
}
