import test_tabs { BrowserTab, css, open_tab, role, wait }
import ./rows
import ./samples
import ./steps { demand, plan, want, weeks_with }

with test_tabs

const own_demand = "0 0 20 0 15 0 15 25"

fn open_first_results() -> BrowserTab {
  tab = open_tab("/")
  plan(tab, rows.level_1)
  tab
}

fn arrows(tab: BrowserTab) -> Text { tab.texts(css(".system .arrow")).join(" ") }

fn picked(tab: BrowserTab) -> Text { tab.name_of(css(".arrow[aria-pressed=true]")) }

fn changes(tab: BrowserTab) -> List<Text> { tab.texts(css(".changes li")) }

fn reasons_shown(tab: BrowserTab) -> List<Text> { tab.texts(css(".reasons li")) }

test "a change that moves no order is marked and explained, until she types the old figure" {
  tab = open_first_results()
  at_first = tab.screen()
  want(tab, 8, "30")
  expect arrows(tab) == "10 10 30 15 60 120 60" and tab.is_visible("Put it back")
  expect tab.texts(css(".changes")) == ["No order changes."]
  expect weeks_with(tab, "changed") == [8] and tab.texts(css(".was")) == ["was 25"]
  expect tab.attribute("Customers, week 8", "aria-description") == "Changed from 25"
  expect reasons_shown(tab)[2]
    == "Why order 30 bicycles in week 7? In week 8, customers want 30, with 0 in hand. That's 30 short, and they come in batches of 10, after 1 week."

  want(tab, 8, "25")
  expect tab.screen() == at_first and not tab.is_visible("Put it back")
  expect weeks_with(tab, "changed") == [] and tab.count(css(".changes")) == 0
}

test "the picked order stays picked with its new reasons, and a new one can be picked" {
  tab = open_first_results()
  want(tab, 8, "31")
  expect changes(tab) == [
    "Bicycle, week 7: 30 becomes 40",
    "Wheel, week 5: 60 becomes 75",
    "Bolt, week 5: 0 becomes 60",
  ]
  expect picked(tab) == "Why order 120 bolts in week 4?"
  expect reasons_shown(tab)[0]
    == "Why order 120 bolts in week 4? In week 5, making 75 wheels takes 225, with 105 in hand. That's 120 short, and they come in batches of 60, after 1 week."

  tab.click("Why order 60 bolts in week 5?")
  expect reasons_shown(tab)[0]
    == "Why order 60 bolts in week 5? In week 6, making 10 bicycles takes 20, with 0 in hand. That's 20 short, and they come in batches of 60, after 1 week."
  tab.click("Put it back")
  expect picked(tab) == "Why order 120 bolts in week 4?"
}

test "a figure takes effect when she leaves it, and not while she types" {
  tab = open_first_results()
  tab.type("Customers, week 8", "31")
  expect arrows(tab) == "10 10 30 15 60 120 60"
  tab.focus("Customers, week 7")
  expect arrows(tab) == "10 10 40 15 75 120 60 60"
}

test "a figure that isn't from 0 to 99 is refused each time, and the last plan stays" {
  tab = open_first_results()
  want(tab, 8, "31")
  want(tab, 5, "5")
  listed = changes(tab)
  expect listed == [
    "Bicycle, week 4: 10 becomes 0",
    "Bicycle, week 7: 30 becomes 40",
    "Wheel, week 4: 15 becomes 0",
    "Wheel, week 5: 60 becomes 75",
    "Bolt, week 4: 120 becomes 60",
    "Bolt, week 5: 0 becomes 60",
  ]

  for text in ["100", "100", "-1", "2.5", "ten"] {
    want(tab, 8, text)
    expect tab.texts(role(:alert))
      == ["“{text}” isn't a whole number from 0 to 99, so week 8 stays at 31."]
    expect demand(tab) == "0 0 20 0 5 0 15 31" and arrows(tab) == "10 40 75 60 60 60"
    expect weeks_with(tab, "changed") == [5, 8] and changes(tab) == listed
  }

  want(tab, 8, "31")
  expect tab.count(role(:alert)) == 0
  want(tab, 8, "ten")
  tab.click("Put it back")
  expect tab.count(role(:alert)) == 0 and demand(tab) == own_demand
}

test "a figure that needs an order before week 1 is refused, with the part that needs it" {
  tab = open_first_results()
  want(tab, 2, "21")
  expect tab.texts(role(:alert))
    == ["With 21 there, wheels would have to be ordered before week 1, so week 2 stays at 0."]
  expect demand(tab) == own_demand and arrows(tab) == "10 10 30 15 60 120 60"
  expect not tab.is_visible("Put it back")
}

test "a figure that's refused for the bolts gives way to the most that they allow" {
  tab = open_first_results()
  want(tab, 4, "31")
  expect tab.texts(role(:alert))
    == ["With 31 there, bolts would have to be ordered before week 1, so week 4 stays at 0."]
  want(tab, 4, "30")
  expect tab.count(role(:alert)) == 0
  expect changes(tab) == [
    "Bicycle, week 3: 0 becomes 20",
    "Bicycle, week 4: 10 becomes 20",
    "Wheel, week 1: 0 becomes 30",
    "Wheel, week 2: 0 becomes 30",
    "Bolt, week 1: 0 becomes 120",
    "Bolt, week 3: 0 becomes 60",
    "Bolt, week 4: 120 becomes 180",
  ]
}

test "a week that had no customers can be given some" {
  tab = open_first_results()
  want(tab, 6, "6")
  expect changes(tab) == [
    "Bicycle, week 5: 0 becomes 10",
    "Wheel, week 3: 0 becomes 15",
    "Bolt, week 4: 120 becomes 180",
  ]
}

test "with no orders there are no arrows and no reasons, and all seven are listed" {
  tab = open_first_results()
  for week in [5, 7, 8] { want(tab, week, "") }

  expect demand(tab) == "0 0 20 0 0 0 0 0" and weeks_with(tab, "changed") == [5, 7, 8]
  expect tab.count(css(".arrow")) == 0 and tab.count(css(".reasons")) == 0
  expect changes(tab) == [
    "Bicycle, week 4: 10 becomes 0",
    "Bicycle, week 6: 10 becomes 0",
    "Bicycle, week 7: 30 becomes 0",
    "Wheel, week 4: 15 becomes 0",
    "Wheel, week 5: 60 becomes 0",
    "Bolt, week 4: 120 becomes 0",
    "Bolt, week 6: 60 becomes 0",
  ]

  tab.click("Put it back")
  expect reasons_shown(tab).size == 3 and tab.is_focused(css(".invitation"))
}

test "another demand hides her lanes, and changes nothing of hers" {
  tab = open_tab("/")
  plan(tab, rows.late_wheels)
  (at_first, saved) = (tab.screen(), tab.stored(:local, "training"))
  (plan, rows) = (tab.texts(css("tbody td")), tab.texts(css(".skills li")))
  want(tab, 8, "99")
  expect arrows(tab) == "10 10 100 15 195 480 60 180"
  for order in [
    "10 bicycles in week 4",
    "10 bicycles in week 6",
    "100 bicycles in week 7",
    "15 wheels in week 4",
    "195 wheels in week 5",
    "480 bolts in week 4",
    "60 bolts in week 5",
    "180 bolts in week 6",
  ] {
    expect tab.is_visible("Why order {order}?")
  }

  expect tab.count(css(".hers")) == 0 and tab.count(css(".short")) == 0
  expect tab.texts(css("tbody td")) == plan and plan.has("10 wheels short in week 6")
  expect tab.texts(css(".skills li")) == rows and tab.stored(:local, "training") == saved
  expect tab.stored_keys(:local) == ["training"] and tab.stored_keys(:session) == []

  tab.click(role(:tab, "Bicycle"))
  expect steps.row(tab, :use) == own_demand and steps.tally(tab) == ["32 right"]
  tab.click(role(:tab, "Results"))
  expect demand(tab) == "0 0 20 0 15 0 15 99"

  if each(false, true) { tab.reload() } else { tab.click("Put it back") }
  expect tab.screen() == at_first and demand(tab) == own_demand and tab.count(css(".hers")) == 2
}

// Checks every sheet that's left as it stands, and returns what the first says the customers want.
fn skip_to_results(tab: BrowserTab) -> Text {
  wanted = steps.row(tab, :use)
  while tab.is_visible("Check this sheet") {
    tab.click("Check this sheet")
    tab.click("Check it")
    tab.click(css("#next"))
  }

  wanted
}

test "at level 2, each part keeps its safety stock and its rule" {
  tab = steps.open_level_2(done: 3)
  want(tab, 7, "5")
  expect changes(tab) == [
    "Bicycle, week 6: 20 becomes 10",
    "Wheel, week 4: 25 becomes 0",
    "Wheel, week 5: 35 becomes 40",
    "Bolt, week 4: 90 becomes 0",
    "Bolt, week 5: 0 becomes 50",
    "Bolt, week 6: 40 becomes 0",
  ]
  expect reasons_shown(tab)[0]
    == "Why order 50 bolts in week 5? In week 6, making 10 bicycles takes 20, with 30 in hand and a safety stock of 20. That's 10 short, and two weeks' cover adds 40 more for week 7, when making 20 bicycles takes 40. They come after 1 week."

  tab.click("Next product")
  wanted = skip_to_results(tab)
  expect demand(tab) == wanted and tab.count(css(".changes")) == 0
}

test "the next product or drill starts from its own demand, whichever tab starts it" {
  set_time_limit(120s)
  tab = steps.open_saved(samples.level_1_mastered)
  want(tab, 8, "99")
  expect tab.is_visible("Put it back")
  starter = if each(false, true) { open_tab("/") } else { tab }
  starter.click(each("Next product", "Drill Orders alone", "Go on to level 2"))
  wanted = skip_to_results(tab)
  expect demand(tab) == wanted and not tab.is_visible("Put it back")
}

test "a product starts from its own demand, though another tab has given it the last one's number" {
  tab = open_first_results()
  want(tab, 8, "99")
  saved = steps.saved_work(tab)
  tab.store(:local, "training", saved.replace("[0,0,20,0,15,0,15,25]", "[0,0,20,0,15,0,15,20]"))
  expect demand(tab) == "0 0 20 0 15 0 15 20" and not tab.is_visible("Put it back")
}

test "the results survive whatever is pressed while another demand is tried" {
  set_time_limit(120s)
  tab = steps.open_saved(samples.large_drone())
  want(tab, 8, "99")
  tab.run_random_steps(60)
}

test "a figure that she leaves for a button doesn't move that button from under her" {
  set_time_limit(120s)
  tab = open_first_results()
  tab.resize(each(1280, 360), 800)
  tab.type("Customers, week 8", "31")
  tab.click("Why order 60 bolts in week 6?")
  expect picked(tab) == "Why order 60 bolts in week 6?" and changes(tab).size == 3
  tab.type("Customers, week 5", "ten")
  tab.click("Put it back")
  expect demand(tab) == own_demand
}

// Presses a target for a tenth of a second, as a person does.
fn press_slowly(tab: BrowserTab, target: Str, is_touch: Bool) {
  if is_touch {
    tab.finger_down(target, 8.0, 12.0)
    wait(100ms)
    tab.finger_up()
  } else {
    tab.point_at(target, 8.0, 12.0)
    tab.pointer_down()
    wait(100ms)
    tab.pointer_up()
  }
}

test "one press enters her figure and picks an order, though her own lanes go" {
  set_time_limit(120s)
  (width, is_touch) = each((1280, false), (360, true))
  tab = open_tab("/")
  tab.resize(width, 800)
  plan(tab, rows.late_wheels)
  tab.type("Customers, week 8", "31")
  press_slowly(tab, "Why order 60 bolts in week 6?", is_touch)
  expect changes(tab) == [
    "Bicycle, week 7: 30 becomes 40",
    "Wheel, week 5: 60 becomes 75",
    "Bolt, week 5: 0 becomes 60",
  ]
  expect reasons_shown(tab)[0].starts_with(
    "Why order 60 bolts in week 6? In week 7, making 40 bicycles takes 80, with 40 in hand."
  )
}

test "one press picks an order if her figure is refused, and picks nothing if that order goes" {
  set_time_limit(120s)
  (width, is_touch) = each((1280, false), (360, true))
  tab = open_first_results()
  tab.resize(width, 800)
  tab.type("Customers, week 8", "100")
  press_slowly(tab, "Why order 60 bolts in week 6?", is_touch)
  expect tab.count(role(:alert)) == 1 and demand(tab) == own_demand
  expect reasons_shown(tab)[0].starts_with(
    "Why order 60 bolts in week 6? In week 7, making 30 bicycles takes 60, with 25 in hand."
  )

  tab.reload()
  tab.type("Customers, week 5", "5")
  press_slowly(tab, "Why order 15 wheels in week 4?", is_touch)
  expect changes(tab).has("Wheel, week 4: 15 becomes 0")
  expect reasons_shown(tab)[0].starts_with("Why order 60 bolts in week 4?")
}

// Finds the system's order for a part in a week, whatever its quantity is.
fn arrow_for(parts: Str, week: Int) -> Text { css("button[aria-label$='{parts} in week {week}?']") }

test "pressing any arrow to leave any figure does just what Enter and then a click would" {
  set_time_limit(120s)
  (width, is_touch, is_level_2) = each((1280, false, false), (360, true, true))

  // One figure adds orders, one takes some away, and one is refused.
  (week, text) = each((6, "40"), (7, "0"), (2, "99"))
  tab = if is_level_2 { steps.open_level_2() } else { open_tab("/") }
  _ = skip_to_results(tab)
  tab.resize(width, 800)
  var pressed = 0
  for parts in ["bicycles", "wheels", "bolts"] {
    for arrow in List
        .filled_by(8, at => arrow_for(parts, at + 1))
        .filter(it => tab.is_visible(it)) {
      var screens = List<Text>()
      for is_one_press in [true, false] {
        tab.click(arrow_for("bicycles", 7))
        tab.type("Customers, week {week}", text)
        if is_one_press {
          press_slowly(tab, arrow, is_touch)
        } else {
          tab.press("enter")
          if tab.is_visible(arrow) { tab.click(arrow) }
        }

        screens.push(tab.screen())
        tab.reload()
      }

      expect screens[0] == screens[1]
      pressed += 1
    }
  }

  expect pressed == 7
}

test "a press isn't lost on a tab, or on any other button that her figure would move" {
  set_time_limit(120s)
  is_touch = each(false, true)
  tab = open_tab("/")
  _ = skip_to_results(tab)

  // "Your rows" is under the timeline here, and the window can't scroll to keep it in place.
  tab.resize(900, 2400)
  tab.type("Customers, week 8", "31")
  press_slowly(tab, role(:tab, "Wheel"), is_touch)
  tab.click(role(:tab, "Results"))
  expect demand(tab) == "0 0 20 0 15 0 15 31"
  tab.type("Customers, week 7", "30")
  press_slowly(tab, "Put it back", is_touch)
  expect demand(tab) == own_demand
  tab.type("Customers, week 8", "31")
  press_slowly(tab, "Drill Orders alone", is_touch)
  expect tab.is_visible("Check this sheet") and tab.is_focused("Orders, week 1")
}
