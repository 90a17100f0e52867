import test_tabs { BrowserTab, css, open_tab, role, wait }
import ./rows
import ./samples { saved_after }
import ./steps { fill, plan, tally }

with test_tabs

test "a reload keeps her checked sheets, her half-filled one and her progress" {
  tab = open_tab("/")
  plan(tab, [rows.bicycle])
  tab.type("Use, week 4", "20")
  tab.reload()
  expect tab.value("Use, week 4") == "20" and tab.count(css(".earned")) == 4
  tab.click(role(:tab, "Bicycle"))
  expect tally(tab) == ["32 right"]
}

test "a reload doesn't make the page forget that she was shown the working" {
  tab = open_tab("/")
  tab.click("Show the working")
  tab.reload()
  fill(tab, rows.bicycle)
  tab.click("Check this sheet")
  expect tab.is_visible(role(:img, "Shortage: 0 of 3"))
    and tab.is_visible(role(:img, "Orders: 1 of 3"))
}

test "a question that's left open in one tab can't hand in the sheet that another has moved on to" {
  slow = open_tab("/")
  slow.click("Check this sheet")
  quick = open_tab("/")
  plan(quick, [rows.bicycle])
  slow.click("Check it")
  expect tally(slow) == ["32 right"]
  expect quick.is_visible("Check this sheet") and quick.texts(css(".facts h2")) == ["Wheel"]
}

test "a yes to checking an empty sheet can't hand in one that she has since begun in another tab" {
  slow = open_tab("/")
  slow.click("Check this sheet")
  quick = open_tab("/")
  quick.type("Shortage, week 5", "5")
  slow.click("Check it")
  expect tally(quick) == [] and quick.value("Shortage, week 5") == "5"
}

type Elsewhere = types | asks_for_help | checks | drills

fn act(tab: BrowserTab, move: Elsewhere) {
  if move == :drills {
    tab.click("Drill Orders alone")
    if tab.is_visible("Start the drill") { tab.click("Start the drill") }
    return
  }

  if tab.count(css("input")) == 0 { return }
  tab.type("Orders, week 8", "5")
  if move == :asks_for_help and tab.is_visible("Show the working") { tab.click("Show the working") }
  if move == :checks { steps.hand_in(tab) }
}

test "whatever she has done in another tab, a yes to an older question leaves it as it is" {
  set_time_limit(120s)
  (has_moved_down, meanwhile) = (each(false, true), [each(Elsewhere.all), each(Elsewhere.all)])
  slow = open_tab("/")
  if has_moved_down { act(slow, :checks) }
  slow.click("Check this sheet")
  quick = open_tab("/")
  for move in meanwhile { act(quick, move) }

  before = quick.stored(:local, "training")
  slow.click("Check it")
  expect quick.stored(:local, "training") == before
}

test "a new product in one tab replaces the old in another" {
  first = open_tab("/")
  plan(first, rows.late_wheels)
  second = open_tab("/")
  second.click("Next product")
  expect first.texts(css(".facts h2")) == ["Robot"]
}

test "a saved product that would need an order before the first week isn't loaded" {
  tab = open_tab("/")
  tab.type("Shortage, week 5", "5")
  saved = steps.saved_work(tab)
  tab.store(:local, "training", saved.replace(`"stock":20`, `"stock":25`))
  expect tab.texts(css(".facts dd"))[0] == "25"

  // With no bicycles in stock, wheels would be needed in week 2, and they take two weeks.
  steps.load(tab, saved.replace(`"stock":20`, `"stock":0`))
  expect tab.texts(css(".facts dd"))[0] == "20" and tab.value("Shortage, week 5") == ""
}

test "work from before slips stayed open keeps its runs, and an unmastered row's last slip is open" {
  skills = [
    `{"streak":2}`,
    `{"streak":3,"slip":"forgot_delivery"}`,
    `{"streak":2,"slip":"too_few_batches"}`,
    `{"streak":0,"slip":"use_not_taken"}`,
    `{"streak":1}`,
  ]
  part = `{"kind":"robot","stock":0,"lead":1,"batch":25,"sales":[0,0,10,0,0,0,0,0]}`
  product = `{"problem":[` + part + `],"steps":["arrival"]}`
  progress = `{"skills":[` + skills.join(",") + `]}`
  tab = steps.open_saved(`{"progress":` + progress + `,"attempt":` + product + `,"number":2}`)
  statuses: List<Text> = [
    "1 to go, on a shared part",
    "Mastered",
    "Too few batches",
    "Use not taken off",
    "2 to go",
  ]
  expect tab.texts(css(".skills li small")) == statuses and tab.count(css(".earned")) == 8
  expect not is_told(tab)

  // One batch is enough here, so this can't be the third.
  tab.type("New arrivals, week 3", "25")
  tab.click("Check this sheet")
  expect tally(tab) == ["8 right"]
  expect tab.texts(css(".skills li small")) == statuses and tab.count(css(".earned")) == 8
}

test "she can go on when the browser has no room to save" {
  tab = open_tab("/")
  tab.set_storage_full(true)
  fill(tab, rows.bicycle)
  tab.click("Check this sheet")
  expect tally(tab) == ["32 right"]
}

const notice = "Your saved work couldn't be read, so the drill has started again."
const cut_short = `{"progress":`

// Opens the page after her checked bicycle sheet has been cut short in storage.
fn open_after_loss() -> BrowserTab {
  tab = open_tab("/")
  expect not tab.is_visible(notice)
  fill(tab, rows.bicycle)
  tab.click("Check this sheet")
  steps.load(tab, cut_short)
  tab
}

test "she's told that her saved work couldn't be read, until new work has been saved" {
  tab = open_after_loss()
  expect tab.is_visible(notice) and tab.texts(css(".facts h2")) == ["Bicycle"]
  expect tab.value("Shortage, week 5") == "" and tab.count(css(".earned")) == 0
  tab.type("Shortage, week 5", "5")
  tab.reload()
  expect tab.value("Shortage, week 5") == "5" and not tab.is_visible(notice)
  expect tab.stored(:local, "training.unread") == cut_short
}

fn is_told(tab: BrowserTab) -> Bool { tab.screen().contains(notice) }

// A tab that's frozen doesn't hear of the damage, and only meets it at its next save.
type Meeting = on_opening | while_open | after_freezing

fn meet_damage(tab: BrowserTab, text: Str, meeting: Meeting) {
  tab.store(:local, "training", text, is_heard: meeting == :while_open)
  if meeting == :on_opening { tab.reload() }
}

test "she's told of unreadable work, whatever the damage and however the page comes upon it" {
  set_time_limit(120s)
  tab = open_tab("/")
  tab.type("Shortage, week 5", "5")
  saved = steps.saved_work(tab)
  damages: List<Text> = [
    "",
    "null",
    saved[..saved.size - 1],
    saved.replace("bicycle", "tricycle"),
    saved.replace(`"stock":20`, `"stock":0`),
  ]
  (damaged, meeting) = (each(damages), each(Meeting.all))
  meet_damage(tab, damaged, meeting)
  expect is_told(tab) == (meeting != :after_freezing)
  tab.type("Shortage, week 6", "6")
  expect is_told(tab) and tab.stored(:local, "training.unread") == damaged
}

test "nothing that she does replaces unreadable work without her being told" {
  set_time_limit(120s)
  tab = open_tab("/")
  meet_damage(tab, cut_short, each(Meeting.all))
  buttons = each(
    "Show the working",
    "Check this sheet, Check it",
    "Drill Orders alone",
    "How it works, Start over, Forget it all",
  )
  var was_told = is_told(tab)
  for button in buttons.split_text(", ") {
    tab.click(button)
    if is_told(tab) { was_told = true }
  }

  expect was_told and tab.stored(:local, "training.unread") == cut_short
}

test "the notice of lost work is announced, and stays while she works until she dismisses it" {
  tab = open_after_loss()
  expect tab.count(css("[aria-live]", showing: notice)) == 1 and tab.count(role(:dialog)) == 0

  // With no room to save, the unreadable text is still there at each later save.
  tab.set_storage_full(each(false, true))
  tab.type("Shortage, week 5", "5")
  wait(10m)
  expect tab.is_visible(notice) and tab.is_focused("Shortage, week 5")
  expect tab.texts(css(".toast button")) == ["OK"]
  tab.click("OK")
  tab.type("Shortage, week 7", "10")
  expect not is_told(tab) and tab.value("Shortage, week 5") == "5"
}

test "the notice of lost work fits the window, and covers nothing that she can press" {
  tab = open_after_loss()
  for width in [360, 700, 1280] {
    tab.resize(width, 700)
    box = tab.bounding_box(css(".toast"))
    expect box.x >= 0.0 and box.x + box.width <= F64(width)
    controls = tab.bounding_boxes(css(".masthead button, main button, main input"))
    expect (width, controls.filter(it => it.overlaps(box))) == (width, [])
  }
}

test "starting over takes the notice of lost work away, and a later loss brings it back" {
  tab = open_after_loss()
  for button in ["How it works", "Start over", "Forget it all"] { tab.click(button) }

  expect not is_told(tab)
  tab.store(:local, "training", cut_short)
  expect tab.is_visible(notice)
}

test "a tab that's open when saved work is damaged keeps her work, says so, and saves it again" {
  open = open_tab("/")
  open.type("Shortage, week 5", "5")
  open.store(:local, "training", cut_short)
  fresh = open_tab("/")
  expect open.is_visible("{notice} It starts from the work that was open in this tab.")
  expect fresh.is_visible(notice) and fresh.value("Shortage, week 5") == ""
  open.type("Shortage, week 7", "10")
  expect fresh.value("Shortage, week 5") == "5"
}

test "what she types after the browser runs out of room isn't lost to her last save" {
  tab = open_tab("/")
  tab.type("Shortage, week 5", "4")
  tab.set_storage_full(true)
  fill(tab, rows.bicycle)
  tab.click("Check this sheet")
  expect tally(tab) == ["32 right"] and not is_told(tab)
}

test "if the site's data is cleared during the first product, she starts it again" {
  tab = open_tab("/")
  first_visit = tab.screen()
  plan(tab, rows.level_1[..each(1, 2, 3)])
  tab.store(:local, "training", none)
  expect tab.screen() == first_visit and steps.runs(tab) == [0, 0, 0, 0, 0] and not is_told(tab)
  for name in ["Wheel", "Bolt", "Results"] { expect tab.is_disabled(role(:tab, name)) }

  fill(tab, rows.bicycle)
  tab.click("Check this sheet")
  expect tally(tab) == ["32 right"] and tab.is_visible("Next: Wheel")
}

test "wherever she's looking when checked sheets are lost, she sees just what a new tab would" {
  set_time_limit(120s)
  (start, checked) = (samples.starting_at(each(1, 2)), each(1..4))
  (looking_at, kept) = (each(0..checked + 1), each(0..checked))
  tab = steps.open_saved(saved_after(start, checked))
  if checked == 3 { tab.type("Customers, week 8", "31") }
  tab.click(role(:tab, ["Bicycle", "Wheel", "Bolt", "Results"][looking_at]))

  tab.store(:local, "training", saved_after(start, kept))
  fresh = open_tab("/")
  expect tab.count(css("#headline")) == 0 and tab.screen() == fresh.screen()

  // Nothing that she tried on the old results comes back with the new ones.
  fresh.store(:local, "training", saved_after(start, 3))
  for each_tab in [tab, fresh] { each_tab.click(role(:tab, "Results")) }

  expect tab.count(css("#headline")) == 1 and tab.screen() == fresh.screen()
}
