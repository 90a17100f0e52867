import test_tabs { css, open_tab, role }
import ./rows
import ./samples
import ./steps { plan }

with test_tabs

test "the help opens and closes without touching her sheet" {
  tab = open_tab("/")
  tab.type("Shortage, week 5", "5")
  tab.click("How it works")
  expect tab.count(role(:dialog)) == 1
  tab.click("Back to the sheet")
  expect tab.count(role(:dialog)) == 0 and tab.value("Shortage, week 5") == "5"
}

test "starting over forgets everything, once she has agreed to it" {
  tab = open_tab("/")
  plan(tab, [rows.bicycle])
  tab.click("How it works")
  tab.click("Start over")
  tab.click("Cancel")
  expect tab.count(css(".earned")) == 4

  tab.click("Start over")
  tab.click("Forget it all")
  expect tab.count(role(:dialog)) == 0 and tab.count(css(".earned")) == 0
  expect tab.texts(css(".facts h2")) == ["Bicycle"] and tab.value("Shortage, week 5") == ""
}

test "the help explains safety stock and the ordering rules at level 2, and not before" {
  tab = steps.open_saved(samples.level_1_mastered)
  tab.click("How it works")
  expect not tab.has_text(css(".help"), "afety stock")
  for button in ["Back to the sheet", "Go on to level 2", "How it works"] { tab.click(button) }

  expect tab.texts(css(".help dt"))[5..9]
    == ["Safety stock", "Batches of N", "At least N", "Two weeks' cover"]
  expect tab.has_text(css(".help"), "use, plus the safety stock, exceed")
  tab.click("Start over")
  expect tab.screen().contains("You go back to level 1.")
}
