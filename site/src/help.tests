import test_tabs { css, open_tab, role }
import ./steps

with test_tabs

test "the help opens and closes without touching her sheet" {
  tab = open_tab("/")
  tab.type("Shortage, week 5", "5")
  tab.click("How it works")
  expect tab.count(role(:dialog)) == 1
  tab.click("Back to the sheet")
  expect tab.count(role(:dialog)) == 0 and tab.value("Shortage, week 5") == "5"
}

test "starting over forgets everything, once she has agreed to it" {
  tab = open_tab("/")
  steps.fill_bicycle(tab)
  steps.hand_in(tab)
  tab.click("How it works")
  tab.click("Start over")
  tab.click("Cancel")
  expect tab.count(css(".earned")) == 4

  tab.click("Start over")
  tab.click("Forget it all")
  expect tab.count(role(:dialog)) == 0 and tab.count(css(".earned")) == 0
  expect tab.texts(css(".facts h2")) == ["Bicycle"] and tab.value("Shortage, week 5") == ""
}
