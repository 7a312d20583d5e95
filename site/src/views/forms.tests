// A form can stay open for hours, while the same record is changed in another tab.
import test_tabs { css, open_tab }
import ./fixture { open_office }

with test_tabs

test "a form that was left open doesn't bring back a permission that has been withdrawn since" {
  (first, second) = (open_office("/"), open_tab("/"))
  for tab in [first, second] { tab.click("Lee Late") }
  first.click("Record permission")
  second.click("Withdraw")
  first.click("Save permission")
  second.visit("/follow-ups?to=1")
  expect second.texts(css(".held-back button")) == ["Lee Late", "Wes Withdrawn"]
}
