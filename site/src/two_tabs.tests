// Two tabs that are open on the same plans.
import test_tabs { css, open_tab }
import ./helpers { select, windows }

with test_tabs

const title_link = "Building permit comes at most 30 days after Title report is ready"

test "renaming a step keeps the ready date that another tab recorded meanwhile" {
  (tab, other) = (open_tab("/"), open_tab("/"))
  select(tab, "Boundary survey")
  tab.click("Edit step")
  tab.type("Name", "Site survey")
  select(other, "Boundary survey")
  other.type("Ready on", "2027-02-20")
  other.click("Record")
  tab.click("Save")
  expect other.texts(css(".timeline .name"))[0] == "Site survey"
  expect windows(other)[2] == "Mar 11 – Apr 21"
}

test "a date that's been typed stays when another tab moves the start of its window" {
  (tab, other) = (open_tab("/"), open_tab("/"))
  select(tab, "Title report")
  tab.type("Date to pin", "2027-06-01")
  other.click(title_link)
  other.type("Maximum age", "10")
  other.click("Save")
  expect tab.texts(css(".offer strong")) == ["May 2 – Jul 14"]
  tab.click("Pin")
  expect windows(tab)[5] == "Jun 1"
}
