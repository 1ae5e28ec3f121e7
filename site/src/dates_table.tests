import test_tabs { css, open_tab }
import ./helpers { add_step, give_range, late_review, open_plan, open_title_and_soils }

with test_tabs

test "the table has each step's dates, and sorts by leeway" {
  tab = open_tab("/")
  add_step(tab, "Bond", "0")
  tab.click("Dates")
  expect tab.texts(css("tbody td"))[..6]
    == ["Boundary survey", "Feb 9, 2027", "Feb 9, 2027", "0", "Feb 9, 2027", "Apr 24, 2027"]
  tab.click("Days of leeway")
  expect tab.texts(css("tbody td:nth-child(4)")) == ["0", "44", "44", "63", "63", "74", "93", ""]
  expect tab.texts(css("tbody td:nth-child(3)"))[6..] == ["Jul 14, 2027", "No limit"]
}

test "the spreadsheet has the plan's own dates, and not those of a trial" {
  tab = open_tab("/")
  tab.type("Try a date for Building permit", "60")
  tab.click("Dates")
  tab.click("Download CSV")
  file = tab.downloads()[0]
  expect file.name == "Alder Street addition.csv"
  expect file.body.starts_with([0xef, 0xbb, 0xbf])
  expect file.text().lines() == [
    "Step,Earliest,Latest,Days of leeway,Pinned,Good through",
    "Boundary survey,2027-02-09,2027-02-09,0,2027-02-09,2027-04-24",
    "Neighbor notice,2027-03-01,2027-04-14,44,,",
    "Zoning hearing,2027-03-11,2027-04-24,44,,",
    "Soils report,2027-03-01,2027-05-14,74,,",
    "Plan review,2027-04-02,2027-06-04,63,,",
    "Title report,2027-04-12,2027-07-14,93,,",
    "Building permit,2027-05-17,2027-07-19,63,,",
  ]
}

test "with a range, the table and the spreadsheet have both windows" {
  tab = open_title_and_soils()
  add_step(tab, "Bond", "0")
  tab.click("Dates")
  tab.click("Download CSV")
  expect tab.texts(css("tbody td:nth-child(3)")) == ["Mar 21, 2027", "Apr 10, 2027", "No limit"]
  expect tab.texts(css("tbody td:nth-child(7)")) == ["Mar 1, 2027", "Mar 1, 2027", "Mar 1, 2027"]
  expect tab.texts(css("tbody td:nth-child(8)")) == ["Mar 21, 2027", "Mar 11, 2027", "No limit"]
  expect tab.downloads()[0].text().lines() == [
    "Step,Earliest,Latest,Days of leeway,Pinned,Good through,Safe from,Safe through",
    "Title,2027-03-01,2027-03-21,20,,,2027-03-01,2027-03-21",
    "Soils,2027-03-01,2027-04-10,40,,,2027-03-01,2027-03-11",
    "Bond,2027-03-01,,,,,2027-03-01,",
  ]
  give_range(tab, "Soils", slowest: "51")
  expect tab.texts(css("tbody td"))[6..8] == ["No safe window", ""]
  give_range(tab, "Soils")
  expect tab.count(css("thead th")) == 6
}

test "the table and the spreadsheet name an overdue step in place of safe dates" {
  tab = open_plan(late_review(40))
  for target in ["Still waiting", "Dates", "Download CSV"] { tab.click(target) }
  expect tab.texts(css("tbody td"))[14..] == ["Review is overdue", ""]
  expect tab.downloads()[0].text().lines()[2]
    == "Permit,2027-03-11,2027-03-31,20,,,Review is overdue,"
}
