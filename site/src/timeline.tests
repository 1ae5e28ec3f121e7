import test_tabs { css, open_blank_tab, open_tab, wait }
import ./helpers { first_windows, select, verdict, windows }

with test_tabs

// With the permit on July 16, the soils and title reports can both be ordered too early.
const late_permit_windows: List<Text> = [
  "Feb 9", "Mar 1 – Apr 14", "Mar 11 – Apr 24", "Mar 1 – May 11", "Apr 2 – Jun 1",
  "Jun 11 – Jul 11", "Jul 16",
]

test "the first visit shows the example's windows" {
  tab = open_tab("/")
  expect tab.texts(css(".timeline .name")) == [
    "Boundary survey", "Neighbor notice", "Zoning hearing", "Soils report", "Plan review",
    "Title report", "Building permit",
  ]
  expect windows(tab) == first_windows
  expect verdict(tab)
    == "Everything fits. Most pressing: Neighbor notice, by Wed, Apr 14 (in 44 days)."
}

test "trying a date tightens the other windows, and Cancel lets them go" {
  tab = open_tab("/")
  tab.type("Try a date for Building permit", "60")
  expect tab.is_visible("Trying Friday, July 16, 2027 for Building permit")
  expect windows(tab) == late_permit_windows
  expect tab.texts(css(".step-card .when"))[5..] == ["Jun 11 – Jul 11", "Trying Jul 16"]
  expect tab.is_disabled("Undo")
  tab.click("Cancel")
  expect windows(tab) == first_windows
}

test "a tried date is pinned, undone and redone" {
  tab = open_tab("/")
  tab.type("Try a date for Building permit", "60")
  tab.click("Pin it")
  expect windows(tab) == late_permit_windows and tab.is_visible("Pinned Jul 16")
  tab.click("Undo")
  expect windows(tab) == first_windows
  tab.click("Redo")
  expect windows(tab) == late_permit_windows
}

test "trying another step's date lets go of the first, and Enter pins it" {
  tab = open_tab("/")
  tab.type("Try a date for Soils report", "3")
  tab.type("Try a date for Building permit", "60")
  tab.press_in("Try a date for Building permit", "enter")
  expect windows(tab) == late_permit_windows and tab.is_visible("Pinned Jul 16")
}

test "pinning the last date of each window in turn leaves a plan that fits" {
  tab = open_tab("/")
  for name in [
    "Title report", "Neighbor notice", "Soils report", "Building permit", "Zoning hearing",
    "Plan review",
  ] {
    slider = "Try a date for {name}"
    last = tab.attribute(slider, "max") else ""
    if last == "0" { tab.click(slider) } else { tab.type(slider, last) }
    tab.click("Pin it")
  }

  expect windows(tab) == ["Feb 9", "Apr 14", "Apr 24", "May 14", "Jun 4", "Jul 14", "Jul 19"]
  expect verdict(tab) == "Everything fits. Every date is pinned."
}

test "at midnight the windows move on, a trial of yesterday ends, and the pin stays" {
  // It's 11 at night there, and still morning in UTC.
  tab = open_blank_tab()
  tab.set_time_zone("Pacific/Kiritimati")
  tab.visit("/")
  tab.press_in("Try a date for Neighbor notice", "enter")
  expect tab.is_visible("Pin it")
  wait(61m)
  expect not tab.is_visible("Pin it")
  expect windows(tab)[..3] == ["Feb 9", "Mar 2 – Apr 14", "Mar 12 – Apr 24"]
  tab.reload()
  expect windows(tab)[0] == "Feb 9"
}

test "yesterday is off offer just after midnight, however the page's timer falls" {
  tab = open_blank_tab()
  tab.set_time_zone("Pacific/Kiritimati")
  tab.visit("/")
  wait(59m)
  late = each(20s, 5s, 45s)
  wait(late)
  tab.reload()
  tab.press_in("Try a date for Neighbor notice", "enter")

  // The test's clock began a moment after 11.
  wait(58s - late)
  expect tab.is_visible("Pin it")
  wait(4s)
  expect not tab.is_visible("Pin it") and windows(tab)[1] == "Mar 2 – Apr 14"
}

test "bars are drawn on their dates, and a drag past the end stops at the last one" {
  tab = open_tab("/")
  bars = tab.bounding_boxes(css(".timeline .window"))
  ticks = tab.bounding_boxes(css(".tick"))
  day_width = (ticks[1].x - ticks[0].x) / 31.0

  // The hearing runs from March 11 for 45 days.
  expect (bars[2].x - (ticks[0].x + 10.0 * day_width)).abs() < 1.0
  expect (bars[2].width - 45.0 * day_width).abs() < 1.0

  tab.point_at("Try a date for Zoning hearing", 20.0, 10.0)
  tab.pointer_down()
  tab.point_at("Try a date for Zoning hearing", 500.0, 10.0)
  tab.pointer_up()
  expect windows(tab)[1..3] == ["Mar 25 – Apr 14", "Apr 24"]
}

test "a pinned document's life is drawn from the day it's ready to its first expiry" {
  tab = open_tab("/")
  life = tab.bounding_box(css(".timeline .life"))
  hearing = tab.bounding_boxes(css(".timeline .window"))[2]

  // The survey is good from February 23 through April 24, which is also the hearing's last day.
  expect (life.x + life.width - hearing.x - hearing.width).abs() < 1.0
  expect (life.width - hearing.width * 61.0 / 45.0).abs() < 1.0
}

test "a document's life is drawn from its recorded ready date, where its turnaround ends" {
  tab = open_tab("/")
  select(tab, "Boundary survey")
  tab.type("Ready on", "2027-03-01")
  tab.click("Record")
  (turnaround, today_line) =
    (tab.bounding_boxes(css(".timeline .turnaround"))[0], tab.bounding_box(css(".today")))
  day_width = turnaround.width / 21.0
  expect (tab.bounding_box(css(".timeline .life")).x - today_line.x).abs() < 1.0
  expect (turnaround.x + turnaround.width - day_width - today_line.x).abs() < 1.0
}

test "today, a turnaround and a deadline are drawn on their dates" {
  tab = open_tab("/")
  ticks = tab.bounding_boxes(css(".tick"))
  (march, day_width) = (ticks[0].x, (ticks[1].x - ticks[0].x) / 31.0)
  expect (tab.bounding_box(css(".today")).x - march).abs() < 1.0

  // Filed on its last day, the permit is ready on July 29, which ends 151 days into the calendar.
  turnaround = tab.bounding_boxes(css(".timeline .turnaround"))[6]
  expect (turnaround.x + turnaround.width - march - 151.0 * day_width).abs() < 1.0
  expect (tab.bounding_box(css(".deadline")).x - march - 151.0 * day_width).abs() < 3.0
}
