import test_tabs { css, open_tab }

with test_tabs

// The tests' clock begins on March 1, 2027.
test "the first visit shows the example's windows" {
  tab = open_tab("/")
  expect tab.texts(css(".timeline .name")) == [
    "Boundary survey", "Neighbor notice", "Zoning hearing", "Soils report", "Plan review",
    "Title report", "Building permit",
  ]
  expect tab.texts(css(".timeline .dates")) == [
    "Feb 9", "Mar 1 – Apr 14", "Mar 11 – Apr 24", "Mar 1 – May 14", "Apr 2 – Jun 4",
    "Apr 12 – Jul 14", "May 17 – Jul 19",
  ]
}
