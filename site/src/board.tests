import test_tabs { css, open_tab }

with test_tabs

test "the board has a card for each step, and a label for each link" {
  tab = open_tab("/")
  expect tab.texts(css(".step-card .when")) == [
    "Pinned Feb 9", "Mar 1 – Apr 14", "Mar 11 – Apr 24", "Mar 1 – May 14", "Apr 2 – Jun 4",
    "Apr 12 – Jul 14", "May 17 – Jul 19",
  ]
  expect tab.texts(css(".wire-label span")) == [
    "good 60 d", "good 180 d", "wait 10 d", "good 30 d", "wait 15 d", "good 45 d", "good 60 d",
    "good 30 d",
  ]
}

test "the board zooms, and Show all brings everything back" {
  tab = open_tab("/")
  before = tab.bounding_boxes(css(".step-card"))
  tab.click("Zoom in")
  expect tab.bounding_boxes(css(".step-card"))[0].width > before[0].width * 1.2
  tab.click("Show all")
  expect tab.bounding_boxes(css(".step-card")) == before
}

test "each wire runs from the right edge of its earlier card to the left edge of its later one" {
  tab = open_tab("/")
  cards = tab.bounding_boxes(css(".step-card"))
  paths = tab.bounding_boxes(css(".wire path:first-child"))
  for i, (from, to) in [(0, 2), (0, 6), (1, 2), (2, 4), (3, 4), (4, 6), (5, 6)] {
    (path, start) = (paths[i], cards[from].y + cards[from].height / 2.0)
    expect (path.x - cards[from].x - cards[from].width).abs() < 4.0
    expect (path.x + path.width - cards[to].x).abs() < 4.0
    expect path.y - 4.0 < start < path.y + path.height + 4.0
    expect path.y < cards[to].y + cards[to].height and cards[to].y < path.y + path.height
  }
}
