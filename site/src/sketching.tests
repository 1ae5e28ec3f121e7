import test_tabs { BrowserTab, css, open_blank_tab, open_tab, role }
import ./helpers { card, first_windows, start_plan, windows }

with test_tabs

fn outlet(name: Str) -> Text { "Wire {name} to a later step" }

// Presses a card near its corner, and carries it 60 pixels left and 40 up.
fn carry(tab: BrowserTab, name: Str) {
  (from, sheet) = (tab.bounding_box(card(name)), tab.bounding_box(css("#board")))
  tab.point_at(card(name), 20.0, 20.0)
  tab.pointer_down()
  tab.point_at(css("#board"), from.x - sheet.x - 40.0, from.y - sheet.y - 20.0)
}

test "a plan is drawn from nothing, by a double click and a wire" {
  tab = open_tab("/")
  start_plan(tab, "Elm Court")
  tab.double_click(css("#board"))
  tab.type("Name", "Survey")
  tab.type("Days it takes", "10")
  tab.press("enter")

  tab.hover(outlet("Survey"))
  tab.pointer_down()
  tab.point_at(css("#board"), 700.0, 100.0)
  tab.pointer_up()
  tab.type("Name", "Permit")
  tab.type("Not before", "2027-06-01")
  tab.type("Ready by", "2027-06-30")
  tab.click("Save")
  tab.type("Minimum wait", "5")
  tab.type("Maximum age", "30")
  tab.click("Save")
  expect windows(tab) == ["Apr 22 – Jun 15", "Jun 1 – Jun 30"]
}

test "a wire that's dragged to a card asks for its terms, and is only added on Save" {
  tab = open_tab("/")
  tab.drag(outlet("Soils report"), card("Title report"))
  expect tab.is_visible("Title report comes any time after Soils report is ready.")
  tab.click("Cancel")
  expect tab.count(css(".wire")) == 7
  tab.drag(outlet("Soils report"), card("Title report"))
  tab.click("Save")
  expect tab.count(css(".wire")) == 8
}

test "drawing a wire twice opens the one that's there" {
  tab = open_tab("/")
  tab.drag(outlet("Soils report"), card("Plan review"))
  expect tab.value("Maximum age") == "45"
}

test "a wire that's dropped on its own card, or off the board, does nothing" {
  tab = open_tab("/")
  for target in [card("Soils report"), css(".guide")] {
    tab.drag(outlet("Soils report"), target)
    expect not tab.is_visible(role(:dialog)) and tab.count(css(".loose")) == 0
  }
}

test "a card follows a drag, which is one step to undo and leaves the dates alone" {
  tab = open_tab("/")
  before = tab.bounding_box(card("Title report"))
  carry(tab, "Title report")
  tab.pointer_up()
  after = tab.bounding_box(card("Title report"))
  expect (after.x - before.x + 60.0).abs() < 6.0 and (after.y - before.y + 40.0).abs() < 6.0
  expect windows(tab).sorted() == first_windows.sorted()
  tab.click("Undo")
  expect tab.bounding_box(card("Title report")) == before and tab.is_disabled("Undo")
}

test "Escape puts back a card that's being dragged" {
  tab = open_tab("/")
  before = tab.bounding_boxes(css(".step-card"))
  carry(tab, "Title report")
  expect tab.bounding_boxes(css(".step-card")) != before
  tab.press("escape")
  tab.pointer_up()
  expect tab.bounding_boxes(css(".step-card")) == before and tab.is_disabled("Undo")
}

test "a touch that the browser takes over leaves the card where it was" {
  tab = open_blank_tab()
  tab.add_touch_screen()
  tab.visit("/")
  before = tab.bounding_boxes(css(".step-card"))
  tab.finger_down(card("Title report"), 20.0, 20.0)
  tab.finger_move(css("#board"), 300.0, 30.0)
  tab.cancel_touch()
  expect tab.bounding_boxes(css(".step-card")) == before
  tab.tap(card("Title report"))
  expect tab.texts(css(".inspector h2")) == ["Title report"]
}

test "the keyboard can select, move and wire a card" {
  tab = open_tab("/")
  tab.press_in(card("Soils report"), "enter")
  expect tab.texts(css(".inspector h2")) == ["Soils report"]
  tab.press("left")
  expect tab.attribute(css(".step-card", showing: "Soils report"), "style")?.contains("left: 270px")
    == true
  tab.press_in(outlet("Soils report"), "enter")
  tab.type("Later step", "Title report")
  tab.click("Save")
  expect tab.count(css(".wire")) == 8
}

test "a step that's selected out of sight is brought into view" {
  tab = open_tab("/")
  for _ in 0..3 { tab.click("Zoom in") }
  sheet = tab.bounding_box(css("#board"))
  expect tab.bounding_box(card("Building permit")).x > sheet.width
  tab.click("Open Building permit")
  shown = tab.bounding_box(card("Building permit"))
  expect shown.x + shown.width < sheet.width
}

test "a double click on a card edits its step, and doesn't add one" {
  tab = open_tab("/")
  tab.double_click(card("Soils report"))
  expect tab.value("Name") == "Soils report"
}

test "dragging the sheet pans it and keeps the selection, which a click on it clears" {
  tab = open_tab("/")
  tab.click(card("Soils report"))
  before = tab.bounding_box(card("Soils report"))
  tab.point_at(css("#board"), 10.0, 10.0)
  tab.pointer_down()
  tab.point_at(css("#board"), 50.0, 10.0)
  tab.pointer_up()
  expect (tab.bounding_box(card("Soils report")).x - before.x - 40.0).abs() < 1.0
  expect tab.is_visible(css(".inspector"))
  tab.pointer_down()
  tab.pointer_up()
  expect not tab.is_visible(css(".inspector"))
}
