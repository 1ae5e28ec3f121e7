// What the page tests share. Their clock begins on Monday, March 1, 2027.
import test_tabs { BrowserTab, css }

// The windows of the Alder Street addition, worked out by hand.
pub const first_windows: List<Text> = [
  "Feb 9", "Mar 1 – Apr 14", "Mar 11 – Apr 24", "Mar 1 – May 14", "Apr 2 – Jun 4",
  "Apr 12 – Jul 14", "May 17 – Jul 19",
]

pub fn windows(tab: BrowserTab) -> List<Text> { tab.texts(css(".timeline .dates")) }

pub fn verdict(tab: BrowserTab) -> Text { tab.texts(css(".verdict")).join("") }
