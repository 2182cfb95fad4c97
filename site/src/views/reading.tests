// Helpers that read the page back.
import test_tabs { BrowserTab, css }

// Returns each share in the outline, after its holder's name.
pub fn outline_shares(tab: BrowserTab) -> Text {
  names = tab.texts(css(".member:has(.share) .name"))
  shares = tab.texts(css(".member .share"))
  List.filled_by(names.size, i => "{names[i]} {shares[i]}").join(", ")
}

// Returns each question for the lawyer and then its reason, and goes back to the Family tab.
pub fn read_questions(tab: BrowserTab) -> List<Text> {
  tab.click("For the lawyer")
  asked = tab.texts(css(".questions li > *"))
  tab.click("Family")
  asked
}

// This leaves out the reasons.
pub fn read_asks(tab: BrowserTab) -> List<Text> {
  read_questions(tab).chunks(2).map(question => question[0])
}

// Returns true if the first element is that many times as wide as the second.
pub fn is_wider_by(tab: BrowserTab, first: Str, times: F64, second: Str) -> Bool {
  (tab.bounding_box(css(first)).width - times * tab.bounding_box(css(second)).width).abs() < 0.5
}
