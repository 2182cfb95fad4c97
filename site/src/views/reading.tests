// Helpers that read the page back.
import test_tabs { BrowserTab, css }

// Returns each share in the outline, after its holder's name.
pub fn outline_shares(tab: BrowserTab) -> Text {
  names = tab.texts(css(".member:has(.share) .name"))
  shares = tab.texts(css(".member .share"))
  List.filled_by(names.size, i => "{names[i]} {shares[i]}").join(", ")
}
