// Helpers that read the page's words.
import test_tabs { BrowserTab, css }

pub fn text_of(tab: BrowserTab, selector: Str) -> Text { tab.texts(css(selector)).join(" | ") }

// The figure at the start of a text, such as "1,234 mg left".
pub fn figure(tab: BrowserTab, selector: Str) -> Int {
  text_of(tab, selector).cut(' ').0.replace(",", "").to_int() else panic("there's no figure")
}

// The hint, until the viewer has dropped cake or moved the parasol.
pub const untried = "Tap to drop cake. Drag the parasol to cool the stone."
