// Steps that the page tests share.
import test_tabs { BrowserTab, becomes_true, css, open_tab }

// Milo wears a blouse, a pajama top, a vest and a raincoat, and only that order works.
pub fn open_milo() -> BrowserTab { open_game("/") }

pub fn open_game(address: Str) -> BrowserTab {
  tab = open_tab(address)
  tab.set_frame_rate(4)
  tab
}

pub fn heading(tab: BrowserTab) -> Text { tab.texts(css("h2")).join("|") }

pub fn wait_for(tab: BrowserTab, title: Str) {
  expect becomes_true(2m, () => heading(tab) == title)
}

pub fn labels(tab: BrowserTab) -> List<Text> { tab.texts(css(".label text")) }
