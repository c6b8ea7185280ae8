import test_tabs { BrowserTab, css, open_tab }
import ./helpers { found, type_letters }

with test_tabs

// A browser that's killed can undo a minute of saves to :local, which here is all of them.
fn crash_and_reopen(tab: BrowserTab) -> BrowserTab {
  for key in tab.stored_keys(:local) { tab.store(:local, key, none, is_heard: false) }
  tab.close()
  open_tab("/")
}

test "a puzzle that was just solved is still solved after the browser crashes" {
  tab = open_tab("/")
  type_letters(tab, "bind")
  reopened = crash_and_reopen(tab)
  expect found(reopened) == ["BIND", "BIN"] and reopened.is_visible("Next puzzle")
}
