// Steps for tabs that act at the same instant. Each tab of a real browser has its own copy of what's
// saved, and hears of the others' writes a little late. A test's tabs share one copy, so here each
// gets a browser to itself, and the test says when the writes arrive.
import test_tabs { BrowserTab, open_blank_tab }
import ./playing { saves }

// A key and its new text, which is none if it was removed.
pub type Write = (Text, Text?)

// A blank tab that starts with what the other has saved.
pub fn tab_beside(other: BrowserTab, name: Str) -> BrowserTab {
  tab = open_blank_tab(browser: name)
  deliver(tab, saves(other))
  tab
}

pub fn writes_of(tab: BrowserTab, steps: fn()) -> List<Write> {
  before = saves(tab)
  steps()
  after = saves(tab)
  removed = before.filter(((key, _)) => not after.any(((kept, _)) => kept == key))
  after.filter(write => not before.has(write)) + removed.map(((key, _)) => (key, none))
}

// Of two writes to one key, the later stands.
pub fn deliver(tab: BrowserTab, writes: [Write]) {
  for key, text in Map.of(writes, write => write) { tab.store(:local, key, text) }
}
