// Steps that several page tests share. Their clock starts on Monday, March 1, 2027.
import test_tabs { BrowserTab }

pub fn pick(tab: BrowserTab, item: Str) {
  tab.click("Logs")
  tab.click(item)
}

pub fn start_log(tab: BrowserTab, name: Str) {
  pick(tab, "Start a new log…")
  tab.type("What’s being counted?", name)
  tab.click("Start the log")
}
