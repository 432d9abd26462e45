import test_tabs { css, open_tab }
import ../steps { pick, start_log }

with test_tabs

test "a log is started, renamed, and still open after a reload" {
  tab = open_tab("/")
  tab.click("Start your own log")
  tab.type("What’s being counted?", "  ")
  expect tab.is_disabled("Start the log")
  tab.type("What’s being counted?", " Floods ")
  tab.press("enter")
  expect tab.texts(css("h1")) == ["Floods"]
  pick(tab, "Rename this log…")
  tab.type("What’s being counted?", "Flood claims")
  tab.click("Rename")
  tab.reload()
  expect tab.texts(css("h1")) == ["Flood claims"]
}

test "deleting asks first, and leaves the other logs" {
  tab = open_tab("/")
  start_log(tab, "Floods")
  start_log(tab, "Fires")
  pick(tab, "Delete this log…")
  tab.click("Cancel")
  expect tab.texts(css("h1")) == ["Fires"]
  pick(tab, "Delete this log…")
  tab.click("Delete")
  tab.click("Logs")
  expect tab.texts(css("[role=menuitemradio]")) == ["Floods", "The sample"]
}

test "two tabs share the logs, but each keeps its own open" {
  (first, second) = (open_tab("/"), open_tab("/"))
  start_log(first, "Floods")
  start_log(second, "Fires")
  expect first.texts(css("h1")) == ["Floods"]
  pick(first, "Fires")
  expect first.texts(css("h1")) == ["Fires"]
}
