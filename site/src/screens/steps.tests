// Steps that the page tests share.
import test_tabs { BrowserTab }

pub fn enter(tab: BrowserTab, field: Str, text: Str) {
  tab.type(field, text)
  tab.press("enter")
}

pub fn add_named(tab: BrowserTab, button: Str, name: Str) {
  tab.click(button)
  enter(tab, "Name", name)
}
