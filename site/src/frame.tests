// Undoing and redoing inside a field, which the browser does by itself.
import test_tabs { BrowserTab, css, open_tab }

with test_tabs

// `type` would select the old text and type over it, which is undone in another way.
fn rub_out_and_enter(tab: BrowserTab, field: Str, text: Str) {
  tab.press_in(field, "end")
  for _ in tab.value(field).chars { tab.press("backspace") }
  for key in text.chars { tab.press("{key}") }
  tab.press("enter")
}

test "undoing a refused amount doesn't turn 1 bottle into 11" {
  tab = open_tab("/?screen=recipes")
  rub_out_and_enter(tab, "Amount of Groundnut oil", "1½")
  tab.press("ctrl+z")
  tab.click("Pot cards")
  tab.click("Recipes")
  expect tab.value("Amount of Groundnut oil") == "1"
  tab.click("Menu")
  expect tab.texts(css(".outcome b"))[1] == "₦1,135,200 +"
}

test "nor does undoing run any other two entries together" {
  (screen, field, typed, allowed) = each<(Str, Str, Str, List<Text>)>(
    ("kitchen", "Fires", "", ["4"]),
    ("recipes", "Amount of Long-grain rice", "6.0", ["5", "6"]),
    ("menu", "Name of Elders", "", ["Elders"]),
  )
  tab = open_tab("/?screen={screen}")
  rub_out_and_enter(tab, field, typed)
  tab.press("ctrl+z")
  tab.press("tab")
  tab.reload()
  expect allowed.has(tab.value(field))
}
