// Undoing and redoing inside a field, which the browser does by itself.
import test_tabs { BrowserTab, css, open_tab }

with test_tabs

// `type` would select the old text and type over it, which is undone in another way.
fn rub_out_and_enter(tab: BrowserTab, field: Str, text: Str) {
  tab.press_in(field, "end")
  for _ in tab.value(field).chars { tab.press("backspace") }
  for key in text.chars { tab.press("{key}") }
  tab.press("enter")
}

test "undoing a refused amount doesn't turn 1 bottle into 11" {
  tab = open_tab("/?screen=recipes")
  rub_out_and_enter(tab, "Amount of Groundnut oil", "1½")
  tab.press("ctrl+z")
  tab.click("Pot cards")
  tab.click("Recipes")
  expect tab.value("Amount of Groundnut oil") == "1"
  tab.click("Menu")
  expect tab.texts(css(".outcome b"))[1] == "₦1,135,200 +"
}

test "undoing in a field doesn't run a rubbed-out entry and the next one together" {
  (screen, field, typed, allowed) = each<(Str, Str, Str, List<Text>)>(
    ("kitchen", "Fires", "", ["4"]),
    ("recipes", "Amount of Long-grain rice", "6.0", ["5", "6"]),
    ("menu", "Name of Elders", "", ["Elders"]),
  )
  tab = open_tab("/?screen={screen}")
  rub_out_and_enter(tab, field, typed)
  tab.press("ctrl+z")
  tab.press("tab")
  tab.reload()
  expect allowed.has(tab.value(field))
}

// One of each kind of field. Each has its text replaced by the page, as when an entry is refused,
// tidied, picked or cleared. The dialog is Yam's.
table Entry  | screen: Str | label: Str {
  name       | "menu"      | "Name of the party"
  count      | "menu"      | "Guests in Elders"
  decimal    | "menu"      | "Soup per guest for Elders"
  hour       | "menu"      | "Serving hour"
  range      | "kitchen"   | "Fires"
  amount     | "recipes"   | "Amount of Tomatoes"
  suggesting | "recipes"   | "New measure"
  stock      | "dialog"    | "Already in the store"
  price      | "dialog"    | "Price of tuber"
}

// What she presses before Enter. The last picks a suggestion, if the field has any.
const keystrokes: List<List<Text>> = [
  ["backspace"],
  ["backspace", "k"],
  ["backspace", "0", "7"],
  ["0", "tab"],
  ["k", "down"],
]

test "in any field, undoing or redoing only brings back text that the field had" {
  set_time_limit(240s)
  entry = each(Entry.all)
  is_in_dialog = entry.screen == "dialog"
  tab = open_tab(if is_in_dialog { "/?screen=kitchen" } else { "/?screen={entry.screen}" })
  if is_in_dialog { tab.click("Edit Yam") }
  var had = Set.of([tab.value(entry.label)])
  for typed in keystrokes {
    for key in ["end"] + typed + ["enter"] {
      tab.press_in(entry.label, key)
      had.add(tab.value(entry.label))
    }

    for key in ["ctrl+z", "ctrl+z", "ctrl+shift+z", "ctrl+y"] {
      tab.press_in(entry.label, key)
      expect had.has(tab.value(entry.label))
    }
  }
}
