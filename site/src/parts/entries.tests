import test_tabs { css, open_tab }
import ../screens/steps { enter }

with test_tabs

table Figure | screen: Str | label: Str                   | ends: List<Text>       | beyond: List<Text>       | range: Str {
  fires      | "kitchen"   | "Fires"                      | ["1", "99"]            | ["0", "100", "2.5"]      | "1 to 99 fires"
  washing    | "kitchen"   | "Emptying and washing a pot" | ["0", "120"]           | ["-1", "121"]            | "0 to 120 minutes"
  minutes    | "recipes"   | "A potful takes"             | ["1", "720"]           | ["0", "721"]             | "1 to 720 minutes"
  keeps      | "recipes"   | "Keeps for"                  | ["0.0", "3.5", "72.0"] | ["-0.1", "72.1", "2.55"] | "0 to 72 hours, to a tenth"
}

test "a figure in range is saved, and can be undone" {
  set_time_limit(120s)
  figure = each(Figure.all)
  tab = open_tab("/?screen={figure.screen}")
  before = tab.value(figure.label)
  typed = each(figure.ends)
  enter(tab, figure.label, typed)
  expect open_tab("/?screen={figure.screen}").value(figure.label) == typed
  tab.click("Undo")
  expect tab.value(figure.label) == before and before != typed
}

test "a figure out of range is refused with the range, and nothing changes" {
  set_time_limit(120s)
  figure = each(Figure.all)
  tab = open_tab("/?screen={figure.screen}")
  before = tab.value(figure.label)
  enter(tab, figure.label, each(figure.beyond + ["", "many"]))
  expect tab.texts(css(".toast")) == ["Enter from {figure.range}. ×"]
  expect tab.value(figure.label) == before and tab.stored(:local, "party-pots") is none
}

test "spaces around an entry make no difference" {
  expect fires.read(" 3 ") == 3 and washing.read(" 3 ") == 3 and cooking.read(" 3 ") == 3
  expect keeping.read(" 3 ") == 3 and amount.read(" 3 ") == 3 and stock.read(" 3 ") == 3
}

test "a blank empties the store and clears the serving hour, but isn't an amount" {
  blank = each("", "  ")
  expect stock.read(blank) == 0 and serving_hour.read(blank) is some(none)
  expect amount.read(blank) is none
}
