import test_tabs { BrowserTab, css }
import ../rules/plan { Plan, Pot, Recipe }
import ../rules/small_plans { SmallDish, iron_pots, rice, salad, two_pm, wake }
import ./steps { enter, open_plan, wait_flag }

with test_tabs

fn open_timetable(saved: Plan) -> BrowserTab { open_plan("/?screen=timetable", saved) }

fn rows(tab: BrowserTab, fire: Str) -> List<Text> {
  tab.texts(css("[aria-label='{fire}'] tbody tr"))
}

test "each fire has its potfuls in order, with their pots, and then come those that need none" {
  menu = [rice, SmallDish { ..salad, recipe: Recipe { ..salad.recipe, portion_ml: 100 } }]
  tab = open_timetable(wake(menu, guests: 300, pots: iron_pots(6), serving_hour: two_pm, fires: 2))
  expect tab.texts(css("h2")) == ["Fire 1", "Fire 2", "No fire"]
  expect rows(tab, "Fire 1") == [
    "11:00 am to 12:30 pm Rice 1 of 3 Iron pot (no. 1 of 6)",
    "12:30 pm to 2:00 pm Rice 2 of 3 Iron pot (no. 2 of 6)",
  ]

  expect rows(tab, "Fire 2") == ["12:30 pm to 2:00 pm Rice 3 of 3 Iron pot (no. 3 of 6)"]
  expect rows(tab, "No fire") == ["1:30 pm to 2:00 pm Salad 1 of 1 Iron pot (no. 1 of 6)"]
  expect tab.count(css(".pot-card")) == 0
}

test "a dish that waits too long has its flag beside the timetable, on paper too" {
  dish = SmallDish { recipe: Recipe { minutes: 90, keeps: 3 } }
  tab = open_timetable(wake([dish], guests: 300, serving_hour: two_pm, fires: 4))
  tab.set_printing(each(false, true))
  expect tab.texts(css(".flag")) == [wait_flag("Rice", "3 hours 30 minutes", "3 hours")]
  expect tab.texts(css("h2")) == ["Fire 1"]
  expect rows(tab, "Fire 1").map(it => it.contains("Waits too long")) == [true, false, false]
}

test "with no serving hour, the timetable asks for one" {
  tab = open_timetable(wake([rice], guests: 100))
  expect tab.is_disabled("Print")
    and tab.count(css("table")) == 0
    and tab.count(css("p.empty")) == 1
  enter(tab, "Serving hour", "1 am")
  expect rows(tab, "Fire 1") == ["11:30 pm the day before to 1:00 am Rice 1 of 1 Iron pot"]
  expect tab.is_enabled("Print")
}

// The pot holds 2 servings.
test "the timetable has 200 potfuls of a dish, and none of one that would take more" {
  set_time_limit(120s)
  pots = [Pot { id: 1, name: "Cup", litres: 1 }]
  full = open_timetable(wake([rice], guests: 400, pots: pots, serving_hour: two_pm))
  expect rows(full, "Fire 1").size == 200 and full.is_enabled("Print")

  tab = open_timetable(wake([rice], guests: 401, pots: pots, serving_hour: two_pm))
  expect tab.count(css("tbody tr")) == 0 and tab.is_disabled("Print")
  expect tab.texts(css(".flag"))
    == ["Rice has no cards, since it would take over 200 potfuls. It needs a bigger pot."]
}
