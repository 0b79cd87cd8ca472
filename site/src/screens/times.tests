import test_tabs { BrowserTab, css }
import ../rules/plan { Hours, Plan, Pot, Recipe }
import ../rules/small_plans { SmallDish, iron_pots, rice, salad, two_pm, wake }
import ./steps { enter, open_plan, room_flag, wait_flag }

with test_tabs

fn open_cards(saved: Plan) -> BrowserTab { open_plan("/?screen=cards", saved) }

test "each card has its fire and its times, and the page says when to start" {
  tab = open_cards(wake([rice], guests: 300, pots: iron_pots(3), serving_hour: two_pm, fires: 2))
  expect tab.texts(css(".start")) == ["The first starts at 11:00 am."]
  expect tab.texts(css(".pot-card .badge")) == ["1 of 3", "2 of 3", "3 of 3"]
  expect tab.texts(css(".times")) == [
    "Fire 1 On 11:00 am Off 12:30 pm",
    "Fire 1 On 12:30 pm Off 2:00 pm",
    "Fire 2 On 12:30 pm Off 2:00 pm",
  ]

  expect not tab.has_text(css("main"), "Round") and not tab.has_text(css("main"), "Give a serving")
  tab.click("Clear the serving hour")
  expect tab.is_visible("Round 1") and tab.has_text(css("main"), "Give a serving hour")
  expect tab.count(css(".times")) == 0
}

test "an earlier day's time says so" {
  tab = open_cards(wake([rice], guests: 300, serving_hour: two_pm, fires: 4))
  enter(tab, "Serving hour", "2:00 am")
  expect tab.texts(css(".times"))[..2] == [
    "Fire 1 On 9:00 pm the day before Off 10:30 pm the day before",
    "Fire 1 On 10:45 pm the day before Off 12:15 am",
  ]

  enter(tab, "Serving hour", "5:00 am")
  expect tab.texts(css(".start")) == ["The first starts at 12:00 am."]
}

test "a potful is marked just when it waits longer than its dish keeps" {
  (hours, keeps, marked) =
    each((35, "", 0), (34, "3 hours 24 minutes", 1), (30, "3 hours", 1), (0, "0 minutes", 2))
  dish = SmallDish { recipe: Recipe { minutes: 90, keeps: Hours.units(hours) } }
  tab = open_cards(wake([dish], guests: 300, serving_hour: two_pm, fires: 4))
  expect tab.texts(css(".times li:nth-child(2) b")) == ["9:00 am", "10:45 am", "12:30 pm"]
  waits = ["3 hours 30 minutes", "1 hour 45 minutes"]
  expect tab.texts(css(".too-long")) == waits[..marked].map(it => "Waits too long: {it}")
  expect tab.count(css("[aria-label='Rice 1'] .too-long")) == min(marked, 1)
  flags: List<Text> = if marked == 0 {
    []
  } else {
    [wait_flag("Rice", "3 hours 30 minutes", keeps)]
  }

  expect tab.texts(css(".flag")) == flags
  expect tab.count(css("a[href$='cards'] .flag-count")) == flags.size
}

test "a dish's flag for waiting gives its longest wait" {
  pots = [
    Pot { id: 1, name: "Large", litres: 100, fill_line: 100 },
    Pot { id: 2, name: "Tiny", litres: 2, fill_line: 100, count: 50 },
  ]

  tab = open_cards(wake([rice], guests: 1800, pots: pots, serving_hour: two_pm, fires: 4))
  expect tab.texts(css(".servings")) == List.filled(6, Text("300 servings"))
  expect tab.texts(css(".flag")) == [wait_flag("Rice", "8 hours 45 minutes", "4 hours")]
}

test "a salad needs no fire, and takes no pot if it has no cards" {
  both = open_cards(wake([rice, salad], guests: 100, serving_hour: two_pm))
  expect both.texts(css(".times"))
    == ["Fire 1 On 11:45 am Off 1:15 pm", "No fire On 1:30 pm Off 2:00 pm"]
  expect ["Rice", "Salad"].map(name => both.count(css("[aria-label='{name} 1'] .flame"))) == [1, 0]

  overfull = SmallDish { ..salad, lines: [("Water", 15, "litre")] }
  tab = open_cards(wake([rice, overfull], guests: 100, serving_hour: two_pm))
  expect tab.texts(css(".times")) == ["Fire 1 On 12:30 pm Off 2:00 pm"]
  expect tab.texts(css(".flag")) == [room_flag("Salad", "15 litres")]
}

test "with nothing to cook, there's no start" {
  tab = open_cards(wake([rice], guests: 0, serving_hour: two_pm))
  expect tab.count(css("p.empty")) == 1 and tab.count(css(".start")) == 0
}
