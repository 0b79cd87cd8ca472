import test_tabs { css, open_tab }
import ../rules/plan { Recipe }
import ../rules/small_plans { SmallDish, two_pm, wake }
import ./steps { add_named, enter, example_in_rounds, open_plan, wait_flag }

with test_tabs

// The jollof takes 144.94 litres, which is just under 50% of 290.
test "a pot is filled up to its line, and no further" {
  tab = open_plan("/?screen=kitchen", example_in_rounds())
  expect tab.texts(css(".workload b")) == ["4 potfuls", "5 potfuls", "4 potfuls", "2 potfuls"]
  add_named(tab, "Add a pot", "Drum")
  enter(tab, "Fill line of Drum", "50")
  (litres, fits) = each(("290", true), ("289.8", false))
  enter(tab, "Litres in Drum", litres)
  tab.visit("/?screen=cards")
  expect (tab.texts(css(".servings"))[0] == "352 servings") == fits
}

test "a dish with nothing to be cooked in is flagged, and gets no card" {
  tab = open_tab("/?screen=cards")
  expect tab.texts(css("h3")).has("Dodo")
  tab.click("Kitchen")
  match each(0..3) {
    0 => tab.click("Remove Agbada")
    1 => enter(tab, "How many of Agbada", "0")
    else => tab.type("Kind of Agbada", "pot")
  }

  tab.visit("/?screen=cards")
  expect not tab.texts(css("h3")).has("Dodo")
  expect tab.texts(css(".flag"))
    == ["Dodo has no cards, since you have no frying pan that holds a serving of it."]
}

test "each pot that she owns takes a potful in the first round" {
  tab = open_plan("/?screen=kitchen", example_in_rounds())
  for pot in ["Middle pot", "Soup pot", "Agbada"] { tab.click("Remove {pot}") }
  enter(tab, "How many of Big iron pot", "3")
  tab.visit("/?screen=cards")
  expect tab.texts(css("[aria-label='Round 1'] .facts li:nth-child(2)"))
    == ["Big iron pot (no. 1 of 3)", "Big iron pot (no. 2 of 3)", "Big iron pot (no. 3 of 3)"]
}

test "Kitchen counts a pot's timed potfuls, and flags a dish that waits too long" {
  dish = SmallDish { recipe: Recipe { minutes: 90, keeps: 3 } }
  tab = open_plan("/?screen=kitchen", wake([dish], guests: 300, serving_hour: two_pm))
  expect tab.texts(css(".workload b")) == ["3 potfuls"]
  expect tab.texts(css(".flag")) == [wait_flag("Rice", "3 hours 30 minutes", "3 hours")]
}
