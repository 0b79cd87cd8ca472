import test_tabs { css, open_tab }
import ./rules/market
import ./rules/rounds
import ./rules/servings
import ./screens/steps { enter }

test "the example can be cooked, and flags only its handful of crayfish" {
  orders = servings.orders(party())
  expect rounds.plan_rounds(orders, pots, pantry).all(cooking => cooking.obstacle is none)
  flagged = market.shopping_list(pantry, orders).filter(item => item.is_flagged())
  expect flagged.map(item => item.ingredient.name) == ["Crayfish"]
}

test "the example has the owner's minutes and hours" {
  expect (party().serving_hour, party().fires, party().washing) == (840, 4, 15)
  expect party().dishes().map(it => "{it.name} {it.recipe.minutes} {it.recipe.keeps}") == [
    "Party jollof 120 4.0", "Fried rice 75 2.0", "Ofada rice 75 4.0", "Pounded yam 60 2.0",
    "Amala 30 2.0", "Egusi soup 60 8.0", "Efo riro 45 4.0", "Peppered chicken 90 8.0",
    "Stewed beef 120 8.0", "Dodo 45 3.0", "Moi-moi 90 6.0",
  ]
}

// The owner asks for no earlier than 8:00 am.
test "the example's day starts at eight, and nothing waits too long" with test_tabs {
  tab = open_tab("/?screen=cards")
  expect tab.texts(css(".start")) == ["The first starts at 8:00 am."]
  expect tab.count(css(".flag, .too-long")) == 0
  tab.click("Menu")
  expect tab.texts(css(".outcome b"))[1] == "₦1,135,200 +"
}

test "with one fire the example starts the day before, and every serving is still on a card"
    with test_tabs {
  tab = open_tab("/?screen=kitchen")
  enter(tab, "Fires", "1")
  tab.visit("/?screen=cards")
  expect tab.texts(css(".start"))[0].ends_with("pm the day before.")
  cooked = tab.texts(css(".servings")).filter_map(text => text.cut(' ').0.to_int())
  expect cooked.sum() == 2141
}

test "with its hour cleared, the example has 15 cards in rounds of 9 and 6" with test_tabs {
  tab = open_tab("/?screen=cards")
  tab.click("Clear the serving hour")
  expect [1, 2, 3].map(round => tab.count(css("[aria-label='Round {round}'] .pot-card")))
    == [9, 6, 0]
}
