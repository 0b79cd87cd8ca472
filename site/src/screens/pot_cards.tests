import test_tabs { css }
import ../example
import ../rules/plan { Ingredient, Measure, Pot }
import ../rules/small_plans { SmallDish, wake }
import ./steps { add_line, enter, example_in_rounds, open_plan, room_flag, to_buy }

with test_tabs

test "the cards add up to the servings on the menu" {
  tab = open_plan("/", each(example.party(), example_in_rounds()))
  enter(tab, "Guests in Elders", "1120")
  tab.visit("/?screen=cards")
  servings = tab.texts(css(".servings")).filter_map(text => text.cut(' ').0.to_int())
  expect servings.sum() == 2141 + 3400
}

// The pot holds 194 servings of jollof, 205 of fried rice and 200 of pounded yam.
test "with one pot, each potful has a round of its own" {
  var saved = example_in_rounds()
  saved.pots = [Pot { id: 1, name: "Only pot", litres: 100 }]
  tab = open_plan("/?screen=cards", saved)
  expect tab.texts(css(".pot-card h3"))[..5]
    == ["Party jollof", "Party jollof", "Fried rice", "Fried rice", "Pounded yam"]
  expect tab.texts(css(".pot-card .badge"))[..5]
    == ["1 of 2", "2 of 2", "1 of 2", "2 of 2", "1 of 1"]
  expect tab.texts(css("[aria-label='Round 11'] h3")) == ["Stewed beef"]
  expect tab.texts(css("[aria-label='Round 12'] h3")) == ["Moi-moi"]
}

test "a dish that would take over 200 potfuls is flagged, and gets no card" {
  var saved = example_in_rounds()
  saved.courses.truncate(1)
  saved.pots = [Pot { id: 1, name: "Cup", litres: 1 }]
  tab = open_plan("/?screen=cards", saved)
  expect tab.count(css(".pot-card")) == 108
  expect tab.texts(css(".flag"))
    == ["Party jollof has no cards, since it would take over 200 potfuls. It needs a bigger pot."]
}

test "a card can't be taken for another pot's" {
  var saved = example_in_rounds()
  saved.pots = [
    Pot { id: 1, name: "Iron pot", litres: 100, count: 2 },
    Pot { id: 2, name: "Iron pot 2", litres: 60 },
  ]

  tab = open_plan("/?screen=cards", saved)
  named = tab.texts(css("[aria-label='Round 1'] .facts li:nth-child(2)"))
  expect named.size == 3 and Set.of(named).size == 3
}

// Its water alone is more than its room of 10 litres.
const pepper_soup = SmallDish { name: "Pepper soup", lines: [("Water", 15, "litre")] }
const soup_pot = Pot { id: 1, name: "Iron pot", litres: 60 }

test "no card has 70 litres of water go in a 60 litre pot" {
  saved = wake([pepper_soup], guests: 140, pots: [Pot { ..soup_pot, count: 2 }])
  tab = open_plan("/?screen=cards", saved)
  expect tab.texts(css(".lines li")) == []
  flag = room_flag("Pepper soup", "15 litres")
  expect tab.count(css(".pot-card")) == 0 and tab.texts(css(".flag")) == [flag]
  tab.visit("/")
  expect tab.texts(css(".dish-total")) == ["140"]

  // The list's other flag is that water has no market measure.
  tab.visit("/?screen=market")
  expect to_buy(tab, "Water") == ["70 litres"] and tab.texts(css(".flag-count")) == ["1", "2"]
  expect tab.texts(css(".flag"))[0] == "{flag} Its amounts may be too large on this list."

  tab.visit("/?screen=recipes")
  enter(tab, "Room in the pot", "15")
  tab.visit("/?screen=cards")
  expect tab.count(css(".flag")) == 0 and tab.texts(css(".flag-count")) == ["1"]
  expect tab.texts(css(".pot-card li")) == [
    "140 servings",
    "Iron pot (no. 1 of 2)",
    "46.7 of 60 litres",
    "Serve 300 ml each",
    "Water 46.7 litres",
  ]
}

test "no card has 70 ltrs of water go in a 60 litre pot" {
  saved = wake([SmallDish { name: "Pepper soup" }], guests: 140, pots: [soup_pot])
  tab = open_plan("/?screen=recipes", saved)
  add_line(tab, "Water", "15", "ltrs")
  tab.visit("/?screen=cards")
  expect tab.texts(css(".lines li")) == []
  expect tab.texts(css(".flag")) == [room_flag("Pepper soup", "15 litres")]
  tab.visit("/?screen=recipes")
  enter(tab, "Room in the pot", "15")
  for screen in ["recipes", "market", "cards"] {
    tab.visit("/?screen={screen}")
    expect not tab.has_text(css("main"), "no conversion")
  }

  expect tab.texts(css(".lines li")) == ["Water 46.7 litres"]
}

test "a plan that has her own ltr, in kilos, still opens, and its ltrs take their room" {
  water = Ingredient { id: 1, name: "Water", measures: [Measure { id: 1, name: "ltr", size: 1 }] }
  dish = SmallDish { ..pepper_soup, lines: [("Water", 15, "ltrs")] }
  saved = wake([dish], guests: 140, ingredients: [water], pots: [soup_pot])
  tab = open_plan("/?screen=cards", saved)
  expect tab.texts(css(".lines li")) == []
  expect tab.texts(css(".flag")) == [room_flag("Pepper soup", "15 litres")]
}

test "a dish that has no cards takes no pot" {
  beans = SmallDish { name: "Beans", lines: [("Beans", 3, "kg")] }
  tab = open_plan("/?screen=cards", wake([pepper_soup, beans], guests: 100, pots: [soup_pot]))
  expect tab.texts(css("h2, h3, .servings")) == ["Round 1", "Beans", "100 servings"]

  tab.visit("/?screen=recipes")
  enter(tab, "Room in the pot", "15")
  tab.visit("/?screen=cards")
  expect tab.texts(css("h2, h3")) == ["Round 1", "Pepper soup", "Round 2", "Beans"]
}

test "too little room replaces any other reason for having no cards" {
  saved = each(
    wake([pepper_soup], guests: 140, pots: [Pot { ..soup_pot, count: 0 }]),
    wake([pepper_soup], guests: 50_000, pots: [soup_pot]),
  )
  tab = open_plan("/?screen=cards", saved)
  expect tab.texts(css(".flag")) == [room_flag("Pepper soup", "15 litres")]
}
