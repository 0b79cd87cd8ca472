// What one card shows. pot_cards.tests has which cards there are, and in what order.
import test_tabs { BrowserTab, css, open_tab }
import ../example
import ../rules/plan { Amount, FillLine, Guests, Ingredient, Litres, Measure, Pot, Recipe, Stock }
import ../rules/small_plans { SmallDish, Written, iron_pots, sold, two_pm, wake }
import ./steps { enter, example_in_rounds, open_plan, room_flag, to_buy }

with test_tabs

fn lines_on(tab: BrowserTab, card: Str) -> List<Text> {
  tab.texts(css("[aria-label='{card}'] .lines li"))
}

// 176 servings of 350 ml, with 15% to lose, take 72.47 litres. That's 4.529 times the recipe.
// The first card's rice goes up to 23 dericas, and the list is 8 g short of doing that twice.
test "a card has the recipe scaled to its own pot" {
  tab = open_plan("/?screen=cards", example_in_rounds())
  expect tab.texts(css("[aria-label='Party jollof 2'] .facts li"))
    == ["176 servings", "Big iron pot (no. 2 of 2)", "72.5 of 100 litres", "Serve 350 ml each"]
  expect lines_on(tab, "Party jollof 2") == [
    "Long-grain rice 17.6 kg 22 dericas", "Tomatoes 9.06 kg", "Tatashe 4.53 kg", "Ata rodo 679 g",
    "Onions 3.45 kg 23 bulbs", "Groundnut oil 3.38 litres 4½ bottles", "Stock cubes 54 cubes",
  ]
}

test "the drawing is as full as the pot" {
  tab = open_plan("/?screen=cards", example_in_rounds())
  expect tab.attribute(css("[aria-label='Party jollof 1'] .food"), "style") == "--full: 72;"
  expect tab.attribute(css("[aria-label='Party jollof 1'] .fill-line"), "y1") == "48"
}

test "the example's jollof can be measured, and its kilos and grams stay" {
  tab = open_tab("/?screen=cards")
  cards = [1, 2, 3].map(number => "Party jollof {number}")
  servings = cards.flat_map(card => tab.texts(css("[aria-label='{card}'] .servings")))
  expect lines_on(tab, cards[servings.find("179 servings") else panic("no large card")]) == [
    "Long-grain rice 18.4 kg 23 dericas", "Tomatoes 9.21 kg", "Tatashe 4.61 kg", "Ata rodo 691 g",
    "Onions 3.45 kg 23 bulbs", "Groundnut oil 3.38 litres 4½ bottles", "Stock cubes 55 cubes",
  ]

  expect lines_on(tab, cards[servings.find("66 servings") else panic("no small card")]) == [
    "Long-grain rice 6.8 kg 8½ dericas", "Tomatoes 3.4 kg", "Tatashe 1.7 kg", "Ata rodo 255 g",
    "Onions 1.28 kg 8½ bulbs", "Groundnut oil 1.31 litres 1¾ bottles", "Stock cubes 20 cubes",
  ]
}

test "the example's dodo and amala can be measured, and rounding leaves its day and its list alone" {
  tab = open_tab("/?screen=cards")
  dodo: List<Text> = ["Plantain 54 fingers", "Groundnut oil 2.06 litres 2¾ bottles"]
  expect tab.texts(css("[aria-label^='Dodo'] .lines li")).chunks(2).all(card => card == dodo)
  expect lines_on(tab, "Dodo 1") == dodo
  expect lines_on(tab, "Amala 1") == ["Yam flour 7.5 kg 3 paint buckets"]
  expect tab.count(css(".pot-card")) == 15
  expect tab.texts(css(".start")) == ["The first starts at 8:00 am."]
  tab.click("Menu")
  expect tab.texts(css(".outcome b"))[1] == "₦1,135,200 +"
}

test "the example's cards can be measured in rounds" {
  tab = open_tab("/?screen=cards")
  tab.click("Clear the serving hour")
  expect tab.texts(css("[aria-label^='Amala'] .lines li"))
    == List.filled(2, Text("Yam flour 3.75 kg 1½ paint buckets"))
  egusi = lines_on(tab, "Egusi soup 1")
  expect [egusi[0], egusi[5], egusi[7]]
    == ["Egusi 3.75 kg 7½ dericas", "Palm oil 1.88 litres 2½ bottles", "Stock cubes 20 cubes"]
}

const pantry = [
  Ingredient {
    id: 1,
    name: "Crayfish",
    measures: [sold("paint bucket", 0.8), Measure { id: 2, name: "cup", size: 0.05 }],
  },
  Ingredient { id: 2, name: "Eggs", unit: :piece, measures: [sold("crate", 30)] },
  Ingredient { id: 3, name: "Plantain", unit: :piece, measures: [sold("bunch", 12)] },
  Ingredient { id: 4, name: "Oil", unit: :litre, measures: [sold("keg", 4)] },
]

// The recipe makes just the 30 servings that are wanted, so a line's exact share is what's written.
test "a card has the rounded amount, and what's beside it agrees" {
  (ingredient, amount, measure, shown) = each<(Str, Amount, Str, Str)>(
    ("Crayfish", 1.125, "cup", "62.5 g 1¼ cups"),
    ("Crayfish", 1.12, "cup", "50 g 1 cup"),
    ("Crayfish", 9.9, "cup", "500 g 10 cups"),
    ("Crayfish", 10.4, "cup", "500 g 10 cups"),
    ("Crayfish", 10.5, "cup", "550 g 11 cups"),
    ("Crayfish", 0.6, "cup", "30 g 0.6 cups"),
    ("Crayfish", 0.5, "cup", "25 g 0.5 cups"),
    ("Eggs", 2.5, "piece", "3 pieces"),
    ("Eggs", 1.4, "piece", "1 piece"),
    ("Eggs", 0.4, "piece", "0.4 pieces"),
    ("Plantain", 2.3, "bunch", "27 pieces 2¼ bunches"),
    ("Crayfish", 2.52, "litre", "no conversion 2.52 litres"),
    ("Crayfish", 2.5, "litre", "no conversion 2.5 litres"),
    ("Crayfish", 2.3, "tbsp", "no conversion 2¼ tbsp"),
    ("Oil", 2.3, "tbsp", "34.5 ml"),
  )
  dish = SmallDish { lines: [(ingredient, amount, measure)] }
  tab = open_plan("/?screen=cards", wake([dish], ingredients: pantry, serving_hour: two_pm))
  expect lines_on(tab, "Rice 1") == ["{ingredient} {shown}"]
}

test "a card scales a measure with no conversion, and flags it" {
  tab = open_tab("/?screen=cards")
  expect lines_on(tab, "Efo riro 1").has("Crayfish no conversion 9¼ handfuls")
}

test "a measure with no conversion is rounded on the card alone" {
  dish = SmallDish { lines: [("Crayfish", 3.3, "handful")] }
  tab = open_plan("/?screen=cards", wake([dish], ingredients: pantry, serving_hour: two_pm))
  expect lines_on(tab, "Rice 1") == ["Crayfish no conversion 3¼ handfuls"]
  tab.visit("/?screen=recipes")
  expect tab.value("Amount of Crayfish") == "3.3"
  tab.visit("/?screen=market")
  expect to_buy(tab, "Crayfish") == ["3.3 handfuls, no conversion"]
  expect tab.texts(css(".flag"))
    == ["Crayfish has no conversion for “handful”, so that isn't counted. 1 handful = kg Save"]
}

// The nearest figure is 2½ kegs, with which the potful would be 10.42 litres.
test "rounding up never takes a pot over its fill line" {
  (litres, shown) = each<(Litres, Str)>((13, "9.6 litres 2.4 kegs"), (13.1, "10 litres 2½ kegs"))
  saved = wake(
    [SmallDish { lines: [("Oil", 2.4, "keg"), ("Water", 0.4, "litre")] }],
    ingredients: pantry,
    pots: [Pot { id: 1, name: "Iron pot", litres }],
    serving_hour: each(some(two_pm), none),
  )
  tab = open_plan("/?screen=cards", saved)
  expect lines_on(tab, "Rice 1") == ["Oil {shown}", "Water 400 ml"]
}

test "rice isn't rounded up if it would swell over the fill line" {
  (fill_line, bucket, amount, shown) = each<(FillLine, Amount, Amount, Str)>(
    (90, 12, 1.125, "13.5 kg 1.13 buckets"),
    (100, 12, 1.125, "15 kg 1¼ buckets"),
    (90, 2, 5.2, "10 kg 5 buckets"),
  )
  saved = wake(
    [SmallDish { lines: [("Rice", amount, "bucket")], recipe: Recipe { litres: 45 } }],
    guests: 135,
    ingredients: [Ingredient { id: 1, name: "Rice", measures: [sold("bucket", bucket)] }],
    pots: [Pot { id: 1, name: "Iron pot", litres: 50, fill_line }],
  )
  expect lines_on(open_plan("/?screen=cards", saved), "Rice 1") == ["Rice {shown}"]
}

test "an amount that can't go up stays exact, if going down would leave the potful short" {
  water = Ingredient { id: 1, name: "Water", unit: :litre, measures: [sold("keg", 25)] }
  dish = SmallDish {
    lines: [("Water", 1.24, "keg"), ("Juice", 9, "litre")],
    recipe: Recipe { litres: 40 },
  }

  saved = wake([dish], guests: 120, ingredients: [water])
  expect lines_on(open_plan("/?screen=cards", saved), "Rice 1")
    == ["Water 31 litres 1.24 kegs", "Juice 9 litres"]
}

fn stockfish_by(measure: Measure) -> Ingredient {
  Ingredient { id: 1, name: "Stockfish", unit: :piece, measures: [measure] }
}

// There are two cards, and each is twice the recipe.
test "the cards call for no more stockfish than the list buys" {
  (amount, measure, bought, shown) = each<(Amount, Measure, Str, List<Text>)>(
    (1.75, sold("piece", 1), "7 pieces", ["3.5", "3.5"]),
    (1.75, sold("pack", 8), "1 pack", ["4", "4"]),
    (5.3, sold("piece", 1), "22 pieces", ["11", "11"]),
    (5.25, sold("piece", 1), "21 pieces", ["11", "10"]),
  )
  saved = wake(
    [SmallDish { lines: [("Stockfish", amount, "piece")], recipe: Recipe { litres: 40 } }],
    guests: 480,
    ingredients: [stockfish_by(measure)],
    pots: [Pot { id: 1, name: "Iron pot", litres: 100, fill_line: 100 }],
  )
  tab = open_plan("/?screen=cards", saved)
  expect tab.texts(css(".lines li")) == shown.map(count => "Stockfish {count} pieces")
  tab.click("Market")
  expect to_buy(tab, "Stockfish") == [bought]
}

test "the example's cards for 750 guests call for no more rice or beans than the list buys" {
  var saved = example.party()
  guests: List<Guests> = [150, 275, 225, 100]
  for at, count in guests { saved.groups[at].guests = count }
  tab = open_plan("/?screen=cards", saved)
  first_lines = ["Party jollof", "Fried rice", "Moi-moi"].map(dish => {
    tab.texts(css("[aria-label^='{dish}'] .lines li:first-child b"))
  })

  expect first_lines
    == [["9 dericas", "24 dericas", "24 dericas"], ["25 dericas", "9½ dericas"], ["14 dericas"]]

  expect tab.texts(css("[aria-label^='Fried rice'] .servings")) == ["197 servings", "73 servings"]
  expect lines_on(tab, "Fried rice 1")[0] == "Long-grain rice 20 kg 25 dericas"
  tab.click("Menu")
  expect tab.texts(css(".outcome b"))[1] == "₦1,397,100 +"
}

// In rounds, Rice's second card comes after Soup's, though Rice is first on the menu.
test "the cards that are shown first go up first" {
  rice = SmallDish { lines: [("Stockfish", 10.5, "piece")], recipe: Recipe { litres: 40 } }
  soup = SmallDish { ..rice, name: "Soup", recipe: Recipe { vessel: :pan, litres: 80 } }
  pots = [
    Pot { id: 1, name: "Pot", litres: 60 },
    Pot { id: 2, name: "Pan", litres: 120, vessel: :pan },
  ]
  saved = wake([rice, soup], guests: 240, ingredients: [stockfish_by(sold("piece", 1))], pots: pots)
  tab = open_plan("/?screen=cards", saved)
  expect tab.texts(css(".pot-card h3, .lines b"))
    == ["Rice", "11 pieces", "Soup", "11 pieces", "Rice", "10 pieces"]
}

test "with times, the card that starts first goes up first, and in rounds the first on the menu" {
  lines: List<Written> = [("Stockfish", 10.5, "piece")]
  menu = [
    SmallDish { name: "Rice", lines, recipe: Recipe { minutes: 90, keeps: 4 } },
    SmallDish { name: "Stew", lines, recipe: Recipe { minutes: 120, keeps: 8 } },
  ]

  stockfish = stockfish_by(sold("piece", 1))
  saved = wake(menu, ingredients: [stockfish], pots: iron_pots(2), serving_hour: two_pm)
  tab = open_plan("/?screen=market", saved)
  expect to_buy(tab, "Stockfish") == ["21 pieces"]
  tab.click("Pot cards")
  expect tab.texts(css(".pot-card h3, .times li:nth-child(2) b, .lines b"))
    == ["Stew", "10:30 am", "11 pieces", "Rice", "12:30 pm", "10 pieces"]
  tab.click("Clear the serving hour")
  expect tab.texts(css(".pot-card h3, .lines b")) == ["Rice", "11 pieces", "Stew", "10 pieces"]
}

test "spoons of salt go up only if the store covers that, or a bag is bought anyway" {
  (in_store, shown, bought) = each<(Stock, Str, Str)>(
    (0.05, "50 g 2½ tbsp", "Enough in the store"),
    (0.049, "48 g 2.4 tbsp", "Enough in the store"),
    (0.047, "50 g 2½ tbsp", "1 bag"),
  )
  measures = [sold("bag", 1), Measure { id: 2, name: "tbsp", size: 0.02 }]
  salt = Ingredient { id: 1, name: "Salt", in_store, measures }
  dish = SmallDish { lines: [("Salt", 2.4, "tbsp")] }
  tab = open_plan("/?screen=cards", wake([dish], ingredients: [salt]))
  expect lines_on(tab, "Rice 1") == ["Salt {shown}"]
  tab.click("Market")
  expect to_buy(tab, "Salt") == [bought]
}

test "grams of a liquid have no conversion on the card or the list, and still take their room" {
  liquids = [
    Ingredient { id: 1, name: "Water", unit: :litre },
    Ingredient { id: 2, name: "Oil", unit: :litre },
  ]

  dish = SmallDish { lines: [("Water", 9, "litre"), ("Oil", 1500, "gm")] }
  tab = open_plan("/?screen=cards", wake([dish], ingredients: liquids))
  expect lines_on(tab, "Rice 1") == ["Water 9 litres", "Oil no conversion 1,500 gms"]
  tab.visit("/?screen=market")
  tab.click("Copy as a message")
  expect tab.copied()
    == "*Market list: Wake*\n\n*Elsewhere*\nWater: 9 litres\nOil: 1,500 gms (no conversion)"

  tab.visit("/?screen=recipes")
  enter(tab, "Amount of Oil", "1501")
  tab.visit("/?screen=cards")
  expect tab.count(css(".pot-card")) == 0
  expect tab.texts(css(".flag")) == [room_flag("Rice", "10.1 litres")]
}

// The recipe makes 5 servings, so the card has 10,000 times each line.
test "the largest amounts can be rounded" {
  recipe = Recipe { litres: 0.1, cooking_loss: 90, portion_ml: 2 }
  saved = wake(
    [SmallDish { lines: [("Eggs", 10_000, "crate")], recipe }],
    guests: 50_000,
    ingredients: [
      Ingredient { id: 1, name: "Eggs", unit: :piece, measures: [sold("crate", 10_000)] },
    ],
    pots: [Pot { id: 1, name: "Vat", litres: 1000, fill_line: 100 }],
    serving_hour: two_pm,
  )
  tab = open_plan("/?screen=cards", saved)
  expect lines_on(tab, "Rice 1") == ["Eggs 1,000,000,000,000 pieces 100,000,000 crates"]
}
