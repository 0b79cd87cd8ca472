import ./plan { Dish, Recipe }

// These hold 80 and 40 servings of any dish here.
const kitchen = [
  Pot { id: 1, name: "Big", litres: 100 },
  Pot { id: 2, name: "Small", litres: 50, count: 2 },
]

fn cards(amounts: [u8]) -> List<Potful> {
  dish = Dish { id: 3, name: "Soup", recipe: Recipe { cooking_loss: 0, portion_ml: 1000 } }
  orders = amounts.map(amount => Order { dish, servings: amount })
  potfuls(schedule(orders, kitchen, []))
}

test "a later dish waits for the pots that an earlier one took" {
  described = cards([70, 160]).map(card => {
    "{card.number}/{card.total}: {card.batch.servings}, {card.batch.pot_name()}, round {card.batch.round() else 0}"
  })

  expect described == [
    "1/1: 70, Big, round 1",
    "1/3: 40, Small (no. 1 of 2), round 1",
    "2/3: 40, Small (no. 2 of 2), round 1",
    "3/3: 80, Big, round 2",
  ]
}

test "no pot cooks two things in one round" (amounts: List<u8>) {
  slots = cards(amounts).map(card => (card.batch.pot_name(), card.batch.round()))
  expect Set.of(slots).size == slots.size
}

// The proofs would be content with a panic. A plan whose pots share an id is refused when it's
// read.
test "any dishes in any kitchen get their cards" (dishes: List<(Recipe, u16)>, drawn: List<Pot>) {
  pots = List.filled_by(drawn.size, at => Pot { ..drawn[at], id: at })
  orders = List.filled_by(dishes.size, at => {
    Order { dish: Dish { id: at, name: "Dish", recipe: dishes[at].0 }, servings: dishes[at].1 }
  })

  lines = dishes.flat_map(dish => dish.0.lines)
  ingredients = lines.map(line => Ingredient { id: line.ingredient_id, name: "Food" })
  all = potfuls(schedule(orders, pots, ingredients))
  slots = all.map(card => (card.batch.pot.id, card.batch.pot_number(), card.batch.round()))
  expect Set.of(slots).size == slots.size
  for at, card in all {
    expect card.percent_full() <= card.batch.pot.fill_line
    round = card.batch.round() else panic("a card has no round")
    if card.number > 1 {
      expect all[at - 1].batch.round() is some(earlier) and earlier <= round
    }
  }
}
