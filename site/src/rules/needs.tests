import ./plan { Amount, Dish, Measure }

const onions = Ingredient {
  id: 1,
  name: "Onions",
  trim_loss: 20,
  measures: [Measure { id: 2, name: "bulb", size: 0.25 }],
}

// The recipe makes 8 litres once it's cooked, which is 20 servings.
fn order(servings: Size, amount: Amount, measure: Str) -> Order {
  salt = Line { id: 3, ingredient_id: 99, amount: 1, measure: "kg" }
  line = Line { id: 4, ingredient_id: onions.id, amount, measure }
  recipe = Recipe { litres: 10, cooking_loss: 20, portion_ml: 400, lines: [salt, line] }
  Order { dish: Dish { id: 5, name: "Stew", recipe }, servings }
}

test "different measures are added up, and one with no conversion is flagged" {
  orders = [order(100, 4, "bulbs"), order(30, 2, "handful"), order(50, 600, "g")]
  need = add_up(onions, uses_of(onions, orders))
  expect need.in_pots == 6_500_000
  expect need.unconverted.map(it => it.line.measure) == ["handful"]
  expect before_trimming(onions, need.in_pots) == 8_125_000
}
