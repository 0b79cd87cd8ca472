import ./plan { Amount, Dish, Line, Measure, Recipe }

const bag = Measure { id: 1, name: "bag", size: 50, is_sold: true, price: 80_000 }
const rice = Ingredient { id: 2, name: "Rice", measures: [bag] }

// The recipe makes 30 servings.
fn order(servings: Size, amount: Amount, measure: Str) -> Order {
  lines = [Line { id: 3, ingredient_id: rice.id, amount, measure }]
  Order { dish: Dish { id: 4, name: "Jollof", recipe: Recipe { lines } }, servings }
}

fn bags(ingredient: Ingredient, orders: [Order]) -> i128 {
  item_for(ingredient, orders).lots.sum(lot => lot.count)
}

test "three dishes that each take a third of a bag share one bag" {
  third = order(10, 1, "bag")
  expect bags(rice, [third, third, third]) == 1
  expect bags(rice, [third, third, third, order(30, 1, "g")]) == 2
}

test "trimming is added before the store is taken off" {
  orders = [order(30, 100, "kg")]
  expect bags(Ingredient { ..rice, trim_loss: 20, in_store: 25 }, orders) == 2
  expect bags(Ingredient { ..rice, trim_loss: 20, in_store: 24.999 }, orders) == 3
  expect bags(Ingredient { ..rice, in_store: 500 }, orders) == 0
}

test "each measure with no conversion is flagged once" {
  basket = Measure { id: 5, name: "basket", is_sold: true }
  orders = [order(30, 1, "cup"), order(30, 2, "Cups"), order(30, 1, "kg")]
  item = item_for(Ingredient { ..rice, measures: [bag, basket] }, orders)
  expect item.unknown_measures() == ["cup", "basket"] and item.is_flagged()
  expect not item_for(rice, orders[2..]).is_flagged()
}

test "an ingredient with no market measure is flagged" {
  unsold = Ingredient { ..rice, measures: [Measure { ..bag, is_sold: false }] }
  expect item_for(unsold, [order(30, 1, "bag")]).lacks_market_measure()
}

test "only what's being cooked is listed and paid for" {
  items = shopping_list([Ingredient { id: 9, name: "Beans" }, rice], [order(60, 1, "bag")])
  expect items.map(item => item.ingredient.name) == ["Rice"] and total_cost(items) == 160_000
}
