import ./rules/market
import ./rules/schedule
import ./rules/servings

test "the example can be cooked, and flags only its handful of crayfish" {
  orders = servings.orders(party())
  expect schedule.schedule(orders, pots, pantry).all(cooking => cooking.obstacle is none)
  flagged = market.shopping_list(pantry, orders).filter(item => item.is_flagged())
  expect flagged.map(item => item.ingredient.name) == ["Crayfish"]
}
