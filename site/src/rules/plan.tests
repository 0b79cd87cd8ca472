import ./market
import ./rounds
import ./servings

test "the largest numbers that she can type don't overflow" {
  groups = List.filled_by(100, id => Group { id, name: "Crowd", guests: 50_000 })
  lines = [Line { id: 1, ingredient_id: 1, amount: 10_000, measure: "silo" }]
  dish = Dish {
    id: 1,
    name: "Rice",
    recipe: Recipe { litres: 0.1, cooking_loss: 90, portion_ml: 2000, lines },
  }

  var course = Course { id: 1, name: "Rice", dishes: [dish] }
  for group in groups { course.helpings[group.id] = 10 }
  grain = Measure { id: 2, name: "grain", size: 0.001, is_sold: true, price: 100_000_000 }
  rice = Ingredient {
    id: 1,
    name: "Rice",
    trim_loss: 90,
    measures: [Measure { id: 1, name: "silo", size: 10_000 }, grain],
  }

  orders = servings.orders(Plan { groups, courses: [course] })
  expect "{market.total_cost(market.shopping_list([rice], orders))}" == "1" + "0".repeat(30)
  pot = Pot { id: 1, name: "Vat", litres: 1000, count: 99 }
  expect rounds.plan_rounds(orders, [pot], [rice])[0].obstacle == :too_little_room(666_666_667)

  // Pieces take no room, so these get as far as the pots.
  pieces = Ingredient { ..rice, unit: :piece }
  expect rounds.plan_rounds(orders, [pot], [pieces])[0].obstacle == :too_many_batches
}
