import ./plan { Ingredient, Line, Recipe, Unit }

test "kilos and litres count toward a recipe's room, and pieces don't" {
  (unit, measure) = each((Unit.kg, "kg"), (Unit.litre, "litre"), (Unit.piece, "piece"))
  lines = [Line { id: 1, ingredient_id: 2, amount: 16, measure }]
  dish = Dish { id: 3, name: "Stew", recipe: Recipe { litres: 10, lines } }
  warning = about_room(dish, Plan { ingredients: [Ingredient { id: 2, name: "Stock", unit }] })
  expect (warning is none) == (unit == :piece)
}
