import ./plan { Amount, Dish, Line, Measure, Recipe, Unit }
import ./servings { Order }

fn food(unit: Unit) -> Ingredient {
  own = [Measure { id: 1, name: "bottle", size: 1 }, Measure { id: 2, name: "keg", size: 4 }]
  Ingredient { id: 1, name: "Food", unit, measures: own }
}

// A new recipe makes just 30 servings, so each line's exact share is what's written.
fn card(
  written: [(Amount, Str)],
  unit: Unit = :litre,
  fill_ml: Size = 1_000_000,
) -> List<Measured> {
  order = Order { dish: Dish { id: 1, name: "Stew", recipe: Recipe {} }, servings: 30 }
  uses = written.map(((amount, measure)) => Use {
    order,
    line: Line { id: 1, ingredient_id: 1, amount, measure },
  })

  uses.map(use => raised_if_room(use, [food(unit)], fill_ml) else lowered(use, [food(unit)]))
}

fn thousandths(lines: [Measured]) -> List<i128> { lines.map(line => line.amount / 1000) }

test "an amount goes to the nearest quarter from 1, and the nearest whole one from 10" {
  (written, rounded) = each<(Amount, i128)>(
    (0.001, 1),
    (0.999, 999),
    (1, 1000),
    (1.124, 1000),
    (1.125, 1250),
    (9.874, 9750),
    (9.875, 10_000),
    (10, 10_000),
    (10.25, 10_000),
    (10.499, 10_000),
    (10.5, 11_000),
  )
  expect thousandths(card([(written, each("keg", "handful"))], each(Unit.all))) == [rounded]
}

test "kilos and litres stay as they are, however they're spelled and whatever they measure" {
  measure = each(
    "kg",
    "KGS",
    "kilos",
    "kilogram",
    "Kilogrammes",
    "g",
    "gms",
    "grams",
    "gramme",
    "L",
    "ltrs",
    "litres",
    "liter",
    "cl",
    "centilitres",
    "centiliter",
    "ml",
    "mls",
    "Millilitres",
    "milliliter",
  )
  expect thousandths(card([(2.52, measure), (12.4, measure)], each(Unit.all))) == [2520, 12_400]
}

test "spoons are rounded unless the card shows them in ml" {
  spoon = each("tbsp", "tablespoons", "tsp", "Teaspoon")
  expect Unit.all.flat_map(unit => thousandths(card([(2.3, spoon)], unit))) == [2250, 2300, 2250]
}

test "a piece is whole whatever it's of, and a measure of 1 only if that's one piece" {
  expect thousandths(card([(2.3, "Pieces"), (0.4, "piece")], each(Unit.all))) == [2000, 400]
  expect Unit.all.flat_map(unit => thousandths(card([(2.3, "bottle")], unit))) == [2250, 2250, 2000]
}

// The recipe's room is 10 litres, and 2.4 is to 2½ as that is to 10.417.
test "an amount goes up only if the whole potful could grow with it, whatever its measure" {
  written: List<(Amount, Str)> = [(2.4, each("keg", "handful"))]
  expect thousandths(card(written, fill_ml: 10_417)) == [2500]
  expect thousandths(card(written, fill_ml: 10_416)) == [2400]
}

test "pieces go up only if the pot has room, and an exact fit will do" {
  expect thousandths(card([(2.5, "piece")], :piece, fill_ml: 12_000)) == [3000]
  expect thousandths(card([(2.5, "piece")], :piece, fill_ml: 11_999)) == [2500]
}

test "an amount that can't go up goes down, unless that loses more than a twentieth" {
  (written, rounded) = each<(Amount, i128)>(
    (5.2, 5000),
    (3.157, 3000),
    (3.158, 3158),
    (10.526, 10_000),
    (10.527, 10_527),
    (1.124, 1000),
  )
  expect thousandths(card([(written, "keg")], fill_ml: 10_000)) == [rounded]
}

// 30 servings are 20 nineteenths of this recipe.
test "an amount goes down if that loses exactly a twentieth" {
  dish = Dish { id: 1, name: "Stew", recipe: Recipe { litres: 9.5 } }
  line = Line { id: 1, ingredient_id: 1, amount: 3, measure: "keg" }
  use = Use { order: Order { dish, servings: 30 }, line }
  expect lowered(use, [food(:litre)]).amount == 3 * one
}

test "a line's quantity is that of its rounded amount" {
  lines = card([(1.125, "keg"), (0.6, "keg"), (3.3, "handful")])
  expect lines.map(line => line.quantity(food(:litre))) == [some(5 * one), some(2_400_000), none]
}
