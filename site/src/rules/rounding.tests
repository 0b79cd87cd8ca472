import ./plan { Amount, Dish, Line, Measure, Recipe, Unit }
import ./servings { Order }

// In litres, a bottle takes 1 of the pot, a keg 4, and a handful none.
fn food(unit: Unit) -> Ingredient {
  own = [Measure { id: 1, name: "bottle", size: 1 }, Measure { id: 2, name: "keg", size: 4 }]
  Ingredient { id: 1, name: "Food", unit, measures: own }
}

// A new recipe makes just 30 servings, so each line's exact share is what's written.
fn card(
  written: [(Amount, Str)],
  unit: Unit = :litre,
  fill_ml: Size = 1_000_000,
) -> List<Measured> {
  order = Order { dish: Dish { id: 1, name: "Stew", recipe: Recipe {} }, servings: 30 }
  uses = written.map(((amount, measure)) => Use {
    order,
    line: Line { id: 1, ingredient_id: 1, amount, measure },
  })

  measure_out(uses, [food(unit)], fill_ml)
}

fn thousandths(lines: [Measured]) -> List<i128> { lines.map(line => line.amount / 1000) }

test "an amount goes to the nearest quarter from 1, and the nearest whole one from 10" {
  (written, rounded) = each<(Amount, i128)>(
    (0.001, 1),
    (0.999, 999),
    (1, 1000),
    (1.124, 1000),
    (1.125, 1250),
    (9.874, 9750),
    (9.875, 10_000),
    (10, 10_000),
    (10.25, 10_000),
    (10.499, 10_000),
    (10.5, 11_000),
  )
  expect thousandths(card([(written, each("keg", "handful"))], each(Unit.all))) == [rounded]
}

test "kilos and litres stay as they are, however they're spelled and whatever they measure" {
  measure = each(
    "kg",
    "KGS",
    "kilos",
    "kilogram",
    "Kilogrammes",
    "g",
    "gms",
    "grams",
    "gramme",
    "L",
    "ltrs",
    "litres",
    "liter",
    "cl",
    "centilitres",
    "centiliter",
    "ml",
    "mls",
    "Millilitres",
    "milliliter",
  )
  expect thousandths(card([(2.52, measure), (12.4, measure)], each(Unit.all))) == [2520, 12_400]
}

test "spoons are rounded unless the card shows them in ml" {
  spoon = each("tbsp", "tablespoons", "tsp", "Teaspoon")
  expect Unit.all.flat_map(unit => thousandths(card([(2.3, spoon)], unit))) == [2250, 2300, 2250]
}

test "a piece is whole whatever it's of, and a measure of 1 only if that's one piece" {
  expect thousandths(card([(2.3, "Pieces"), (0.4, "piece")], each(Unit.all))) == [2000, 400]
  expect Unit.all.flat_map(unit => thousandths(card([(2.3, "bottle")], unit))) == [2250, 2250, 2000]
}

test "an amount goes up only if there's room, and an exact fit will do" {
  written: List<(Amount, Str)> = [(2.4, "keg"), (100, "ml")]
  expect thousandths(card(written, fill_ml: 10_100)) == [2500, 100_000]
  expect thousandths(card(written, fill_ml: 10_099)) == [2250, 100_000]
}

test "earlier lines get the room first, and what one can't use is left for the next" {
  written: List<(Amount, Str)> = [(1.15, "keg"), (1.15, "keg"), (1.15, "bottle"), (1.15, "handful")]
  expect thousandths(card(written, fill_ml: 11_000)) == [1250, 1250, 1000, 1250]
  expect thousandths(card(written, fill_ml: 10_400)) == [1250, 1000, 1250, 1250]
}

test "a line can have the room that a later one gives up" {
  expect thousandths(card([(1.2, "bottle"), (1.1, "keg")], fill_ml: 5600)) == [1250, 1000]
}

test "the quantity is that of the rounded amount" {
  lines = card([(1.125, "keg"), (0.6, "keg"), (3.3, "handful")])
  expect lines.map(line => line.quantity(food(:litre))) == [some(5 * one), some(2_400_000), none]
}
