// Converts the measures of a recipe to the unit of their ingredient.
import ./plan { Amount, Ingredient, Measure, Unit }
import ./words { is_same_word }

// A cook reads a metric one off scales or a jug.
data Standard { names: List<Text>, unit: Unit, size: Amount, is_metric: Bool = true }

// These are the same in every kitchen. A cup isn't, so it's left for her to define.
const standards = [
  Standard { names: ["kg", "kgs", "kilo", "kilogram", "kilogramme"], unit: :kg, size: 1 },
  Standard { names: ["g", "gm", "gram", "gramme"], unit: :kg, size: 0.001 },
  Standard { names: ["litre", "liter", "l", "ltr"], unit: :litre, size: 1 },
  Standard { names: ["cl", "centilitre", "centiliter"], unit: :litre, size: 0.01 },
  Standard { names: ["ml", "millilitre", "milliliter"], unit: :litre, size: 0.001 },
  Standard { names: ["tbsp", "tablespoon"], unit: :litre, size: 0.015, is_metric: false },
  Standard { names: ["tsp", "teaspoon"], unit: :litre, size: 0.005, is_metric: false },
  Standard { names: ["piece"], unit: :piece, size: 1, is_metric: false },
]

const standards_by_key =
  Map.of(standards.flat_map(it => it.names.map(name => (words.key(name), it))), entry => entry)

// A volume never converts to a weight here, since that would be a guess.
pub fn standard_size(name: Str, unit: Unit) -> Amount? {
  standard = try standards_by_key.get(words.key(name))
  if standard.unit == unit { standard.size } else { none }
}

// The unit that a standard measure belongs to, as "tbsp" belongs to litres.
pub fn standard_unit(name: Str) -> Unit? {
  Unit.all.first_where(unit => standard_size(name, unit) is not none)
}

// Whether it's a name for kilos, grams, litres, centilitres or millilitres.
pub fn is_metric(name: Str) -> Bool { standards_by_key.get(words.key(name))?.is_metric else false }

// How much of the ingredient one of this measure holds, or none if it has no conversion.
pub fn size_of(ingredient: Ingredient, name: Str) -> Amount? {
  // A size is never made up. It's the standard one, or she gave it for this ingredient.
  claim result is none
    or result == standard_size(name, ingredient.unit)
    or ingredient.measures.any(it => is_same_word(it.name, name) and it.size == result)

  // Nor is one overlooked. A standard size comes first, so that a kg is always a kg.
  claim if standard_size(name, ingredient.unit) is some(standard) { result == standard }
  claim if result is none {
    ingredient.measures.all(it => not is_same_word(it.name, name))
      or ingredient.measures.any(it => is_same_word(it.name, name) and it.size is none)
  }

  // One of her measures holds what she said it does, even if another is spelled much like it.
  claim if standard_size(name, ingredient.unit) is none
      and ingredient.measures.all_distinct(it => it.name) {
    every measure in ingredient.measures { measure.name != name or result == measure.size }
  }

  if standard_size(name, ingredient.unit) is some(size) { return size }
  (try ingredient.measure_named(name)).size
}

// The measures to suggest for an ingredient, with her own first.
pub fn suggestions(ingredient: Ingredient) -> List<Text> {
  usual = standards.filter(it => it.unit == ingredient.unit).map(it => it.names[0])
  ingredient.measures.map(it => it.name)
    + usual.filter(name => ingredient.measure_named(name) is none)
}

test "a measure converts only if it's standard, or she has sized it" {
  measures = [Measure { id: 1, name: "derica", size: 0.8 }, Measure { id: 2, name: "cup" }]
  rice = Ingredient { id: 3, name: "Rice", measures }
  expect size_of(rice, "Dericas") == 0.8 and size_of(rice, "grams") == 0.001
  expect size_of(rice, each("cup", "handful", "litre", "tbsp", "piece", "")) is none
  expect suggestions(rice) == ["derica", "cup", "kg", "g"]
}

test "a recipe's jerries find the size of her jerry" {
  oil = Ingredient { id: 1, name: "Oil", measures: [Measure { id: 2, name: "jerry", size: 25 }] }
  expect size_of(oil, each("jerries", "jerrys")) == 25
}

// The claims take `standards` on trust, so each name is written out again here.
test "each standard measure has its usual size, in its own unit alone" {
  (name, unit, size) = each<(Str, Unit, Amount)>(
    ("kg", :kg, 1),
    ("KGS", :kg, 1),
    ("kilos", :kg, 1),
    ("kilogram", :kg, 1),
    ("kilogrammes", :kg, 1),
    ("g", :kg, 0.001),
    ("gms", :kg, 0.001),
    ("gramme", :kg, 0.001),
    ("grams", :kg, 0.001),
    ("litres", :litre, 1),
    ("liter", :litre, 1),
    ("L", :litre, 1),
    ("Ltrs", :litre, 1),
    ("cl", :litre, 0.01),
    ("centilitres", :litre, 0.01),
    ("centiliter", :litre, 0.01),
    ("ml", :litre, 0.001),
    ("millilitre", :litre, 0.001),
    ("milliliters", :litre, 0.001),
    ("tbsp", :litre, 0.015),
    ("tablespoons", :litre, 0.015),
    ("tsp", :litre, 0.005),
    ("teaspoon", :litre, 0.005),
    ("pieces", :piece, 1),
  )

  for other in Unit.all {
    expect standard_size(name, other) == if other == unit { some(size) } else { none }
  }
}
