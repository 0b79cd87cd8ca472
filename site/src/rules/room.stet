// The room that a recipe's ingredients need. The pots are filled by the room that a recipe says it
// takes, so a smaller figure than this would overfill them.
import ./measures { size_of, standard_size }
import ./plan { Ingredient, Line, Recipe }

// Tenths of a litre, as a recipe's room is typed.
pub type Tenths = i128

// The least room that one of this measure takes, in thirds of a ml. Food is much like water, and a
// litre of it doesn't weigh a kilo and a half. A litre is a litre, and a kilo a kilo, whatever the
// ingredient is added up in.
pub fn bulk_of(ingredient: Ingredient, measure: Str) -> Size {
  if standard_size(measure, :litre) is some(litres) { return litres.units * 3 }
  match (ingredient.unit, size_of(ingredient, measure)) {
    (:litre, some(litres)) => litres.units * 3
    (:kg, some(kilos)) => kilos.units * 2
    else => if standard_size(measure, :kg) is some(kilos) { kilos.units * 2 } else { 0 }
  }
}

pub spec fn bulk_of_one(line: Line, ingredients: [Ingredient]) -> Int {
  claim result >= 0

  ingredient = ingredients.first_where(it => it.id == line.ingredient_id) else return 0
  bulk_of(ingredient, line.measure)
}

// The amounts are in thousandths, so a tenth of a litre is 300,000 of these.
pub spec fn total_bulk(lines: [Line], ingredients: [Ingredient]) -> Int {
  lines.sum(line => line.amount.units * bulk_of_one(line, ingredients))
}

pub spec fn has_room(recipe: Recipe, ingredients: [Ingredient]) -> Bool {
  total_bulk(recipe.lines, ingredients) <= recipe.litres.units * 300_000
}

// The ingredients fit in this much, and wouldn't in a tenth less.
pub spec fn is_least(tenths: Int, recipe: Recipe, ingredients: [Ingredient]) -> Bool {
  (tenths - 1) * 300_000 < total_bulk(recipe.lines, ingredients) <= tenths * 300_000
}

// The least room that would do, if the recipe says that it takes less than that.
pub fn needed_instead(recipe: Recipe, ingredients: [Ingredient]) -> Tenths? {
  claim (result is none) == has_room(recipe, ingredients)
  claim if result is some(least) { is_least(least, recipe, ingredients) }

  least = least_room(recipe, ingredients)
  if least > recipe.litres.units { least } else { none }
}

pub fn least_room(recipe: Recipe, ingredients: [Ingredient]) -> Tenths {
  claim is_least(result, recipe, ingredients)

  var bulk: i128 = 0
  for at, line in recipe.lines {
    invariant bulk == total_bulk(recipe.lines[..at], ingredients) and bulk >= 0

    ingredient = ingredients.first_where(it => it.id == line.ingredient_id)
      else panic("a line has no ingredient")
    bulk += line.amount.units * bulk_of(ingredient, line.measure)
  }

  (bulk + 299_999) / 300_000
}
