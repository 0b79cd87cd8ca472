// The room that a recipe's ingredients need. The pots are filled by the room that a recipe says it
// takes, so a smaller figure than this would overfill them.
import ./measures { size_of, standard_size }
import ./plan { Ingredient, Recipe }

// Tenths of a litre, as a recipe's room is typed.
pub type Tenths = i128

// The least room that one of this measure takes, in thirds of a ml. Food is much like water, and a
// litre of it doesn't weigh a kilo and a half. A litre is a litre, and a kilo a kilo, whatever the
// ingredient is added up in.
fn bulk_of(ingredient: Ingredient, measure: Str) -> Int {
  if standard_size(measure, :litre) is some(litres) { return litres.units * 3 }
  match (ingredient.unit, size_of(ingredient, measure)) {
    (:litre, some(litres)) => litres.units * 3
    (:kg, some(kilos)) => kilos.units * 2
    else => if standard_size(measure, :kg) is some(kilos) { kilos.units * 2 } else { 0 }
  }
}

pub fn least_room(recipe: Recipe, ingredients: [Ingredient]) -> Tenths {
  var bulk: i128 = 0
  for line in recipe.lines {
    ingredient = ingredients.first_where(it => it.id == line.ingredient_id)
      else panic("a line has no ingredient")
    bulk += line.amount.units * bulk_of(ingredient, line.measure)
  }

  // The amounts are in thousandths, and a tenth of a litre is 300 thirds of a ml.
  (bulk + 299_999) / 300_000
}
