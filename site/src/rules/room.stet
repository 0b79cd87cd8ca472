// The room that a recipe's ingredients need. The pots are filled by the room that a recipe says it
// takes, so a smaller figure than this would overfill them.
//
// "Bulk" is the least room that some food takes. It's counted in millionths of a third of a ml,
// since amounts are in millionths and a gram takes two thirds of a ml.
import ./measures { size_of, standard_size }
import ./needs { Use, one }
import ./plan { Ingredient, Line, Recipe }
import ./rounding { Measured }

// Tenths of a litre, as a recipe's room is typed.
pub type Tenths = i128

const thirds_in_ml = 3
const thirds_in_gram = 2
const bulk_of_tenth = one * 100 * thirds_in_ml

// The least room that would do, if the recipe says that it takes less than that.
pub fn needed_instead(recipe: Recipe, ingredients: [Ingredient]) -> Tenths? {
  claim (result is none) == has_room(recipe, ingredients)
  claim if result is some(least) { is_least(least, recipe, ingredients) }

  least = least_room(recipe, ingredients)
  if least > recipe.litres.units { least } else { none }
}

pub fn least_room(recipe: Recipe, ingredients: [Ingredient]) -> Tenths {
  claim is_least(result, recipe, ingredients)

  var bulk: i128 = 0
  for at, line in recipe.lines {
    invariant bulk == written_bulk(recipe.lines[..at], ingredients) and bulk >= 0

    ingredient = ingredients.first_where(it => it.id == line.ingredient_id)
      else panic("a line has no ingredient")
    bulk += needs.millionths(line.amount) * thirds_in(ingredient, line.measure)
  }

  (bulk + bulk_of_tenth - 1) / bulk_of_tenth
}

// The least room that one of this measure takes, in thirds of a ml. Food is much like water, and a
// litre of it doesn't weigh a kilo and a half. A litre is a litre, and a kilo a kilo, whatever the
// ingredient is added up in.
fn thirds_in(ingredient: Ingredient, measure: Str) -> Size {
  if standard_size(measure, :litre) is some(litres) { return litres.units * thirds_in_ml }
  match (ingredient.unit, size_of(ingredient, measure)) {
    (:litre, some(litres)) => litres.units * thirds_in_ml
    (:kg, some(kilos)) => kilos.units * thirds_in_gram
    else => if standard_size(measure, :kg) is some(kilos) {
      kilos.units * thirds_in_gram
    } else {
      0
    }
  }
}

// This has its own numbers, so that a slip in `bulk_of_tenth` can't change the claims too.
pub spec fn bulk_of_ml(ml: Int) -> Int { ml * 3 * 1_000_000 }

spec fn thirds_for(line: Line, ingredients: [Ingredient]) -> Int {
  claim result >= 0

  ingredient = ingredients.first_where(it => it.id == line.ingredient_id) else return 0
  thirds_in(ingredient, line.measure)
}

// The bulk of a recipe's lines as they're written, of a potful's exact shares, and of a card's
// lines.
pub spec fn written_bulk(lines: [Line], ingredients: [Ingredient]) -> Int {
  lines.sum(line => line.amount.units * 1000 * thirds_for(line, ingredients))
}

pub spec fn exact_bulk(uses: [Use], ingredients: [Ingredient]) -> Int {
  uses.sum(use => use.amount() * thirds_for(use.line, ingredients))
}

pub spec fn measured_bulk(lines: [Measured], ingredients: [Ingredient]) -> Int {
  lines.sum(line => line.amount * thirds_for(line.use.line, ingredients))
}

pub spec fn has_room(recipe: Recipe, ingredients: [Ingredient]) -> Bool {
  written_bulk(recipe.lines, ingredients) <= bulk_of_ml(recipe.litres.units * 100)
}

// The ingredients fit in this much, and wouldn't in a tenth less.
pub spec fn is_least(tenths: Int, recipe: Recipe, ingredients: [Ingredient]) -> Bool {
  bulk_of_ml((tenths - 1) * 100)
    < written_bulk(recipe.lines, ingredients)
    <= bulk_of_ml(tenths * 100)
}

// If each line is at most `top / bottom` of what its recipe has, so is their bulk.
pub proof fn bulks_scale(lines: [Measured], bottom: Int, top: Int, ingredients: [Ingredient]) {
  require every line in lines {
    line.amount * bottom <= line.use.line.amount.units * 1000 * top
  }

  claim measured_bulk(lines, ingredients) * bottom
    <= written_bulk(lines.map(line => line.use.line), ingredients) * top

  if lines.size > 0 {
    rest = lines[..lines.size - 1]
    last = lines[lines.size - 1]
    thirds = thirds_for(last.use.line, ingredients)
    bulks_scale(rest, bottom, top, ingredients)
    prove written_bulk(lines.map(line => line.use.line), ingredients)
      == written_bulk(rest.map(line => line.use.line), ingredients)
        + last.use.line.amount.units * 1000 * thirds
  }
}
