// Rounds the amounts on a card to ones that a cook can measure.
import ./measures { size_of, standard_size }
import ./needs { Millionths, Use, one, quarter }
import ./plan { Ingredient }
import ./room
import ./words { is_same_word }

// An amount is a whole number of steps. The exact ones are in millionths already.
pub table Precision | step: Millionths {
  exact             | 1
  quarters          | quarter
  wholes            | one
}

// One line of a card. `use` has its exact share of the recipe, and `amount` is what goes in the
// pot.
pub data Measured { use: Use, precision: Precision, amount: Millionths }

fn precision_of(use: Use, ingredient: Ingredient) -> Precision {
  measure = use.line.measure
  if use.amount() < one or is_shown_in_metric(measure, ingredient) { return :exact }
  if use.amount() >= 10 * one or is_one_piece(measure, ingredient) { :wholes } else { :quarters }
}

// A card shows a standard measure in its ingredient's unit, so spoons of oil come as ml.
fn is_shown_in_metric(measure: Str, ingredient: Ingredient) -> Bool {
  measures.is_metric(measure)
    or (ingredient.unit == :litre and standard_size(measure, :litre) is not none)
}

fn is_one_piece(measure: Str, ingredient: Ingredient) -> Bool {
  is_same_word(measure, "piece")
    or (ingredient.unit == :piece and size_of(ingredient, measure) == 1)
}

// This is the README's rule again, with its own numbers, so that a slip above can't change it too.
spec fn step_for(use: Use, ingredients: [Ingredient]) -> Int {
  ingredient = ingredients.first_where(it => it.id == use.line.ingredient_id) else return 1
  measure = use.line.measure
  if use.amount() < 1_000_000 or is_shown_in_metric(measure, ingredient) { return 1 }
  if use.amount() < 10_000_000 and not is_one_piece(measure, ingredient) { return 250_000 }
  1_000_000
}

// It's a figure that the cook can measure, on one side or the other of the exact share.
pub spec fn is_measurable(line: Measured, ingredients: [Ingredient]) -> Bool {
  step = line.precision.step
  step == step_for(line.use, ingredients)
    and line.amount % step == 0
    and line.use.amount() - step < line.amount < line.use.amount() + step
    and (line.precision == :exact or line.amount >= 1_000_000)
}

// A tie goes up.
spec fn is_nearest(line: Measured) -> Bool {
  -line.precision.step < 2 * (line.amount - line.use.amount()) <= line.precision.step
}

// The recipe would have this much of it, or more, if it filled the pot to the line. So it fits,
// however much it swells.
pub spec fn can_swell(amount: Int, use: Use, fill_ml: Int) -> Bool {
  room_ml = use.order.dish.recipe.litres.units * 100
  amount * room_ml <= use.line.amount.units * 1000 * fill_ml
}

// Only the nearest figure may be more than a twentieth under the line's share of the recipe.
pub spec fn is_enough(line: Measured) -> Bool {
  recipe = line.use.order.dish.recipe
  yield_ml = recipe.litres.units * (100 - recipe.cooking_loss)
  share = line.use.line.amount.units * 1000 * line.use.order.servings * recipe.portion_ml
  is_nearest(line) or line.amount * yield_ml * 20 >= share * 19
}

// What these lines of a card take up, in millionths of a third of a ml.
pub spec fn taken_up(lines: [Measured], ingredients: [Ingredient]) -> Int {
  lines.sum(line => line.amount * room.bulk_of_one(line.use.line, ingredients))
}

// The same for the exact shares.
pub spec fn called_for(uses: [Use], ingredients: [Ingredient]) -> Int {
  uses.sum(use => use.amount() * room.bulk_of_one(use.line, ingredients))
}

// It's under its share, and one more step of it would go over the fill line.
spec fn is_held_down(line: Measured, spare: Int, ingredients: [Ingredient]) -> Bool {
  line.amount < line.use.amount()
    and line.precision.step * room.bulk_of_one(line.use.line, ingredients) > spare
}

pub spec fn are_rounded(lines: [Measured], ingredients: [Ingredient], fill_ml: Int) -> Bool {
  spare = fill_ml * 3_000_000 - taken_up(lines, ingredients)
  every line in lines {
    is_measurable(line, ingredients)
      and (is_nearest(line) or is_held_down(line, spare, ingredients))
  }
}

// Rounding down can't overfill a pot, so every line starts there. Then each goes up in its turn, if
// that's nearer and there's room for it under the fill line.
pub fn measure_out(uses: [Use], ingredients: [Ingredient], fill_ml: Size) -> List<Measured> {
  claim result.size == uses.size and every at, line in result { identical(line.use, uses[at]) }
  claim are_rounded(result, ingredients, fill_ml)
  claim if called_for(uses, ingredients) <= fill_ml * 3_000_000 {
    taken_up(result, ingredients) <= fill_ml * 3_000_000
  }

  var lines = List<Measured>(), bulks = List<Size>(), spare = i128(fill_ml) * 3 * one
  for done, use in uses {
    invariant lines.size == done and bulks.size == done
    invariant every at, line in lines {
      identical(line.use, uses[at])
        and bulks[at] == room.bulk_of_one(line.use.line, ingredients)
        and is_measurable(line, ingredients)
        and line.amount <= line.use.amount()
    }

    invariant spare == fill_ml * 3_000_000 - taken_up(lines, ingredients)
    invariant taken_up(lines, ingredients) <= called_for(uses[..done], ingredients)

    ingredient = ingredients.first_where(it => it.id == use.line.ingredient_id)
      else panic("a line has no ingredient")
    precision = precision_of(use, ingredient)
    amount = use.amount() / precision.step * precision.step
    bulk = room.bulk_of(ingredient, use.line.measure)
    lines.push(Measured { use, precision, amount })
    bulks.push(bulk)
    spare -= amount * bulk
  }

  for at in 0..lines.size {
    invariant lines.size == uses.size
    invariant every place, line in lines {
      identical(line.use, uses[place])
        and is_measurable(line, ingredients)
        and if place < at {
          is_nearest(line) or is_held_down(line, spare, ingredients)
        } else {
          line.amount <= line.use.amount()
        }
    }

    invariant spare == fill_ml * 3_000_000 - taken_up(lines, ingredients)
    invariant if called_for(uses, ingredients) <= fill_ml * 3_000_000 { spare >= 0 }

    step = lines[at].precision.step
    if (uses[at].amount() - lines[at].amount) * 2 >= step and step * bulks[at] <= spare {
      lines[at].amount += step
      spare -= step * bulks[at]
    }
  }

  lines
}

// The amount in the ingredient's unit, or none if the measure has no conversion.
pub fn Measured.quantity(self, ingredient: Ingredient) -> Millionths? {
  claim (result is none) == (size_of(ingredient, @use.line.measure) is none)
  claim if @precision == :exact { result == @use.quantity(ingredient) }

  // A cook with scales puts in just what a cook with the measure does.
  claim if @precision != :exact and @amount % @precision.step == 0 {
    if result is some(quantity) and size_of(ingredient, @use.line.measure) is some(each_holds) {
      quantity * 1000 == @amount * each_holds.units
    }
  }

  if @precision == :exact { return @use.quantity(ingredient) }
  @amount * (try size_of(ingredient, @use.line.measure)).units / 1000
}

// `Use.amount` is itself rounded down to a millionth, so this goes back to the recipe as written.
pub proof fn is_within_a_step(line: Measured, ingredients: [Ingredient]) {
  require is_measurable(line, ingredients)

  spec recipe = line.use.order.dish.recipe
  spec yield_ml = recipe.litres.units * (100 - recipe.cooking_loss)
  spec share = line.use.line.amount.units * 1000 * line.use.order.servings * recipe.portion_ml
  claim (line.amount - line.precision.step) * yield_ml < share
  claim share < (line.amount + line.precision.step) * yield_ml
}
