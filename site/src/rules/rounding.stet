// Rounds the amounts on a card to ones that a cook can measure.
import ./measures { size_of, standard_size }
import ./needs { Millionths, Use, one, quarter }
import ./plan { Ingredient }
import ./words { is_same_word }

// An amount is a whole number of steps. The exact ones are in millionths already.
pub table Precision | step: Millionths {
  exact             | 1
  quarters          | quarter
  wholes            | one
}

// One line of a card. `use` has its exact share of the recipe, and `amount` is what goes in the
// pot.
pub data Measured { use: Use, precision: Precision, amount: Millionths }

fn precision_of(use: Use, ingredient: Ingredient) -> Precision {
  measure = use.line.measure
  if use.amount() < one or is_shown_in_metric(measure, ingredient) { return :exact }
  if use.amount() >= 10 * one or is_one_piece(measure, ingredient) { :wholes } else { :quarters }
}

// A card shows a standard measure in its ingredient's unit, so spoons of oil come as ml.
fn is_shown_in_metric(measure: Str, ingredient: Ingredient) -> Bool {
  measures.is_metric(measure)
    or (ingredient.unit == :litre and standard_size(measure, :litre) is not none)
}

fn is_one_piece(measure: Str, ingredient: Ingredient) -> Bool {
  is_same_word(measure, "piece")
    or (ingredient.unit == :piece and size_of(ingredient, measure) == 1)
}

// This is the README's rule again, with its own numbers, so that a slip above can't change it too.
spec fn step_for(use: Use, ingredients: [Ingredient]) -> Int {
  ingredient = ingredients.first_where(it => it.id == use.line.ingredient_id) else return 1
  measure = use.line.measure
  if use.amount() < 1_000_000 or is_shown_in_metric(measure, ingredient) { return 1 }
  if use.amount() < 10_000_000 and not is_one_piece(measure, ingredient) { return 250_000 }
  1_000_000
}

// It's the exact share, or a figure that the cook can measure on one side of it or the other.
pub spec fn is_measurable(line: Measured, ingredients: [Ingredient]) -> Bool {
  step = line.precision.step
  line.amount % step == 0
    and line.use.amount() - step < line.amount < line.use.amount() + step
    and (line.precision == :exact
      or (step == step_for(line.use, ingredients) and line.amount >= 1_000_000))
}

// A tie goes up.
pub spec fn nearest(use: Use, ingredients: [Ingredient]) -> Int {
  step = step_for(use, ingredients)
  (use.amount() + step / 2) / step * step
}

pub spec fn is_nearest(line: Measured, ingredients: [Ingredient]) -> Bool {
  line.precision.step == step_for(line.use, ingredients)
    and line.amount == nearest(line.use, ingredients)
}

// It's no more than a twentieth under the line's share of the recipe.
spec fn is_enough(amount: Int, use: Use) -> Bool {
  recipe = use.order.dish.recipe
  yield_ml = recipe.litres.units * (100 - recipe.cooking_loss)
  share = use.line.amount.units * 1000 * use.order.servings * recipe.portion_ml
  amount * yield_ml * 20 >= share * 19
}

// Its nearest figure is above. It has the one below if that's enough, and otherwise stays exact.
pub spec fn is_held_down(line: Measured, ingredients: [Ingredient]) -> Bool {
  above = nearest(line.use, ingredients)
  below = above - step_for(line.use, ingredients)
  above > line.use.amount()
    and if is_enough(below, line.use) {
      line.precision != :exact and line.amount == below
    } else {
      line.precision == :exact
    }
}

pub spec fn is_lowered(line: Measured, ingredients: [Ingredient]) -> Bool {
  is_measurable(line, ingredients)
    and line.amount <= line.use.amount()
    and (is_nearest(line, ingredients) or is_held_down(line, ingredients))
}

// The recipe would have this much of it, or more, if it filled the pot to the line. So it fits,
// however much it swells.
pub spec fn can_swell(amount: Int, use: Use, fill_ml: Int) -> Bool {
  room_ml = use.order.dish.recipe.litres.units * 100
  amount * room_ml <= use.line.amount.units * 1000 * fill_ml
}

pub fn ingredient_of(use: Use, ingredients: [Ingredient]) -> read Ingredient {
  ingredients.first_where(it => it.id == use.line.ingredient_id)
    else panic("a line has no ingredient")
}

fn to_nearest(use: Use, ingredients: [Ingredient]) -> Measured {
  claim identical(result.use, use)
  claim is_measurable(result, ingredients) and is_nearest(result, ingredients)

  precision = precision_of(use, ingredient_of(use, ingredients))
  step = precision.step
  Measured { use, precision, amount: (use.amount() + step / 2) / step * step }
}

// What a line has if it doesn't go up.
pub fn lowered(use: Use, ingredients: [Ingredient]) -> Measured {
  claim identical(result.use, use) and is_lowered(result, ingredients)

  line = to_nearest(use, ingredients)
  if line.amount <= use.amount() { return line }
  recipe = use.order.dish.recipe
  below = line.amount - line.precision.step
  share = needs.millionths(use.line.amount) * use.order.servings * recipe.portion_ml
  if below * recipe.served_ml() * 20 >= share * 19 { return Measured { ..line, amount: below } }
  Measured { use, precision: :exact, amount: use.amount() }
}

// The figure above, if that's the nearest and the pot has room for it. The page can't know what
// swells, so it supposes that the whole potful grows with this one line.
pub fn raised(use: Use, ingredients: [Ingredient], fill_ml: Size) -> Measured? {
  spec figure = nearest(use, ingredients)
  claim (result is not none) == (figure > use.amount() and can_swell(figure, use, fill_ml))
  claim if result is some(line) {
    identical(line.use, use) and is_measurable(line, ingredients) and is_nearest(line, ingredients)
  }

  line = to_nearest(use, ingredients)
  room_ml = use.order.dish.recipe.litres.units * 100
  has_room = line.amount * room_ml <= needs.millionths(use.line.amount) * fill_ml
  if line.amount > use.amount() and has_room { line } else { none }
}

// The amount in the ingredient's unit, or none if the measure has no conversion.
pub fn Measured.quantity(self, ingredient: Ingredient) -> Millionths? {
  claim (result is none) == (size_of(ingredient, @use.line.measure) is none)
  claim if @precision == :exact { result == @use.quantity(ingredient) }

  // A cook with scales puts in just what a cook with the measure does.
  claim if @precision != :exact and @amount % @precision.step == 0 {
    if result is some(quantity) and size_of(ingredient, @use.line.measure) is some(each_holds) {
      quantity * 1000 == @amount * each_holds.units
    }
  }

  if @precision == :exact { return @use.quantity(ingredient) }
  @amount * (try size_of(ingredient, @use.line.measure)).units / 1000
}

// An amount that's under its share weighs no more than the share does, and one that's over no less.
pub proof fn weighs_in_order(line: Measured, ingredients: [Ingredient]) {
  require is_measurable(line, ingredients)

  spec ingredient = ingredient_of(line.use, ingredients)
  claim if line.quantity(ingredient) is some(rounded)
      and line.use.quantity(ingredient) is some(exact) {
    if line.amount <= line.use.amount() { rounded <= exact } else { rounded >= exact }
  }

  if line.precision != :exact
      and size_of(ingredient, line.use.line.measure) is some(size)
      and line.quantity(ingredient) is some(rounded)
      and line.use.quantity(ingredient) is some(exact) {
    recipe = line.use.order.dish.recipe
    yield_ml = recipe.litres.units * (100 - recipe.cooking_loss)
    share = line.use.line.amount.units * 1000 * line.use.order.servings * recipe.portion_ml
    prove rounded * 1000 == line.amount * size.units
    if line.amount <= line.use.amount() {
      prove line.amount * yield_ml <= share
      prove rounded * 1000 * yield_ml <= share * size.units
    } else {
      prove line.amount * yield_ml > share
      prove rounded * 1000 * yield_ml > share * size.units
    }
  }
}

// `Use.amount` is itself rounded down to a millionth, so this goes back to the recipe as written.
pub proof fn is_within_a_step(line: Measured, ingredients: [Ingredient]) {
  require is_measurable(line, ingredients)

  spec recipe = line.use.order.dish.recipe
  spec yield_ml = recipe.litres.units * (100 - recipe.cooking_loss)
  spec share = line.use.line.amount.units * 1000 * line.use.order.servings * recipe.portion_ml
  claim (line.amount - line.precision.step) * yield_ml < share
  claim share < (line.amount + line.precision.step) * yield_ml
}
