// Rounds one line of a card to an amount that a cook can measure. A line is either lowered or
// raised, and cards.stet chooses which. The claims' terms are in rounding_spec.stet.
import ./measures { size_of, standard_size }
import ./needs { Millionths, Use, one, quarter }
import ./plan { Ingredient }
import ./rounding_spec { can_swell, is_lowered, is_measurable, is_nearest, nearest }
import ./words { is_same_word }

// An amount is a whole number of steps. The exact ones are in millionths already.
pub table Precision | step: Millionths {
  exact             | 1
  quarters          | quarter
  wholes            | one
}

// One line of a card. `use` has its exact share of the recipe, and `amount` is what goes in the
// pot.
pub data Measured { use: Use, precision: Precision, amount: Millionths }

// What a line has unless it's raised. That's its nearest figure, if that isn't above it. Otherwise
// it's the figure below, or its exact share if that would lose more than a twentieth.
pub fn lowered(use: Use, ingredients: [Ingredient]) -> Measured {
  claim identical(result.use, use) and is_lowered(result, ingredients)

  line = to_nearest(use, ingredients)
  if line.amount <= use.amount() { return line }
  recipe = use.order.dish.recipe
  below = line.amount - line.precision.step
  share = needs.millionths(use.line.amount) * use.order.servings * recipe.portion_ml
  if below * recipe.served_ml() * 20 >= share * 19 { return Measured { ..line, amount: below } }
  Measured { use, precision: :exact, amount: use.amount() }
}

// The figure above, if that's the nearest and the pot has room for it. The page can't know what
// swells, so it supposes that the whole potful grows with this one line.
pub fn raised_if_room(use: Use, ingredients: [Ingredient], fill_ml: Size) -> Measured? {
  spec figure = nearest(use, ingredients)
  claim (result is not none) == (figure > use.amount() and can_swell(figure, use, fill_ml))
  claim if result is some(line) {
    identical(line.use, use) and is_measurable(line, ingredients) and is_nearest(line, ingredients)
  }

  line = to_nearest(use, ingredients)
  room_ml = use.order.dish.recipe.litres.units * 100
  has_room = line.amount * room_ml <= needs.millionths(use.line.amount) * fill_ml
  if line.amount > use.amount() and has_room { line } else { none }
}

fn to_nearest(use: Use, ingredients: [Ingredient]) -> Measured {
  claim identical(result.use, use)
  claim is_measurable(result, ingredients) and is_nearest(result, ingredients)

  precision = precision_of(use, ingredient_of(use, ingredients))
  step = precision.step
  Measured { use, precision, amount: (use.amount() + step / 2) / step * step }
}

fn precision_of(use: Use, ingredient: Ingredient) -> Precision {
  measure = use.line.measure
  if use.amount() < one or is_shown_in_metric(measure, ingredient) { return :exact }
  if use.amount() >= 10 * one or is_one_piece(measure, ingredient) { :wholes } else { :quarters }
}

// A card shows a standard measure in its ingredient's unit, so spoons of oil come as ml.
pub fn is_shown_in_metric(measure: Str, ingredient: Ingredient) -> Bool {
  measures.is_metric(measure)
    or (ingredient.unit == :litre and standard_size(measure, :litre) is not none)
}

pub fn is_one_piece(measure: Str, ingredient: Ingredient) -> Bool {
  is_same_word(measure, "piece")
    or (ingredient.unit == :piece and size_of(ingredient, measure) == 1)
}

pub fn ingredient_of(use: Use, ingredients: [Ingredient]) -> read Ingredient {
  ingredients.first_where(it => it.id == use.line.ingredient_id)
    else panic("a line has no ingredient")
}

// The amount in the ingredient's unit, or none if the measure has no conversion.
pub fn Measured.quantity(self, ingredient: Ingredient) -> Millionths? {
  claim (result is none) == (size_of(ingredient, @use.line.measure) is none)
  claim if @precision == :exact { result == @use.quantity(ingredient) }

  // A cook with scales puts in just what a cook with the measure does.
  claim if @precision != :exact and @amount % @precision.step == 0 {
    if result is some(quantity) and size_of(ingredient, @use.line.measure) is some(each_holds) {
      quantity * 1000 == @amount * each_holds.units
    }
  }

  if @precision == :exact { return @use.quantity(ingredient) }
  @amount * (try size_of(ingredient, @use.line.measure)).units / 1000
}
