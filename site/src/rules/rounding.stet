// Rounds the amounts on a card to ones that a cook can measure.
import ./measures { size_of, standard_size }
import ./needs { Millionths, Use, one, quarter }
import ./plan { Ingredient }
import ./room
import ./words { is_same_word }

// An amount is a whole number of steps. The exact ones are in millionths already.
pub table Precision | step: Millionths {
  exact             | 1
  quarters          | quarter
  wholes            | one
}

// One line of a card. `use` has its exact share of the recipe, and `amount` is what goes in the
// pot.
pub data Measured { use: Use, precision: Precision, amount: Millionths }

fn precision_of(use: Use, ingredient: Ingredient) -> Precision {
  measure = use.line.measure
  if use.amount() < one or is_shown_in_metric(measure, ingredient) { return :exact }
  if use.amount() >= 10 * one or is_one_piece(measure, ingredient) { :wholes } else { :quarters }
}

// A card shows a standard measure in its ingredient's unit, so spoons of oil come as ml.
fn is_shown_in_metric(measure: Str, ingredient: Ingredient) -> Bool {
  measures.is_metric(measure)
    or (ingredient.unit == :litre and standard_size(measure, :litre) is not none)
}

fn is_one_piece(measure: Str, ingredient: Ingredient) -> Bool {
  is_same_word(measure, "piece")
    or (ingredient.unit == :piece and size_of(ingredient, measure) == 1)
}

// Rounding down can't overfill a pot, so every line starts there. Then each goes up in its turn, if
// that's nearer and there's room for it under the fill line.
pub fn measure_out(uses: [Use], ingredients: [Ingredient], fill_ml: Size) -> List<Measured> {
  var lines = List<Measured>(), bulks = List<Size>(), spare = i128(fill_ml) * 3 * one
  for use in uses {
    ingredient = ingredients.first_where(it => it.id == use.line.ingredient_id)
      else panic("a line has no ingredient")
    precision = precision_of(use, ingredient)
    amount = use.amount() / precision.step * precision.step
    bulk = room.bulk_of(ingredient, use.line.measure)
    lines.push(Measured { use, precision, amount })
    bulks.push(bulk)
    spare -= amount * bulk
  }

  for at in 0..lines.size {
    step = lines[at].precision.step
    if (uses[at].amount() - lines[at].amount) * 2 >= step and step * bulks[at] <= spare {
      lines[at].amount += step
      spare -= step * bulks[at]
    }
  }

  lines
}

// The amount in the ingredient's unit, or none if the measure has no conversion.
pub fn Measured.quantity(self, ingredient: Ingredient) -> Millionths? {
  if @precision == :exact { return @use.quantity(ingredient) }
  @amount * (try size_of(ingredient, @use.line.measure)).units / 1000
}
