// What rounding.stet and cards.stet have to do, for their claims. None of this is run.
//
// A line always `is_measurable`, and has one of two amounts. It `is_nearest` if it has its nearest
// figure, and it `is_held_down` if that figure is above it and it has gone without. The other terms
// say which of those a line may be at each stage:
// - At first, it `is_lowered`. It's held down whenever its nearest figure is above it.
// - At last, it `is_rounded`. It's held down only for want of room or of food, and it's above its
//   share only if there's room.
// - In between, a line that has had its turn `is_settled`, which is `is_rounded` by the food that's
//   spare so far. That only gets less, so a settled line ends up rounded.
import ./cards { Card, drawn }
import ./market { Supplies }
import ./measures { size_of }
import ./needs { Use }
import ./plan { Ingredient }
import ./rounding { Measured, ingredient_of, is_one_piece, is_shown_in_metric }

// This is the README's rule again, with its own numbers, so that a slip in the code can't change it
// too.
spec fn step_for(use: Use, ingredients: [Ingredient]) -> Int {
  ingredient = ingredients.first_where(it => it.id == use.line.ingredient_id) else return 1
  measure = use.line.measure
  if use.amount() < 1_000_000 or is_shown_in_metric(measure, ingredient) { return 1 }
  if use.amount() < 10_000_000 and not is_one_piece(measure, ingredient) { return 250_000 }
  1_000_000
}

// It's the exact share, or a figure that the cook can measure on one side of it or the other.
pub spec fn is_measurable(line: Measured, ingredients: [Ingredient]) -> Bool {
  step = line.precision.step
  line.amount % step == 0
    and line.use.amount() - step < line.amount < line.use.amount() + step
    and (line.precision == :exact
      or (step == step_for(line.use, ingredients) and line.amount >= 1_000_000))
}

// A tie goes up.
pub spec fn nearest(use: Use, ingredients: [Ingredient]) -> Int {
  step = step_for(use, ingredients)
  (use.amount() + step / 2) / step * step
}

pub spec fn is_nearest(line: Measured, ingredients: [Ingredient]) -> Bool {
  line.precision.step == step_for(line.use, ingredients)
    and line.amount == nearest(line.use, ingredients)
}

// It's no more than a twentieth under the line's share of the recipe.
spec fn is_enough(amount: Int, use: Use) -> Bool {
  recipe = use.order.dish.recipe
  yield_ml = recipe.litres.units * (100 - recipe.cooking_loss)
  share = use.line.amount.units * 1000 * use.order.servings * recipe.portion_ml
  amount * yield_ml * 20 >= share * 19
}

// Its nearest figure is above. It has the one below if that's enough, and otherwise stays exact.
spec fn is_held_down(line: Measured, ingredients: [Ingredient]) -> Bool {
  above = nearest(line.use, ingredients)
  below = above - step_for(line.use, ingredients)
  above > line.use.amount()
    and if is_enough(below, line.use) {
      line.precision != :exact and line.amount == below
    } else {
      line.precision == :exact
    }
}

// It's no more than its share, and as near to that as the rules allow.
pub spec fn is_lowered(line: Measured, ingredients: [Ingredient]) -> Bool {
  is_measurable(line, ingredients)
    and line.amount <= line.use.amount()
    and (is_nearest(line, ingredients) or is_held_down(line, ingredients))
}

// The recipe would have this much of it, or more, if it filled the pot to the line. So it fits,
// however much it swells.
pub spec fn can_swell(amount: Int, use: Use, fill_ml: Int) -> Bool {
  room_ml = use.order.dish.recipe.litres.units * 100
  amount * room_ml <= use.line.amount.units * 1000 * fill_ml
}

// Raising the line would take more of its ingredient than the cards have `left`.
pub spec fn would_run_short(line: Measured, ingredients: [Ingredient], left: Int) -> Bool {
  size = size_of(ingredient_of(line.use, ingredients), line.use.line.measure) else return false
  had = drawn(line.use.line.ingredient_id, line, ingredients)
  nearest(line.use, ingredients) * size.units > (had + left) * 1000
}

// A line has its nearest figure, unless that's above it and there isn't the room or the food.
pub spec fn is_rounded(
  line: Measured,
  ingredients: [Ingredient],
  fill_ml: Int,
  is_short: Bool,
) -> Bool {
  has_room = can_swell(nearest(line.use, ingredients), line.use, fill_ml)
  is_measurable(line, ingredients)
    and ((is_nearest(line, ingredients) and (line.amount <= line.use.amount() or has_room))
      or (is_held_down(line, ingredients) and (is_short or not has_room)))
}

// It's rounded, where being short of food goes by what's `spare` so far.
pub spec fn is_settled(
  line: Measured,
  ingredients: [Ingredient],
  fill_ml: Int,
  spare: Supplies,
) -> Bool {
  is_short = spare.get(line.use.line.ingredient_id) is some(left)
    and would_run_short(line, ingredients, left)
  is_rounded(line, ingredients, fill_ml, is_short)
}

pub spec fn has_its_lines(card: Card) -> Bool {
  card.lines.size == card.potful.uses().size
    and every at, line in card.lines { identical(line.use, card.potful.uses()[at]) }
}

// No ingredient gains, and none is drawn on past 0.
pub spec fn is_drawn_from(spare: Supplies, before: Supplies) -> Bool {
  every id: Int {
    spare.has(id) == before.has(id)
      and min(0, before.get(id) else 0) <= (spare.get(id) else 0) <= (before.get(id) else 0)
  }
}

// What the card calls for of the ingredient with this id.
pub spec fn on_card(id: Int, card: Card, ingredients: [Ingredient]) -> Int {
  card.lines.sum(line => drawn(id, line, ingredients))
}

pub spec fn on_cards(id: Int, cards: [Card], ingredients: [Ingredient]) -> Int {
  cards.sum(card => on_card(id, card, ingredients))
}

// It's the ingredient that a line with its id gets.
pub spec fn is_among(food: Ingredient, ingredients: [Ingredient]) -> Bool {
  ingredients.first_where(it => it.id == food.id) is some(found) and identical(found, food)
}

// An amount that's under its share weighs no more than the share does, and one that's over no less.
pub proof fn weighs_in_order(line: Measured, ingredients: [Ingredient]) {
  require is_measurable(line, ingredients)

  spec ingredient = ingredient_of(line.use, ingredients)
  claim if line.quantity(ingredient) is some(rounded)
      and line.use.quantity(ingredient) is some(exact) {
    if line.amount <= line.use.amount() { rounded <= exact } else { rounded >= exact }
  }

  if line.precision != :exact
      and size_of(ingredient, line.use.line.measure) is some(size)
      and line.quantity(ingredient) is some(rounded)
      and line.use.quantity(ingredient) is some(exact) {
    recipe = line.use.order.dish.recipe
    yield_ml = recipe.litres.units * (100 - recipe.cooking_loss)
    share = line.use.line.amount.units * 1000 * line.use.order.servings * recipe.portion_ml
    prove rounded * 1000 == line.amount * size.units
    if line.amount <= line.use.amount() {
      prove line.amount * yield_ml <= share
      prove rounded * 1000 * yield_ml <= share * size.units
    } else {
      prove line.amount * yield_ml > share
      prove rounded * 1000 * yield_ml > share * size.units
    }
  }
}

// `Use.amount` is itself rounded down to a millionth, so this goes back to the recipe as written.
pub proof fn is_within_a_step(line: Measured, ingredients: [Ingredient]) {
  require is_measurable(line, ingredients)

  spec recipe = line.use.order.dish.recipe
  spec yield_ml = recipe.litres.units * (100 - recipe.cooking_loss)
  spec share = line.use.line.amount.units * 1000 * line.use.order.servings * recipe.portion_ml
  claim (line.amount - line.precision.step) * yield_ml < share
  claim share < (line.amount + line.precision.step) * yield_ml
}
