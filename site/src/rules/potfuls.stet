// The party's potfuls, numbered and put in order, with times or in rounds.
import ./batches { Batch }
import ./cookings { Cooking, all_batches }
import ./needs { Millionths, Use, one }
import ./plan { Ingredient }
import ./servings { Order }

// A batch of a dish, which is its potful `number`, from 1, out of `total`. cards.stet makes a card
// of it, by rounding its amounts.
pub data Potful { order: Order, batch: Batch, number: Int, total: Int }

// Returns the potfuls as they're shown, which is by round, or by start and then by fire.
pub fn in_order(cookings: [Cooking]) -> List<Potful> {
  claim every potful in result {
    any cooking in cookings {
      identical(potful.order, cooking.order) and cooking.batches.has(potful.batch)
    }
  }

  claim is_permutation(result.map(potful => potful.batch), all_batches(cookings))
  claim every dish_id: Int {
    servings_in(dish_id, result) == cookings.sum(cooking => servings_cooked(dish_id, cooking))
  }

  claim every food: Ingredient {
    food_in(food, result) == cookings.sum(cooking => food_cooked(food, cooking))
  }

  var potfuls = List<Potful>()
  for at, cooking in cookings {
    invariant every dish_id: Int {
      servings_in(dish_id, potfuls) == cookings[..at].sum(it => servings_cooked(dish_id, it))
    }

    potfuls.append(numbered(cooking))
  }

  potfuls.sorted_by(potful => potful.batch.place())
}

// Returns the dish's potfuls, numbered in the order that they go on the fire.
fn numbered(cooking: Cooking) -> List<Potful> {
  claim is_permutation(result.map(potful => potful.batch), cooking.batches)
  claim every at, potful in result {
    identical(potful.order, cooking.order)
      and potful.number == at + 1
      and potful.total == result.size
  }

  claim every dish_id: Int {
    servings_in(dish_id, result) == servings_cooked(dish_id, cooking)
  }

  claim every food: Ingredient { food_in(food, result) == food_cooked(food, cooking) }

  sorted = cooking.batches.sorted_by(batch => batch.place())
  List.filled_by(sorted.size, at => {
    Potful { order: cooking.order, batch: sorted[at], number: at + 1, total: sorted.size }
  })
}

pub spec fn servings_in(dish_id: Int, potfuls: [Potful]) -> Int {
  potfuls.sum(potful => if potful.order.dish.id == dish_id { potful.batch.servings } else { 0 })
}

spec fn servings_cooked(dish_id: Int, cooking: Cooking) -> Int {
  if cooking.order.dish.id == dish_id { cooking.batches.sum(batch => batch.servings) } else { 0 }
}

// The potfuls' exact shares of an ingredient.
pub spec fn food_in(food: Ingredient, potfuls: [Potful]) -> Int {
  potfuls.sum(potful => needs.by_recipe(food, potful.order.dish.recipe, potful.batch.servings))
}

pub spec fn food_cooked(food: Ingredient, cooking: Cooking) -> Int {
  cooking.batches.sum(batch => needs.by_recipe(food, cooking.order.dish.recipe, batch.servings))
}

// The exact shares of the recipe, which are for this potful's servings and not the whole dish's.
pub fn Potful.uses(self) -> List<Use> {
  claim result.map(use => use.line) == @order.dish.recipe.lines
  claim every use in result {
    identical(use.order.dish, @order.dish) and use.order.servings == @batch.servings
  }

  order = Order { dish: @order.dish, servings: @batch.servings }
  order.dish.recipe.lines.map(line => Use { order, line })
}

pub fn Potful.fill_ml(self) -> Size { @batch.pot.litres.units * @batch.pot.fill_line }

// The room that the food takes at its fullest.
pub fn Potful.litres(self) -> Millionths {
  claim needs.is_scaled(
    result,
    @order.dish.recipe.litres.units * 100_000,
    @order.dish.recipe,
    @batch.servings,
  )

  // What the card says is in the pot is never over the fill line.
  claim if batches.fits(@batch.servings, @order.dish.recipe, @batch.pot) {
    result * 100 <= @batch.pot.litres.units * 100_000 * @batch.pot.fill_line
  }

  recipe = @order.dish.recipe
  needs.scale(one * recipe.litres.units / 10, recipe, @batch.servings)
}

pub fn Potful.pot_litres(self) -> Millionths { one * @batch.pot.litres.units / 10 }

pub fn Potful.percent_full(self) -> Int { Int(@litres() * 100 / @pot_litres()) }
