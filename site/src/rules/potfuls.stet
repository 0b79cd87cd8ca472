// The party's potfuls, numbered and put in order, with times or in rounds.
import ./batches { Batch }
import ./cookings { Cooking, all_batches }
import ./needs { Millionths, Use, one }
import ./plan { Ingredient }
import ./servings { Order }

// What goes on one card. It's the dish's potful `number`, from 1, out of `total`.
pub data Potful { order: Order, batch: Batch, number: Int, total: Int }

// Returns the dish's cards, numbered in the order that they go on the fire.
fn numbered(cooking: Cooking) -> List<Potful> {
  claim is_permutation(result.map(card => card.batch), cooking.batches)
  claim every at, card in result {
    identical(card.order, cooking.order) and card.number == at + 1 and card.total == result.size
  }

  claim every dish_id: Int {
    on_cards(dish_id, result)
      == if cooking.order.dish.id == dish_id {
        cooking.batches.sum(batch => batch.servings)
      } else {
        0
      }
  }

  claim every food: Ingredient { card_shares(food, result) == cooking_shares(food, cooking) }

  sorted = cooking.batches.sorted_by(batch => batch.place())
  List.filled_by(sorted.size, at => {
    Potful { order: cooking.order, batch: sorted[at], number: at + 1, total: sorted.size }
  })
}

// Returns all the party's potfuls as they're shown, which is by round, or by start and then by
// fire.
pub fn in_order(cookings: [Cooking]) -> List<Potful> {
  claim every card in result {
    any cooking in cookings {
      identical(card.order, cooking.order) and cooking.batches.has(card.batch)
    }
  }

  claim is_permutation(result.map(card => card.batch), all_batches(cookings))
  claim every dish_id: Int { on_cards(dish_id, result) == in_batches(dish_id, cookings) }
  claim every food: Ingredient { card_shares(food, result) == batch_shares(food, cookings) }

  var cards = List<Potful>()
  for at, cooking in cookings {
    invariant every dish_id: Int {
      on_cards(dish_id, cards) == in_batches(dish_id, cookings[..at])
    }

    cards.append(numbered(cooking))
  }

  cards.sorted_by(card => card.batch.place())
}

pub spec fn on_cards(dish_id: Int, cards: [Potful]) -> Int {
  cards.sum(card => if card.order.dish.id == dish_id { card.batch.servings } else { 0 })
}

pub spec fn in_batches(dish_id: Int, cookings: [Cooking]) -> Int {
  cookings.sum(cooking => if cooking.order.dish.id == dish_id {
    cooking.batches.sum(batch => batch.servings)
  } else {
    0
  })
}

// What the cards take of an ingredient, before rounding.
pub spec fn card_shares(food: Ingredient, cards: [Potful]) -> Int {
  cards.sum(card => needs.by_recipe(food, card.order.dish.recipe, card.batch.servings))
}

pub spec fn cooking_shares(food: Ingredient, cooking: Cooking) -> Int {
  cooking.batches.sum(batch => needs.by_recipe(food, cooking.order.dish.recipe, batch.servings))
}

pub spec fn batch_shares(food: Ingredient, cookings: [Cooking]) -> Int {
  cookings.sum(cooking => cooking_shares(food, cooking))
}

// The exact shares of the recipe, which are for this potful's servings and not the whole dish's.
pub fn Potful.uses(self) -> List<Use> {
  claim result.map(use => use.line) == @order.dish.recipe.lines
  claim every use in result {
    identical(use.order.dish, @order.dish) and use.order.servings == @batch.servings
  }

  order = Order { dish: @order.dish, servings: @batch.servings }
  order.dish.recipe.lines.map(line => Use { order, line })
}

pub fn Potful.fill_ml(self) -> Size { @batch.pot.litres.units * @batch.pot.fill_line }

// The room that the food takes at its fullest.
pub fn Potful.litres(self) -> Millionths {
  claim needs.is_scaled(
    result,
    @order.dish.recipe.litres.units * 100_000,
    @order.dish.recipe,
    @batch.servings,
  )

  // What the card says is in the pot is never over the fill line.
  claim if batches.fits(@batch.servings, @order.dish.recipe, @batch.pot) {
    result * 100 <= @batch.pot.litres.units * 100_000 * @batch.pot.fill_line
  }

  recipe = @order.dish.recipe
  needs.scale(one * recipe.litres.units / 10, recipe, @batch.servings)
}

pub fn Potful.pot_litres(self) -> Millionths { one * @batch.pot.litres.units / 10 }

pub fn Potful.percent_full(self) -> Int { Int(@litres() * 100 / @pot_litres()) }
