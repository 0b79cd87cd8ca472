// Shares the pots among all the dishes.
import ./batches { Batch, Obstacle, Turns }
import ./needs { Millionths, Use, one }
import ./plan { Ingredient, Pot, Recipe }
import ./room
import ./rounding { called_for }
import ./servings { Order }

// How one dish is cooked. If it has an obstacle, it has no batches.
pub data Cooking { order: Order, batches: List<Batch> = [], obstacle: Obstacle? = none }

// What goes on one card. It's the dish's potful `number`, from 1, out of `total`.
pub data Potful { order: Order, batch: Batch, number: Int, total: Int }

pub spec fn has_room(recipe: Recipe, ingredients: [Ingredient]) -> Bool {
  room.total_bulk(recipe.lines, ingredients) <= recipe.litres.units * 300_000
}

// Too little room comes before any other reason for having no cards.
spec fn has_right_obstacle(cooking: Cooking, pots: [Pot], ingredients: [Ingredient]) -> Bool {
  recipe = cooking.order.dish.recipe
  if has_room(recipe, ingredients) {
    cooking.obstacle == batches.obstacle_to(cooking.order.servings, recipe, pots)
  } else {
    cooking.obstacle is some(:too_little_room(least)) and room.is_least(least, recipe, ingredients)
  }
}

pub spec fn is_sound(cooking: Cooking, pots: [Pot], ingredients: [Ingredient]) -> Bool {
  cooked = cooking.batches.sum(batch => batch.servings)
  recipe = cooking.order.dish.recipe
  has_right_obstacle(cooking, pots, ingredients)
    and (if cooking.obstacle is none {
      cooked == cooking.order.servings
    } else {
      cooking.batches.size == 0
    })
    and every batch in cooking.batches {
      batches.is_safe(batch, recipe, pots) and batch.servings > 0
    }
}

pub spec fn all_batches(cookings: [Cooking]) -> [Batch] {
  cookings.flat_map(cooking => cooking.batches)
}

// The dishes choose their pots in the order of the menu.
pub fn schedule(orders: [Order], pots: [Pot], ingredients: [Ingredient]) -> List<Cooking> {
  claim result.size == orders.size
  claim every at, cooking in result { identical(cooking.order, orders[at]) }
  claim every cooking in result { is_sound(cooking, pots, ingredients) }
  claim batches.are_in_turn(all_batches(result))
  claim every batch in all_batches(result) { batch.slot is :turn(_) }

  var cookings = List<Cooking>(), turns = Turns()
  for order in orders {
    invariant batches.are_in_turn(all_batches(cookings))
      and batches.are_counted(all_batches(cookings), turns)

    cooking = cook(order, pots, ingredients, turns)
    take_turns(edit turns, cooking.batches)
    cookings.push(cooking)
  }

  cookings
}

fn take_turns(edit turns: Turns, taken: [Batch]) {
  proved require every batch in taken { batch.slot is :turn(_) }
  claim batches.are_counted(taken, turns)
  claim every id: Int { (turns.get(id) else 0) >= ((old turns).get(id) else 0) }

  for batch in taken {
    if batch.slot is :turn(turn) {
      turns[batch.pot.id] = max(turns.get(batch.pot.id) else 0, turn + 1)
    }
  }
}

fn cook(order: Order, pots: [Pot], ingredients: [Ingredient], turns: Turns) -> Cooking {
  claim identical(result.order, order) and is_sound(result, pots, ingredients)
  claim batches.are_queued(result.batches, turns)

  least = room.least_room(order.dish.recipe, ingredients)
  if least > order.dish.recipe.litres.units {
    return Cooking { order, obstacle: :too_little_room(least) }
  }

  split = batches.split(order.dish.recipe, order.servings, pots, turns) catch obstacle {
    return Cooking { order, obstacle }
  }

  Cooking { order, batches: split }
}

// Returns the dish's cards, numbered in the order that they go on the fire.
pub fn Cooking.potfuls(self) -> List<Potful> {
  claim is_permutation(result.map(card => card.batch), @batches)
  claim every at, card in result {
    identical(card.order, @order) and card.number == at + 1 and card.total == result.size
  }

  claim every dish_id: Int {
    on_cards(dish_id, result)
      == if @order.dish.id == dish_id { @batches.sum(batch => batch.servings) } else { 0 }
  }

  claim every food: Ingredient { card_shares(food, result) == @shares(food) }

  sorted = @batches.sorted_by(batch => batch.place())
  List.filled_by(sorted.size, at => {
    Potful { order: @order, batch: sorted[at], number: at + 1, total: sorted.size }
  })
}

// Returns all the cards for the party, dish by dish.
pub fn potfuls(cookings: [Cooking]) -> List<Potful> {
  claim every card in result {
    any cooking in cookings {
      identical(card.order, cooking.order) and cooking.batches.has(card.batch)
    }
  }

  claim is_permutation(result.map(card => card.batch), all_batches(cookings))
  claim every dish_id: Int { on_cards(dish_id, result) == in_batches(dish_id, cookings) }
  claim every food: Ingredient { card_shares(food, result) == batch_shares(food, cookings) }

  var cards = List<Potful>()
  for at, cooking in cookings {
    invariant every dish_id: Int {
      on_cards(dish_id, cards) == in_batches(dish_id, cookings[..at])
    }

    cards.append(cooking.potfuls())
  }

  cards
}

// The same in the order that they're shown, which is by round, or by start and then by fire.
pub fn in_order(cookings: [Cooking]) -> List<Potful> {
  claim every card in result {
    any cooking in cookings {
      identical(card.order, cooking.order) and cooking.batches.has(card.batch)
    }
  }

  claim is_permutation(result.map(card => card.batch), all_batches(cookings))
  claim every dish_id: Int { on_cards(dish_id, result) == in_batches(dish_id, cookings) }
  claim every food: Ingredient { card_shares(food, result) == batch_shares(food, cookings) }

  potfuls(cookings).sorted_by(card => card.batch.place())
}

pub spec fn on_cards(dish_id: Int, cards: [Potful]) -> Int {
  cards.sum(card => if card.order.dish.id == dish_id { card.batch.servings } else { 0 })
}

pub spec fn in_batches(dish_id: Int, cookings: [Cooking]) -> Int {
  cookings.sum(cooking => if cooking.order.dish.id == dish_id {
    cooking.batches.sum(batch => batch.servings)
  } else {
    0
  })
}

// What the cards take of an ingredient, before rounding.
pub spec fn card_shares(food: Ingredient, cards: [Potful]) -> Int {
  cards.sum(card => needs.by_recipe(food, card.order.dish.recipe, card.batch.servings))
}

pub spec fn Cooking.shares(self, food: Ingredient) -> Int {
  @batches.sum(batch => needs.by_recipe(food, @order.dish.recipe, batch.servings))
}

pub spec fn batch_shares(food: Ingredient, cookings: [Cooking]) -> Int {
  cookings.sum(cooking => cooking.shares(food))
}

// The exact shares of the recipe, which are for this potful's servings and not the whole dish's.
pub fn Potful.uses(self) -> List<Use> {
  claim result.map(use => use.line) == @order.dish.recipe.lines
  claim every use in result {
    identical(use.order.dish, @order.dish) and use.order.servings == @batch.servings
  }

  order = Order { dish: @order.dish, servings: @batch.servings }
  order.dish.recipe.lines.map(line => Use { order, line })
}

pub fn Potful.fill_ml(self) -> Size { @batch.pot.litres.units * @batch.pot.fill_line }

// The room that the food takes at its fullest.
pub fn Potful.litres(self) -> Millionths {
  claim needs.is_scaled(
    result,
    @order.dish.recipe.litres.units * 100_000,
    @order.dish.recipe,
    @batch.servings,
  )

  // What the card says is in the pot is never over the fill line.
  claim if batches.fits(@batch.servings, @order.dish.recipe, @batch.pot) {
    result * 100 <= @batch.pot.litres.units * 100_000 * @batch.pot.fill_line
  }

  recipe = @order.dish.recipe
  needs.scale(one * recipe.litres.units / 10, recipe, @batch.servings)
}

pub fn Potful.pot_litres(self) -> Millionths { one * @batch.pot.litres.units / 10 }

pub fn Potful.percent_full(self) -> Int { Int(@litres() * 100 / @pot_litres()) }

// Each card is safe, and a dish that can be cooked has all of its servings on its cards.
pub spec fn are_right(
  cards: [Potful],
  orders: [Order],
  pots: [Pot],
  ingredients: [Ingredient],
) -> Bool {
  (every card in cards {
    batches.is_safe(card.batch, card.order.dish.recipe, pots) and card.batch.servings > 0
  })
    and (every dish_id: Int {
      on_cards(dish_id, cards) == to_cook(dish_id, orders, pots, ingredients)
    })
}

spec fn to_cook(dish_id: Int, orders: [Order], pots: [Pot], ingredients: [Ingredient]) -> Int {
  orders.sum(order => {
    can_cook = has_room(order.dish.recipe, ingredients)
      and batches.obstacle_to(order.servings, order.dish.recipe, pots) is none
    if order.dish.id == dish_id and can_cook { order.servings } else { 0 }
  })
}

// From the orders to the cards that the cooks are handed.
pub proof fn cards_keep_the_rules(orders: [Order], pots: [Pot], ingredients: [Ingredient]) {
  claim if schedule(orders, pots, ingredients) returns cookings {
    if in_order(cookings) returns cards {
      are_right(cards, orders, pots, ingredients)
        and cards.all_distinct(card => (card.batch.pot.id, card.batch.turn()))
        and every card in cards { card.batch.slot is :turn(_) }
    }
  }
}

// The exact shares fit.
pub spec fn is_under_the_line(card: Potful, ingredients: [Ingredient]) -> Bool {
  fill_ml = card.batch.pot.litres.units * card.batch.pot.fill_line
  called_for(card.uses(), ingredients) <= fill_ml * 3_000_000
}

pub proof fn safe_card_is_under_the_line(card: Potful, ingredients: [Ingredient]) {
  require has_room(card.order.dish.recipe, ingredients) and card.batch.servings > 0
  require batches.fits(card.batch.servings, card.order.dish.recipe, card.batch.pot)
  claim is_under_the_line(card, ingredients)

  recipe = card.order.dish.recipe
  wanted_ml = card.batch.servings * recipe.portion_ml
  kept = 100 - recipe.cooking_loss
  bulk = called_for(card.uses(), ingredients)
  exact = card.uses().map(use => rounding.Measured { use, precision: :exact, amount: use.amount() })
  rounding.bulks_scale(exact, recipe.litres.units * kept, wanted_ml, ingredients)
  prove exact.map(line => line.use.line) == recipe.lines
  prove bulk == rounding.taken_up(exact, ingredients)
  prove bulk * kept * recipe.litres.units <= wanted_ml * 300_000_000 * recipe.litres.units
}

// That's whatever room a recipe claims. promises.stet goes on to the rounded amounts.
pub proof fn no_card_overflows(orders: [Order], pots: [Pot], ingredients: [Ingredient]) {
  claim if schedule(orders, pots, ingredients) returns cookings {
    if in_order(cookings) returns cards {
      every card in cards { is_under_the_line(card, ingredients) }
    }
  }

  if schedule(orders, pots, ingredients) returns cookings {
    if in_order(cookings) returns cards {
      prove every card in cards { is_under_the_line(card, ingredients) } by {
        safe_card_is_under_the_line(card, ingredients)
      }
    }
  }
}
