// What holds of the cards that the cooks are handed, from the orders on. None of this is run.
import ./batches { Batch }
import ./bookings { Day }
import ./cards { Card }
import ./market { Item }
import ./measures
import ./needs { Use, by_line, by_recipe, in_dish }
import ./plan { Ingredient, Line, Pot, Recipe }
import ./rounding { called_for, can_swell, taken_up }
import ./cookings { Cooking, is_sound }
import ./potfuls { Potful, batch_shares, card_shares, cooking_shares, in_order }
import ./room { has_room }
import ./rounds { plan_rounds }
import ./servings { Order }
import ./timed { never_clash, plan_day }

// Each card is safe, and a dish that can be cooked has all of its servings on its cards.
spec fn are_right(
  cards: [Potful],
  orders: [Order],
  pots: [Pot],
  ingredients: [Ingredient],
) -> Bool {
  (every card in cards {
    batches.is_safe(card.batch, card.order.dish.recipe, pots) and card.batch.servings > 0
  })
    and (every dish_id: Int {
      potfuls.on_cards(dish_id, cards) == to_cook(dish_id, orders, pots, ingredients)
    })
}

spec fn to_cook(dish_id: Int, orders: [Order], pots: [Pot], ingredients: [Ingredient]) -> Int {
  orders.sum(order => {
    can_cook = has_room(order.dish.recipe, ingredients)
      and batches.obstacle_to(order.servings, order.dish.recipe, pots) is none
    if order.dish.id == dish_id and can_cook { order.servings } else { 0 }
  })
}

// From the orders to the cards that the cooks are handed.
pub proof fn rounds_keep_the_rules(orders: [Order], pots: [Pot], ingredients: [Ingredient]) {
  claim if plan_rounds(orders, pots, ingredients) returns cookings {
    if in_order(cookings) returns cards {
      are_right(cards, orders, pots, ingredients)
        and cards.all_distinct(card => (card.batch.pot.id, card.batch.turn()))
        and every card in cards { card.batch.slot is :turn(_) }
    }
  }
}

// The exact shares fit.
spec fn shares_fit(card: Potful, ingredients: [Ingredient]) -> Bool {
  fill_ml = card.batch.pot.litres.units * card.batch.pot.fill_line
  called_for(card.uses(), ingredients) <= fill_ml * 3_000_000
}

proof fn safe_shares_fit(card: Potful, ingredients: [Ingredient]) {
  require has_room(card.order.dish.recipe, ingredients) and card.batch.servings > 0
  require batches.fits(card.batch.servings, card.order.dish.recipe, card.batch.pot)
  claim shares_fit(card, ingredients)

  recipe = card.order.dish.recipe
  wanted_ml = card.batch.servings * recipe.portion_ml
  kept = 100 - recipe.cooking_loss
  bulk = called_for(card.uses(), ingredients)
  exact = card.uses().map(use => rounding.Measured { use, precision: :exact, amount: use.amount() })
  rounding.bulks_scale(exact, recipe.litres.units * kept, wanted_ml, ingredients)
  prove exact.map(line => line.use.line) == recipe.lines
  prove bulk == rounding.taken_up(exact, ingredients)
  prove bulk * kept * recipe.litres.units <= wanted_ml * 300_000_000 * recipe.litres.units
}

// That's whatever room a recipe claims. promises.stet goes on to the rounded amounts.
pub proof fn no_card_overflows(orders: [Order], pots: [Pot], ingredients: [Ingredient]) {
  claim if plan_rounds(orders, pots, ingredients) returns cookings {
    if in_order(cookings) returns cards {
      every card in cards { shares_fit(card, ingredients) }
    }
  }

  if plan_rounds(orders, pots, ingredients) returns cookings {
    if in_order(cookings) returns cards {
      prove every card in cards { shares_fit(card, ingredients) } by {
        safe_shares_fit(card, ingredients)
      }
    }
  }
}

// From the orders to the cards that the cooks are handed.
pub proof fn times_keep_the_rules(
  orders: [Order],
  pots: [Pot],
  ingredients: [Ingredient],
  day: Day,
) {
  claim if plan_day(orders, pots, ingredients, day) returns cookings {
    if in_order(cookings) returns all {
      are_right(all, orders, pots, ingredients)
        and never_clash(all.map(card => card.batch), day)
        and every card in all {
          bookings.is_booked(card.batch, card.order.dish.recipe, day)
            and shares_fit(card, ingredients)
        }
    }
  }

  if plan_day(orders, pots, ingredients, day) returns cookings {
    if in_order(cookings) returns all {
      prove are_right(all, orders, pots, ingredients)
      prove never_clash(all.map(card => card.batch), day)
      prove every card in all { shares_fit(card, ingredients) } by {
        safe_shares_fit(card, ingredients)
      }
    }
  }
}

// No amount is more than its recipe would have if it filled the pot, and together they fit.
spec fn is_under_the_line(card: Card, ingredients: [Ingredient]) -> Bool {
  fill_ml = card.potful.batch.pot.litres.units * card.potful.batch.pot.fill_line
  (every line in card.lines { can_swell(line.amount, line.use, fill_ml) })
    and taken_up(card.lines, ingredients) <= fill_ml * 3_000_000
}

// The list rounds down after allowing for trimming, and so may be out by one millionth.
spec fn is_covered(item: Item, all: [Card], ingredients: [Ingredient]) -> Bool {
  (item.to_buy > 0 and item.lots.size == 0)
    or cards.on_cards(item.ingredient.id, all, ingredients) <= market.supply_of(item) + 1
}

spec fn are_kept(cookings: [Cooking], orders: [Order], ingredients: [Ingredient]) -> Bool {
  if market.shopping_list(ingredients, orders) returns items {
    if market.supplies(items) returns supplies {
      if in_order(cookings) returns potfuls {
        if cards.measure_out(potfuls, ingredients, supplies) returns all {
          (every card in all { is_under_the_line(card, ingredients) })
            and every item in items { is_covered(item, all, ingredients) }
        }
      }
    }
  }
}

pub proof fn cards_fit_and_are_covered(
  orders: [Order],
  pots: [Pot],
  ingredients: [Ingredient],
  day: Day,
) {
  require ingredients.all_distinct(it => it.id)
  claim if plan_rounds(orders, pots, ingredients) returns cookings {
    are_kept(cookings, orders, ingredients)
  }

  claim if plan_day(orders, pots, ingredients, day) returns cookings {
    are_kept(cookings, orders, ingredients)
  }

  if plan_rounds(orders, pots, ingredients) returns cookings {
    sound_cookings_keep_them(cookings, orders, pots, ingredients)
  }

  if plan_day(orders, pots, ingredients, day) returns cookings {
    sound_cookings_keep_them(cookings, orders, pots, ingredients)
  }
}

proof fn sound_cookings_keep_them(
  cookings: [Cooking],
  orders: [Order],
  pots: [Pot],
  ingredients: [Ingredient],
) {
  require ingredients.all_distinct(it => it.id) and cookings.size == orders.size
  require every at, cooking in cookings {
    identical(cooking.order, orders[at]) and is_sound(cooking, pots, ingredients)
  }

  claim are_kept(cookings, orders, ingredients)

  if market.shopping_list(ingredients, orders) returns items {
    if market.supplies(items) returns supplies {
      if in_order(cookings) returns potfuls {
        if cards.measure_out(potfuls, ingredients, supplies) returns all {
          prove every card in all { is_under_the_line(card, ingredients) } by {
            rounded_card_fits(card, ingredients)
          }

          prove every item in items { is_covered(item, all, ingredients) } by {
            prove ingredients.has(item.ingredient)
            prove cards.is_among(item.ingredient, ingredients)
            shares_are_listed(item.ingredient, cookings)
            prove cookings.sum(it => in_dish(item.ingredient, it.order)) == item.need.in_pots
            prove card_shares(item.ingredient, potfuls) <= item.need.in_pots
            list_covers_its_need(item, orders)
          }
        }
      }
    }
  }
}

proof fn rounded_card_fits(card: Card, ingredients: [Ingredient]) {
  spec recipe = card.potful.order.dish.recipe
  spec fill_ml = card.potful.fill_ml()

  require has_room(recipe, ingredients) and cards.has_its_lines(card)
  require card.potful.batch.servings > 0
    and batches.fits(card.potful.batch.servings, recipe, card.potful.batch.pot)
  require every line in card.lines { cards.is_rounded(line, ingredients, fill_ml, true) }

  claim is_under_the_line(card, ingredients)

  prove every line in card.lines { can_swell(line.amount, line.use, fill_ml) } by {
    share_can_swell(line.use, card.potful.batch.pot)
  }

  rounding.bulks_scale(card.lines, recipe.litres.units * 100, fill_ml, ingredients)
  prove card.lines.map(line => line.use.line) == recipe.lines
}

proof fn share_can_swell(use: Use, pot: Pot) {
  spec recipe = use.order.dish.recipe

  require batches.fits(use.order.servings, recipe, pot)

  claim can_swell(use.amount(), use, pot.litres.units * pot.fill_line)

  kept = 100 - recipe.cooking_loss
  prove use.amount() * recipe.litres.units * 100 * kept
    <= use.line.amount.units * 1000 * pot.litres.units * pot.fill_line * kept
}

proof fn list_covers_its_need(item: Item, orders: [Order]) {
  require market.is_added_up(item, orders) and market.is_rounded_up(item)
  claim item.lacks_market_measure() or item.need.in_pots <= market.supply_of(item) + 1
}

proof fn floors_add_up(one: Int, a: Int, b: Int, divisor: Int) {
  require divisor > 0
  claim (one * a).floor_div(divisor) + (one * b).floor_div(divisor)
    <= (one * (a + b)).floor_div(divisor)
}

// Each is rounded down, so two parts come to no more than their whole.
proof fn parts_fit_whole(food: Ingredient, lines: [Line], recipe: Recipe, a: Int, b: Int) {
  claim lines.sum(line => by_line(food, line, recipe, a))
      + lines.sum(line => by_line(food, line, recipe, b))
    <= lines.sum(line => by_line(food, line, recipe, a + b))

  if lines.size > 0 {
    last = lines[lines.size - 1]
    parts_fit_whole(food, lines[..lines.size - 1], recipe, a, b)
    if measures.size_of(food, last.measure) is some(size) {
      floors_add_up(last.amount.units * size.units * recipe.portion_ml, a, b, recipe.served_ml())
    }
  }
}

proof fn batches_fit_dish(food: Ingredient, all: [Batch], recipe: Recipe) {
  claim all.sum(batch => by_recipe(food, recipe, batch.servings))
    <= by_recipe(food, recipe, all.sum(batch => batch.servings))

  if all.size > 0 {
    rest = all[..all.size - 1]
    batches_fit_dish(food, rest, recipe)
    parts_fit_whole(
      food,
      recipe.lines,
      recipe,
      rest.sum(batch => batch.servings),
      all[all.size - 1].servings,
    )
  }
}

// The potfuls' exact shares of an ingredient come to no more than their dishes' do.
proof fn shares_are_listed(food: Ingredient, cookings: [Cooking]) {
  require every cooking in cookings {
    cooking.batches.size == 0 or cooking.batches.sum(it => it.servings) == cooking.order.servings
  }

  claim batch_shares(food, cookings) <= cookings.sum(it => in_dish(food, it.order))

  prove every cooking in cookings {
    cooking_shares(food, cooking) <= in_dish(food, cooking.order)
  } by {
    batches_fit_dish(food, cooking.batches, cooking.order.dish.recipe)
    needs.is_by_recipe(food, cooking.order)
  }
}
