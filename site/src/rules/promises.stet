// What's promised from the orders on, with times and in rounds. None of this is run. The first
// three promises are about the potfuls, whose amounts are exact, and the last is about their
// rounded cards.
import ./batches { Batch }
import ./bookings { Day }
import ./cards { Card }
import ./cookings { Cooking, is_sound }
import ./market { Item }
import ./measures
import ./needs { Use, by_line, by_recipe, in_dish }
import ./plan { Ingredient, Line, Pot, Recipe }
import ./potfuls { Potful, food_cooked, food_in, in_order, servings_in }
import ./room { bulk_of_ml, bulks_scale, exact_bulk, has_room, measured_bulk }
import ./rounding { Measured }
import ./rounding_spec { can_swell, has_its_lines, is_among, is_rounded, on_cards }
import ./rounds { plan_rounds }
import ./servings { Order }
import ./timed { never_clash, plan_day }

// In rounds, the potfuls are right, and no two have the same turn in a pot.
pub proof fn rounds_keep_the_rules(orders: [Order], pots: [Pot], ingredients: [Ingredient]) {
  claim if plan_rounds(orders, pots, ingredients) returns cookings {
    if in_order(cookings) returns potfuls {
      are_right(potfuls, orders, pots, ingredients)
        and potfuls.all_distinct(potful => (potful.batch.pot.id, potful.batch.turn()))
        and every potful in potfuls { potful.batch.slot is :turn(_) }
    }
  }
}

// With times, the potfuls are right and are ready in time, and no fire or pot is wanted twice.
pub proof fn times_keep_the_rules(
  orders: [Order],
  pots: [Pot],
  ingredients: [Ingredient],
  day: Day,
) {
  claim if plan_day(orders, pots, ingredients, day) returns cookings {
    if in_order(cookings) returns potfuls {
      are_right(potfuls, orders, pots, ingredients)
        and never_clash(potfuls.map(potful => potful.batch), day)
        and every potful in potfuls {
          bookings.is_booked(potful.batch, potful.order.dish.recipe, day)
        }
    }
  }

  if plan_day(orders, pots, ingredients, day) returns cookings {
    if in_order(cookings) returns potfuls {
      prove are_right(potfuls, orders, pots, ingredients)
      prove never_clash(potfuls.map(potful => potful.batch), day)
    }
  }
}

// Each potful is safe, and a dish that can be cooked has all of its servings in its potfuls.
spec fn are_right(
  potfuls: [Potful],
  orders: [Order],
  pots: [Pot],
  ingredients: [Ingredient],
) -> Bool {
  (every potful in potfuls {
    batches.is_safe(potful.batch, potful.order.dish.recipe, pots) and potful.batch.servings > 0
  })
    and (every dish_id: Int {
      servings_in(dish_id, potfuls) == to_cook(dish_id, orders, pots, ingredients)
    })
}

spec fn to_cook(dish_id: Int, orders: [Order], pots: [Pot], ingredients: [Ingredient]) -> Int {
  orders.sum(order => {
    can_cook = has_room(order.dish.recipe, ingredients)
      and batches.obstacle_to(order.servings, order.dish.recipe, pots) is none
    if order.dish.id == dish_id and can_cook { order.servings } else { 0 }
  })
}

// A potful's exact shares are under the fill line, whatever room its recipe says that it takes.
pub proof fn no_potful_overflows(
  orders: [Order],
  pots: [Pot],
  ingredients: [Ingredient],
  day: Day,
) {
  claim if plan_rounds(orders, pots, ingredients) returns cookings {
    all_shares_fit(cookings, ingredients)
  }

  claim if plan_day(orders, pots, ingredients, day) returns cookings {
    all_shares_fit(cookings, ingredients)
  }

  if plan_rounds(orders, pots, ingredients) returns cookings {
    sound_cookings_fit(cookings, pots, ingredients)
  }

  // Times make no difference, since both ways give sound cookings.
  if plan_day(orders, pots, ingredients, day) returns cookings {
    sound_cookings_fit(cookings, pots, ingredients)
  }
}

spec fn all_shares_fit(cookings: [Cooking], ingredients: [Ingredient]) -> Bool {
  if in_order(cookings) returns potfuls {
    every potful in potfuls { shares_fit(potful, ingredients) }
  }
}

spec fn shares_fit(potful: Potful, ingredients: [Ingredient]) -> Bool {
  fill_ml = potful.batch.pot.litres.units * potful.batch.pot.fill_line
  exact_bulk(potful.uses(), ingredients) <= bulk_of_ml(fill_ml)
}

// The cards that the cooks are handed are under the fill line, and the list covers them.
pub proof fn cards_fit_and_are_covered(
  orders: [Order],
  pots: [Pot],
  ingredients: [Ingredient],
  day: Day,
) {
  require ingredients.all_distinct(it => it.id)
  claim if plan_rounds(orders, pots, ingredients) returns cookings {
    make_good_cards(cookings, orders, ingredients)
  }

  claim if plan_day(orders, pots, ingredients, day) returns cookings {
    make_good_cards(cookings, orders, ingredients)
  }

  if plan_rounds(orders, pots, ingredients) returns cookings {
    sound_cookings_make_good_cards(cookings, orders, pots, ingredients)
  }

  if plan_day(orders, pots, ingredients, day) returns cookings {
    sound_cookings_make_good_cards(cookings, orders, pots, ingredients)
  }
}

// No amount is more than its recipe would have if it filled the pot, and together they fit.
spec fn is_under_the_line(card: Card, ingredients: [Ingredient]) -> Bool {
  fill_ml = card.potful.batch.pot.litres.units * card.potful.batch.pot.fill_line
  (every line in card.lines { can_swell(line.amount, line.use, fill_ml) })
    and measured_bulk(card.lines, ingredients) <= bulk_of_ml(fill_ml)
}

// The list rounds down after allowing for trimming, and so may be out by one millionth.
spec fn is_covered(item: Item, all: [Card], ingredients: [Ingredient]) -> Bool {
  (item.to_buy > 0 and item.lots.size == 0)
    or on_cards(item.ingredient.id, all, ingredients) <= market.supply_of(item) + 1
}

spec fn make_good_cards(cookings: [Cooking], orders: [Order], ingredients: [Ingredient]) -> Bool {
  if market.shopping_list(ingredients, orders) returns items {
    if market.supplies(items) returns supplies {
      if in_order(cookings) returns potfuls {
        if cards.measure_out(potfuls, ingredients, supplies) returns all {
          (every card in all { is_under_the_line(card, ingredients) })
            and every item in items { is_covered(item, all, ingredients) }
        }
      }
    }
  }
}

// The rest of this file is the lemmas for those promises.

proof fn sound_cookings_fit(cookings: [Cooking], pots: [Pot], ingredients: [Ingredient]) {
  require every cooking in cookings { is_sound(cooking, pots, ingredients) }
  claim all_shares_fit(cookings, ingredients)

  if in_order(cookings) returns potfuls {
    prove every potful in potfuls { shares_fit(potful, ingredients) } by {
      safe_shares_fit(potful, ingredients)
    }
  }
}

proof fn safe_shares_fit(potful: Potful, ingredients: [Ingredient]) {
  require has_room(potful.order.dish.recipe, ingredients) and potful.batch.servings > 0
  require batches.fits(potful.batch.servings, potful.order.dish.recipe, potful.batch.pot)
  claim shares_fit(potful, ingredients)

  recipe = potful.order.dish.recipe
  wanted_ml = potful.batch.servings * recipe.portion_ml
  kept = 100 - recipe.cooking_loss
  bulk = exact_bulk(potful.uses(), ingredients)
  exact = potful.uses().map(use => Measured { use, precision: :exact, amount: use.amount() })
  bulks_scale(exact, recipe.litres.units * kept, wanted_ml, ingredients)
  prove exact.map(line => line.use.line) == recipe.lines
  prove bulk == measured_bulk(exact, ingredients)
  prove bulk * kept * recipe.litres.units <= bulk_of_ml(wanted_ml * 100) * recipe.litres.units
}

proof fn sound_cookings_make_good_cards(
  cookings: [Cooking],
  orders: [Order],
  pots: [Pot],
  ingredients: [Ingredient],
) {
  require ingredients.all_distinct(it => it.id) and cookings.size == orders.size
  require every at, cooking in cookings {
    identical(cooking.order, orders[at]) and is_sound(cooking, pots, ingredients)
  }

  claim make_good_cards(cookings, orders, ingredients)

  if market.shopping_list(ingredients, orders) returns items {
    if market.supplies(items) returns supplies {
      if in_order(cookings) returns potfuls {
        if cards.measure_out(potfuls, ingredients, supplies) returns all {
          prove every card in all { is_under_the_line(card, ingredients) } by {
            rounded_card_fits(card, ingredients)
          }

          prove every item in items { is_covered(item, all, ingredients) } by {
            prove ingredients.has(item.ingredient)
            prove is_among(item.ingredient, ingredients)
            shares_are_listed(item.ingredient, cookings)
            prove cookings.sum(it => in_dish(item.ingredient, it.order)) == item.need.in_pots
            prove food_in(item.ingredient, potfuls) <= item.need.in_pots
            list_covers_its_need(item, orders)
          }
        }
      }
    }
  }
}

proof fn rounded_card_fits(card: Card, ingredients: [Ingredient]) {
  spec recipe = card.potful.order.dish.recipe
  spec fill_ml = card.potful.fill_ml()

  require has_room(recipe, ingredients) and has_its_lines(card)
  require card.potful.batch.servings > 0
    and batches.fits(card.potful.batch.servings, recipe, card.potful.batch.pot)
  require every line in card.lines { is_rounded(line, ingredients, fill_ml, true) }

  claim is_under_the_line(card, ingredients)

  prove every line in card.lines { can_swell(line.amount, line.use, fill_ml) } by {
    share_can_swell(line.use, card.potful.batch.pot)
  }

  bulks_scale(card.lines, recipe.litres.units * 100, fill_ml, ingredients)
  prove card.lines.map(line => line.use.line) == recipe.lines
}

proof fn share_can_swell(use: Use, pot: Pot) {
  spec recipe = use.order.dish.recipe

  require batches.fits(use.order.servings, recipe, pot)

  claim can_swell(use.amount(), use, pot.litres.units * pot.fill_line)

  kept = 100 - recipe.cooking_loss
  prove use.amount() * recipe.litres.units * 100 * kept
    <= use.line.amount.units * 1000 * pot.litres.units * pot.fill_line * kept
}

proof fn list_covers_its_need(item: Item, orders: [Order]) {
  require market.is_added_up(item, orders) and market.is_rounded_up(item)
  claim item.lacks_market_measure() or item.need.in_pots <= market.supply_of(item) + 1
}

proof fn floors_add_up(one: Int, a: Int, b: Int, divisor: Int) {
  require divisor > 0
  claim (one * a).floor_div(divisor) + (one * b).floor_div(divisor)
    <= (one * (a + b)).floor_div(divisor)
}

// Each is rounded down, so two parts come to no more than their whole.
proof fn parts_fit_whole(food: Ingredient, lines: [Line], recipe: Recipe, a: Int, b: Int) {
  claim lines.sum(line => by_line(food, line, recipe, a))
      + lines.sum(line => by_line(food, line, recipe, b))
    <= lines.sum(line => by_line(food, line, recipe, a + b))

  if lines.size > 0 {
    last = lines[lines.size - 1]
    parts_fit_whole(food, lines[..lines.size - 1], recipe, a, b)
    if measures.size_of(food, last.measure) is some(size) {
      floors_add_up(last.amount.units * size.units * recipe.portion_ml, a, b, recipe.served_ml())
    }
  }
}

proof fn batches_fit_dish(food: Ingredient, all: [Batch], recipe: Recipe) {
  claim all.sum(batch => by_recipe(food, recipe, batch.servings))
    <= by_recipe(food, recipe, all.sum(batch => batch.servings))

  if all.size > 0 {
    rest = all[..all.size - 1]
    batches_fit_dish(food, rest, recipe)
    parts_fit_whole(
      food,
      recipe.lines,
      recipe,
      rest.sum(batch => batch.servings),
      all[all.size - 1].servings,
    )
  }
}

// The potfuls' exact shares of an ingredient come to no more than their dishes' do.
proof fn shares_are_listed(food: Ingredient, cookings: [Cooking]) {
  require every cooking in cookings {
    cooking.batches.size == 0 or cooking.batches.sum(it => it.servings) == cooking.order.servings
  }

  claim cookings.sum(it => food_cooked(food, it)) <= cookings.sum(it => in_dish(food, it.order))

  prove every cooking in cookings {
    food_cooked(food, cooking) <= in_dish(food, cooking.order)
  } by {
    batches_fit_dish(food, cooking.batches, cooking.order.dish.recipe)
    needs.is_by_recipe(food, cooking.order)
  }
}
