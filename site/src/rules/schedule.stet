// Shares the pots among all the dishes.
import ./batches { Batch, Obstacle, Turns }
import ./needs { Millionths, one }
import ./plan { Pot }
import ./servings { Order }

// How one dish is cooked. If it has an obstacle, it has no batches.
pub data Cooking { order: Order, batches: List<Batch> = [], obstacle: Obstacle? = none }

// What goes on one card. It's the dish's potful `number`, from 1, out of `total`.
pub data Potful { order: Order, batch: Batch, number: Int, total: Int }

spec fn is_sound(cooking: Cooking, pots: [Pot]) -> Bool {
  cooked = cooking.batches.sum(batch => batch.servings)
  recipe = cooking.order.dish.recipe
  cooking.obstacle == batches.obstacle_to(cooking.order.servings, recipe, pots)
    and (if cooking.obstacle is none {
      cooked == cooking.order.servings
    } else {
      cooking.batches.size == 0
    })
    and every batch in cooking.batches {
      batches.is_safe(batch, recipe, pots) and batch.servings > 0
    }
}

spec fn all_batches(cookings: [Cooking]) -> [Batch] {
  cookings.flat_map(cooking => cooking.batches)
}

// The dishes choose their pots in the order of the menu.
pub fn schedule(orders: [Order], pots: [Pot]) -> List<Cooking> {
  claim result.size == orders.size
  claim every at, cooking in result { identical(cooking.order, orders[at]) }
  claim every cooking in result { is_sound(cooking, pots) }
  claim batches.are_in_turn(all_batches(result))

  var cookings = List<Cooking>(), turns = Turns()
  for order in orders {
    invariant batches.are_in_turn(all_batches(cookings))
      and batches.are_counted(all_batches(cookings), turns)

    cooking = cook(order, pots, turns)
    take_turns(edit turns, cooking.batches)
    cookings.push(cooking)
  }

  cookings
}

fn take_turns(edit turns: Turns, taken: [Batch]) {
  claim batches.are_counted(taken, turns)
  claim every id: Int { (turns.get(id) else 0) >= ((old turns).get(id) else 0) }

  for batch in taken {
    turns[batch.pot.id] = max(turns.get(batch.pot.id) else 0, batch.turn + 1)
  }
}

fn cook(order: Order, pots: [Pot], turns: Turns) -> Cooking {
  claim identical(result.order, order) and is_sound(result, pots)
  claim batches.are_queued(result.batches, turns)

  split = batches.split(order.dish.recipe, order.servings, pots, turns) catch obstacle {
    return Cooking { order, obstacle }
  }

  Cooking { order, batches: split }
}

// Returns the dish's cards, numbered in the order that they go on the fire.
pub fn Cooking.potfuls(self) -> List<Potful> {
  in_order = @batches.sorted_by(batch => batch.round())
  List.filled_by(in_order.size, at => {
    Potful { order: @order, batch: in_order[at], number: at + 1, total: in_order.size }
  })
}

// The room that the food takes at its fullest.
pub fn Potful.litres(self) -> Millionths {
  recipe = @order.dish.recipe
  needs.scale(one * recipe.litres.units / 10, recipe, @batch.servings)
}

pub fn Potful.pot_litres(self) -> Millionths { one * @batch.pot.litres.units / 10 }

pub fn Potful.percent_full(self) -> Int { Int(@litres() * 100 / @pot_litres()) }
