// Shares the pots among all the dishes, in rounds, when there's no serving hour.
import ./batches {
  Batch, Obstacle, capacity, fill_evenly, is_safe, max_batches, obstacle_to, usable_pots,
}
import ./cookings { Cooking, all_batches, cook, is_sound }
import ./plan { Ingredient, Pot, Recipe }
import ./servings { Order }

// How many potfuls each size of pot has been given so far, by its id.
type Turns = Map<Int, Size>

// If the two are in pots of one size, `later` has a later turn.
spec fn waits_for(later: Batch, earlier: Batch) -> Bool {
  later.pot.id != earlier.pot.id or later.turn() > earlier.turn()
}

spec fn are_in_turn(batches: [Batch]) -> Bool {
  every later in 0..batches.size {
    every earlier in 0..later { waits_for(batches[later], batches[earlier]) }
  }
}

// The batches take no turn that `turns` has given out already.
spec fn are_queued(batches: [Batch], turns: Turns) -> Bool {
  are_in_turn(batches)
    and every batch in batches { batch.turn() >= (turns.get(batch.pot.id) else 0) }
}

// `turns` has given out these batches' turns.
spec fn are_counted(batches: [Batch], turns: Turns) -> Bool {
  every batch in batches { 0 <= batch.turn() < (turns.get(batch.pot.id) else 0) }
}

// The dishes choose their pots in the order of the menu.
pub fn plan_rounds(orders: [Order], pots: [Pot], ingredients: [Ingredient]) -> List<Cooking> {
  claim result.size == orders.size
  claim every at, cooking in result { identical(cooking.order, orders[at]) }
  claim every cooking in result { is_sound(cooking, pots, ingredients) }
  claim are_in_turn(all_batches(result))
  claim every batch in all_batches(result) { batch.slot is :turn(_) }

  var cookings = List<Cooking>(), turns = Turns()
  for order in orders {
    invariant are_in_turn(all_batches(cookings)) and are_counted(all_batches(cookings), turns)

    cooking = cook_in_turn(order, pots, ingredients, turns)
    take_turns(edit turns, cooking.batches)
    cookings.push(cooking)
  }

  cookings
}

fn take_turns(edit turns: Turns, taken: [Batch]) {
  proved require every batch in taken { batch.slot is :turn(_) }
  claim are_counted(taken, turns)
  claim every id: Int { (turns.get(id) else 0) >= ((old turns).get(id) else 0) }

  for batch in taken {
    if batch.slot is :turn(turn) {
      turns[batch.pot.id] = max(turns.get(batch.pot.id) else 0, turn + 1)
    }
  }
}

fn cook_in_turn(order: Order, pots: [Pot], ingredients: [Ingredient], turns: Turns) -> Cooking {
  claim identical(result.order, order) and is_sound(result, pots, ingredients)
  claim are_queued(result.batches, turns)

  cook(order, ingredients, () => split(order.dish.recipe, order.servings, pots, turns))
}

// Chooses the pots and their turns, and then fills them evenly.
fn split(recipe: Recipe, servings: Size, pots: [Pot], turns: Turns) -> List<Batch> {
  claim succeeds == (obstacle_to(servings, recipe, pots) is none)
  claim if fails :no_pot { obstacle_to(servings, recipe, pots) == Obstacle.no_pot }
  claim if fails :too_many_batches {
    obstacle_to(servings, recipe, pots) == Obstacle.too_many_batches
  }

  claim if succeeds {
    result.sum(batch => batch.servings) == servings and result.size <= 200
  }

  claim if succeeds {
    every batch in result { is_safe(batch, recipe, pots) and batch.servings > 0 }
  }

  claim if succeeds { are_queued(result, turns) }

  if servings == 0 { return [] }
  usable = usable_pots(recipe, servings, pots)
  large = usable.filter(pot => capacity(pot, recipe) * max_batches >= servings)

  // Small pots can finish sooner and yet take too many potfuls, and then it waits for large ones.
  full = full_batches(recipe, servings, usable, turns) catch _ {
    full_batches(recipe, servings, large, turns)
  }

  fill_evenly(full, servings)
}

// Returns enough full pots for the servings. It finishes in the earliest round that it can, and
// then prefers few potfuls, ending with the smallest pot that takes what's left.
fn full_batches(recipe: Recipe, servings: Size, pots: [Pot], earlier: Turns) -> List<Batch> {
  spec are_large = every pot in pots { capacity(pot, recipe) * max_batches >= servings }
  claim if are_large { succeeds }
  claim if succeeds {
    result.sum(batch => batch.servings) >= servings and result.size <= max_batches
  }

  claim if succeeds {
    every batch in result {
      pots.has(batch.pot) and batch.servings == capacity(batch.pot, recipe)
    }
  }

  claim if succeeds { are_queued(result, earlier) }

  // None of them could be done without.
  claim if succeeds {
    every batch in result { result.sum(it => it.servings) - batch.servings < servings }
  }

  rounds = rounds_needed(recipe, servings, pots, earlier)
  var batches = List<Batch>(), turns = copy earlier, left: Int = servings
  while left > 0 {
    invariant if are_large { (servings - left) * max_batches >= batches.size * servings }
    invariant batches.sum(batch => batch.servings) == servings - left
    invariant are_queued(batches, earlier) and are_counted(batches, turns)
    invariant every id: Int { (turns.get(id) else 0) >= (earlier.get(id) else 0) }

    // The pots get no larger, so the last one's spare room is less than any of them holds.
    invariant every batch in batches {
      if left > 0 {
        every pot in pots {
          free_turns(pot, rounds, turns) == 0 or capacity(pot, recipe) <= batch.servings
        }
      } else {
        batch.servings + left > 0
      }
    }

    if batches.size == max_batches { fail Obstacle.too_many_batches }
    free = pots.filter(pot => free_turns(pot, rounds, turns) > 0)
    pot = best_fit(free, recipe, left) else panic("there were too few rounds")
    batches.push(Batch {
      pot,
      slot: :turn(turns.get(pot.id) else 0),
      servings: capacity(pot, recipe),
    })

    turns.get_or_insert(pot.id, 0) += 1
    left -= capacity(pot, recipe)
  }

  batches
}

fn best_fit(pots: [Pot], recipe: Recipe, servings: Int) -> Pot? {
  claim if result is some(best) {
    pots.has(best)
      and (capacity(best, recipe) >= servings
        or every pot in pots { capacity(pot, recipe) <= capacity(best, recipe) })
  }

  pots.min_by(pot => {
    spare = capacity(pot, recipe) - servings
    (spare < 0, spare.abs())
  })
}

fn rounds_needed(recipe: Recipe, servings: Size, pots: [Pot], turns: Turns) -> Int {
  plenty = servings + turns.values().sum()
  plenty.partition_point(rounds => {
    pots.sum(pot => free_turns(pot, rounds, turns) * capacity(pot, recipe)) < servings
  })
}

fn free_turns(pot: Pot, rounds: Int, turns: Turns) -> Int {
  max(0, rounds * pot.count - (turns.get(pot.id) else 0))
}
