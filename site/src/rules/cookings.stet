// How each dish is cooked, whether rounds.stet or timed.stet finds its pots.
import ./batches { Batch, Obstacle }
import ./plan { Ingredient, Pot }
import ./room { has_room }
import ./servings { Order }

// How one dish is cooked. If it has an obstacle, it has no batches.
pub data Cooking { order: Order, batches: List<Batch> = [], obstacle: Obstacle? = none }

// A dish with too little room takes no pot. Any other gets the batches that `find_batches` returns,
// or the obstacle that it fails with.
pub fn cook(
  order: Order,
  ingredients: [Ingredient],
  find_batches: fn() -> List<Batch> fails Obstacle,
) -> Cooking {
  if room.needed_instead(order.dish.recipe, ingredients) is some(least) {
    return Cooking { order, obstacle: :too_little_room(least) }
  }

  found = find_batches() catch obstacle { return Cooking { order, obstacle } }
  Cooking { order, batches: found }
}

// Too little room comes before any other reason for having no batches.
spec fn has_right_obstacle(cooking: Cooking, pots: [Pot], ingredients: [Ingredient]) -> Bool {
  recipe = cooking.order.dish.recipe
  if has_room(recipe, ingredients) {
    cooking.obstacle == batches.obstacle_to(cooking.order.servings, recipe, pots)
  } else {
    cooking.obstacle is some(:too_little_room(least)) and room.is_least(least, recipe, ingredients)
  }
}

pub spec fn is_sound(cooking: Cooking, pots: [Pot], ingredients: [Ingredient]) -> Bool {
  cooked = cooking.batches.sum(batch => batch.servings)
  recipe = cooking.order.dish.recipe
  has_right_obstacle(cooking, pots, ingredients)
    and (if cooking.obstacle is none {
      cooked == cooking.order.servings
    } else {
      cooking.batches.size == 0
    })
    and every batch in cooking.batches {
      batches.is_safe(batch, recipe, pots) and batch.servings > 0
    }
}

pub spec fn all_batches(cookings: [Cooking]) -> [Batch] {
  cookings.flat_map(cooking => cooking.batches)
}
