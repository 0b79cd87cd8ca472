// Shares the fires and the pots among all the dishes, when there's a serving hour.
import ./batches { Batch }
import ./bookings { Day }
import ./diary { Diary, Kind }
import ./plan { Ingredient, Pot, Recipe }
import ./room
import ./schedule { Cooking, Potful }
import ./servings { Order }

// The dishes that keep least choose first. The answer is in the order of the menu all the same.
pub fn plan_day(
  orders: [Order],
  pots: [Pot],
  ingredients: [Ingredient],
  day: Day,
) -> List<Cooking> {
  var cookings = orders.map(order => Cooking { order }), diary = Diary()
  choosers = List.filled_by(orders.size, at => at).sorted_by(at => orders[at].dish.recipe.keeps)
  for at in choosers {
    cookings[at] = cook(edit diary, orders[at], pots, ingredients, day)
  }

  cookings
}

fn cook(
  edit diary: Diary,
  order: Order,
  pots: [Pot],
  ingredients: [Ingredient],
  day: Day,
) -> Cooking {
  least = room.least_room(order.dish.recipe, ingredients)
  if least > order.dish.recipe.litres.units {
    return Cooking { order, obstacle: :too_little_room(least) }
  }

  booked = bookings.book(edit diary, order.dish.recipe, order.servings, pots, day) catch obstacle {
    return Cooking { order, obstacle }
  }

  Cooking { order, batches: booked }
}

// Returns all the cards for the party, in order of starting and then of fire.
pub fn cards(cookings: [Cooking]) -> List<Potful> {
  schedule.potfuls(cookings).sorted_by(card => card.batch.place())
}

// The cards for each fire that's used, in the order given, and last those that need no fire.
pub fn by_fire(all: [Potful]) -> List<(Int?, List<Potful>)> {
  var found = Map<Int?, List<Potful>>()
  for card in all {
    if card.batch.slot is :booked(booking) { found.get_or_insert(booking.fire, []).push(card) }
  }

  found.map((fire, own) => (fire, own)).sorted_by(((fire, _)) => fire else Int.max_value())
}

// Waiting exactly as long as the dish keeps is allowed. `keeps` counts tenths of an hour.
pub spec fn waits_too_long(batch: Batch, recipe: Recipe, day: Day) -> Bool {
  batch.slot is :booked(booking)
    and (day.serving_hour - booking.ends) * 10 > recipe.keeps.units * 60
}

// The minutes that the potful waits, if that's longer than its dish keeps.
pub fn overlong_wait(batch: Batch, recipe: Recipe, day: Day) -> Int? {
  claim (result is not none) == waits_too_long(batch, recipe, day)
  claim if result is some(wait) {
    batch.slot is :booked(booking) and booking.ends + wait == day.serving_hour
  }

  :booked(booking) = batch.slot else return none
  wait = day.serving_hour - booking.ends
  if wait > recipe.keeping_minutes() { wait } else { none }
}

// The longest that any of the dish's potfuls waits, if that's too long.
pub fn worst_wait(cooking: Cooking, day: Day) -> Int? {
  spec recipe = cooking.order.dish.recipe
  claim (result is not none) == any batch in cooking.batches { waits_too_long(batch, recipe, day) }
  claim if result is some(worst) {
    (any batch in cooking.batches {
      batch.slot is :booked(booking) and booking.ends + worst == day.serving_hour
    })
      and every batch in cooking.batches {
        if batch.slot is :booked(booking) { booking.ends + worst >= day.serving_hour }
      }
  }

  cooking.batches.filter_map(batch => overlong_wait(batch, cooking.order.dish.recipe, day)).max()
}
