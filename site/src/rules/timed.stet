// Shares the fires and the pots among all the dishes, when there's a serving hour.
import ./batches { Batch }
import ./bookings { Day }
import ./cookings { Cooking, all_batches, cook, is_sound }
import ./diary { Diary, Kind }
import ./plan { Ingredient, Pot, Recipe }
import ./potfuls { Potful }
import ./servings { Order }

// No fire or pot is wanted for two things in any one minute.
pub spec fn never_clash(all: [Batch], day: Day) -> Bool {
  every kind: Kind {
    every number: Int {
      every minute: Int {
        all.count(batch => bookings.wants(batch, kind, number, minute, day)) <= 1
      }
    }
  }
}

spec fn is_timed(cooking: Cooking, pots: [Pot], ingredients: [Ingredient], day: Day) -> Bool {
  is_sound(cooking, pots, ingredients)
    and every batch in cooking.batches { bookings.is_booked(batch, cooking.order.dish.recipe, day) }
}

// The dishes that keep least choose first. The answer is in the order of the menu all the same.
pub fn plan_day(
  orders: [Order],
  pots: [Pot],
  ingredients: [Ingredient],
  day: Day,
) -> List<Cooking> {
  claim result.size == orders.size
  claim every at, cooking in result { identical(cooking.order, orders[at]) }
  claim every cooking in result { is_timed(cooking, pots, ingredients, day) }
  claim never_clash(all_batches(result), day)

  var cookings = orders.map(order => Cooking { order }), diary = Diary()
  choosers = List.filled_by(orders.size, at => at).sorted_by(at => orders[at].dish.recipe.keeps)
  for done, at in choosers {
    invariant every place, cooking in cookings {
      identical(cooking.order, orders[place])
        and if choosers[..done].has(place) {
          is_timed(cooking, pots, ingredients, day)
        } else {
          cooking.batches.size == 0
        }
    }

    invariant is_diary_of(cookings, diary, day)

    cookings[at] = cook_in_time(edit diary, orders[at], pots, ingredients, day)
  }

  proof none_clash(cookings, diary, day)
  cookings
}

// The diary has just what these dishes have booked.
spec fn is_diary_of(cookings: [Cooking], diary: Diary, day: Day) -> Bool {
  every kind: Kind {
    every number: Int {
      every minute: Int {
        diary.uses(kind, number, minute) == cookings.sum(
          it => it.batches.count(batch => bookings.wants(batch, kind, number, minute, day))
        )
      }
    }
  }
}

// A diary never has two things in one minute.
proof fn none_clash(cookings: [Cooking], diary: Diary, day: Day) {
  require is_diary_of(cookings, diary, day)
  claim never_clash(all_batches(cookings), day)

  prove every kind: Kind {
    every number: Int {
      every minute: Int {
        all_batches(cookings).count(batch => bookings.wants(batch, kind, number, minute, day))
          == diary.uses(kind, number, minute)
      }
    }
  } by {
    counts_add_up(cookings, kind, number, minute, day)
  }
}

proof fn counts_add_up(cookings: [Cooking], kind: Kind, number: Int, minute: Int, day: Day) {
  claim all_batches(cookings).count(batch => bookings.wants(batch, kind, number, minute, day))
    == cookings.sum(
      it => it.batches.count(batch => bookings.wants(batch, kind, number, minute, day))
    )

  if cookings.size > 0 {
    counts_add_up(cookings[..cookings.size - 1], kind, number, minute, day)
  }
}

fn cook_in_time(
  edit diary: Diary,
  order: Order,
  pots: [Pot],
  ingredients: [Ingredient],
  day: Day,
) -> Cooking {
  claim identical(result.order, order) and is_timed(result, pots, ingredients, day)
  claim bookings.are_entered(result.batches, old diary, diary, day)

  cook(
    order,
    ingredients,
    () => bookings.book(edit diary, order.dish.recipe, order.servings, pots, day),
  )
}

// The potfuls for each fire that's used, in the order given, and last those that need no fire.
pub fn by_fire(all: [Potful]) -> List<(Int?, List<Potful>)> {
  var found = Map<Int?, List<Potful>>()
  for potful in all {
    if potful.batch.slot is :booked(booking) { found.get_or_insert(booking.fire, []).push(potful) }
  }

  found.map((fire, own) => (fire, own)).sorted_by(((fire, _)) => fire else Int.max_value())
}

// Waiting exactly as long as the dish keeps is allowed. `keeps` counts tenths of an hour.
pub spec fn waits_too_long(batch: Batch, recipe: Recipe, day: Day) -> Bool {
  batch.slot is :booked(booking)
    and (day.serving_hour - booking.ends) * 10 > recipe.keeps.units * 60
}

// The minutes that the potful waits, if that's longer than its dish keeps.
pub fn overlong_wait(batch: Batch, recipe: Recipe, day: Day) -> Int? {
  claim (result is not none) == waits_too_long(batch, recipe, day)
  claim if result is some(wait) {
    batch.slot is :booked(booking) and booking.ends + wait == day.serving_hour
  }

  :booked(booking) = batch.slot else return none
  wait = day.serving_hour - booking.ends
  if wait > recipe.keeping_minutes() { wait } else { none }
}

// The longest that any of the dish's potfuls waits, if that's too long.
pub fn worst_wait(cooking: Cooking, day: Day) -> Int? {
  spec recipe = cooking.order.dish.recipe
  claim (result is not none) == any batch in cooking.batches { waits_too_long(batch, recipe, day) }
  claim if result is some(worst) {
    (any batch in cooking.batches {
      batch.slot is :booked(booking) and booking.ends + worst == day.serving_hour
    })
      and every batch in cooking.batches {
        if batch.slot is :booked(booking) { booking.ends + worst >= day.serving_hour }
      }
  }

  cooking.batches.filter_map(batch => overlong_wait(batch, cooking.order.dish.recipe, day)).max()
}
