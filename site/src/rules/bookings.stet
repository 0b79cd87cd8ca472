// Gives the potfuls of one dish their pots, fires and times, working back from the serving hour.
import ./batches { Batch, Booking, Obstacle, capacity, max_batches }
import ./diary { Diary, Kind, Span, Vacancy }
import ./plan { Fires, Plan, Pot, Recipe, TimeOfDay, WashingMinutes }

pub data Day { serving_hour: TimeOfDay, fires: Fires, washing: WashingMinutes }

pub fn day_of(plan: Plan) -> Day? {
  Day { serving_hour: try plan.serving_hour, fires: plan.fires, washing: plan.washing }
}

// It has all of its minutes and is ready in time, in a pot and on a fire that she has.
pub spec fn is_booked(batch: Batch, recipe: Recipe, day: Day) -> Bool {
  batch.slot is :booked(booking) and is_proper(booking, batch.pot, recipe, day)
}

spec fn is_proper(booking: Booking, pot: Pot, recipe: Recipe, day: Day) -> Bool {
  booking.starts + recipe.minutes == booking.ends
    and booking.ends <= day.serving_hour
    and 1 <= booking.pot_number <= pot.count
    and match booking.fire {
      some(fire) => recipe.needs_fire and 1 <= fire <= day.fires
      none => not recipe.needs_fire
    }
}

// Whether the potful needs this fire or pot in this minute. Its pot has to be washed afterward.
pub spec fn wants(batch: Batch, kind: Kind, number: Int, minute: Int, day: Day) -> Bool {
  :booked(booking) = batch.slot else return false
  match kind {
    :fire => booking.fire == number and booking.starts <= minute < booking.ends
    :pot(id) => batch.pot.id == id
      and booking.pot_number == number
      and booking.starts <= minute < booking.ends + day.washing
  }
}

// `after` has what `before` had, and these batches, and nothing else.
pub spec fn are_entered(added: [Batch], before: Diary, after: Diary, day: Day) -> Bool {
  every kind: Kind {
    every number: Int {
      every minute: Int {
        after.uses(kind, number, minute)
          == before.uses(kind, number, minute)
            + added.count(batch => wants(batch, kind, number, minute, day))
      }
    }
  }
}

spec fn is_vacant(diary: Diary, booking: Booking, pot: Pot, recipe: Recipe, day: Day) -> Bool {
  diary.is_free(:pot(pot.id), booking.pot_number, booking.starts, recipe.minutes + day.washing)
    and if booking.fire is some(fire) { diary.is_free(:fire, fire, booking.starts, recipe.minutes) }
}

// No pot of this size can go on after `last_start`. Later bookings may push it back further.
data Opening { pot: Pot, last_start: Int }

spec fn are_usable(openings: [Opening], recipe: Recipe, day: Day) -> Bool {
  every it in openings {
    batches.can_cook(it.pot, recipe) and it.last_start + recipe.minutes <= day.serving_hour
  }
}

// Enough full pots for a dish, and the diary with them in it.
data Draft { full: List<Batch>, diary: Diary, first_start: Int }

spec fn is_full(batch: Batch, openings: [Opening], recipe: Recipe, day: Day) -> Bool {
  (any it in openings { identical(it.pot, batch.pot) })
    and batch.servings == capacity(batch.pot, recipe)
    and is_booked(batch, recipe, day)
}

spec fn is_from(
  found: Draft,
  diary: Diary,
  openings: [Opening],
  recipe: Recipe,
  servings: Int,
  day: Day,
) -> Bool {
  batches.are_just_enough(found.full, servings)
    and found.full.size <= max_batches
    and are_entered(found.full, diary, found.diary, day)
    and every batch in found.full { is_full(batch, openings, recipe, day) }
}

// Chooses the pots that let the dish start latest, books them, and fills them evenly.
pub fn book(
  edit diary: Diary,
  recipe: Recipe,
  servings: Size,
  pots: [Pot],
  day: Day,
) -> List<Batch> {
  spec obstacle = batches.obstacle_to(servings, recipe, pots)
  claim succeeds == (obstacle is none)
  claim if fails :no_pot { obstacle == Obstacle.no_pot }
  claim if fails :too_many_batches { obstacle == Obstacle.too_many_batches }
  claim if fails { identical(diary, old diary) } else { are_entered(result, old diary, diary, day) }
  claim if succeeds {
    result.sum(batch => batch.servings) == servings and result.size <= 200
  }

  claim if succeeds {
    every batch in result {
      batches.is_safe(batch, recipe, pots) and batch.servings > 0 and is_booked(batch, recipe, day)
    }
  }

  // No potful could be done without.
  claim if succeeds {
    every batch in result {
      result.sum(it => capacity(it.pot, recipe)) - capacity(batch.pot, recipe) < servings
    }
  }

  if servings == 0 { return [] }
  just_in_time = day.serving_hour - recipe.minutes
  openings = batches.usable_pots(recipe, servings, pots).map(pot => {
    Opening { pot, last_start: latest_booking(diary, pot, recipe, just_in_time, day).starts }
  })

  // Given all the time that it wants, it uses her largest pots. Then it looks for a later start.
  var best = draft(diary, openings, recipe, servings, Int.min_value(), day)
    else panic("the largest pots take too many potfuls")
  var too_late = just_in_time + 1
  while best.first_start + 1 < too_late {
    invariant is_from(best, diary, openings, recipe, servings, day)

    earliest = (best.first_start + too_late).floor_div(2)
    match draft(diary, openings, recipe, servings, earliest, day) {
      some(later) => best = later
      none => too_late = earliest
    }
  }

  filled = batches.fill_evenly(best.full, servings)
  prove filled.sum(it => capacity(it.pot, recipe)) == best.full.sum(it => it.servings)
  diary = take best.diary
  filled
}

// Takes the largest pots first, among those that can go on at `earliest` or later. Since the pots
// get no larger, none could be done without. Since the diary only fills, none could go on later.
fn draft(
  before: Diary,
  offered: List<Opening>,
  recipe: Recipe,
  servings: Size,
  earliest: Int,
  day: Day,
) -> Draft? {
  proved require servings > 0 and are_usable(offered, recipe, day)
  claim if result is some(found) { is_from(found, before, offered, recipe, servings, day) }

  var diary = copy before, openings = copy offered
  var full = List<Batch>(), left: Int = servings, first_start: Int = day.serving_hour
  while left > 0 {
    invariant full.sum(batch => batch.servings) == servings - left and full.size <= max_batches
    invariant are_entered(full, before, diary, day)
    invariant are_usable(openings, recipe, day) and are_among(openings, offered)

    // The pots get no larger, so the last one's spare room is less than any of them holds.
    invariant every batch in full {
      if left > 0 {
        every it in openings { capacity(it.pot, recipe) <= batch.servings }
      } else {
        batch.servings + left > 0
      }
    }

    if full.size == max_batches { return none }
    (pot, booking) = try choose(diary, edit openings, recipe, left, earliest, day)
    batch = Batch { pot, slot: :booked(booking), servings: capacity(pot, recipe) }
    enter(edit diary, batch, recipe, day)
    full.push(batch)
    left -= batch.servings
    first_start = min(first_start, booking.starts)
  }

  Draft { full, diary, first_start }
}

spec fn are_among(openings: [Opening], others: [Opening]) -> Bool {
  every it in openings {
    any other in others { identical(it.pot, other.pot) }
  }
}

// Finds the best opening. Looking in the diary is the slow part, so it only brings up to date those
// that seem best, and drops any that have been pushed back past `earliest`.
fn choose(
  diary: Diary,
  edit openings: List<Opening>,
  recipe: Recipe,
  left: Int,
  earliest: Int,
  day: Day,
) -> (Pot, Booking)? {
  proved require are_usable(openings, recipe, day)
  claim are_usable(openings, recipe, day) and are_among(openings, old openings)
  claim if result is some((pot, booking)) {
    (any it in openings { identical(it.pot, pot) })
      and is_proper(booking, pot, recipe, day)
      and is_vacant(diary, booking, pot, recipe, day)
      and is_enough_or_largest(pot, openings, recipe, left)
  }

  loop {
    invariant are_usable(openings, recipe, day) and are_among(openings, old openings)

    at = try best_opening(openings, recipe, left)
    pot = copy openings[at].pot
    booking = latest_booking(diary, pot, recipe, openings[at].last_start, day)
    if booking.starts < earliest {
      _ = openings.remove(at)
    } else if booking.starts < openings[at].last_start {
      openings[at].last_start = booking.starts
    } else {
      return (pot, booking)
    }
  }
}

spec fn is_enough_or_largest(pot: Pot, openings: [Opening], recipe: Recipe, left: Int) -> Bool {
  capacity(pot, recipe) >= left
    or every it in openings { capacity(it.pot, recipe) <= capacity(pot, recipe) }
}

// If some pots take all that's left, it's the latest of them, and then the smallest. Otherwise it's
// the largest, and then the latest.
fn best_opening(openings: [Opening], recipe: Recipe, left: Int) -> Int? {
  claim if result is some(at) {
    0 <= at < openings.size and is_enough_or_largest(openings[at].pot, openings, recipe, left)
  }

  List.filled_by(openings.size, at => at).min_by(at => {
    spare = capacity(openings[at].pot, recipe) - left
    (max(0, -spare), -openings[at].last_start, spare)
  })
}

// A potful can't start then, for want of a pot of this size or of a fire.
spec fn is_taken(diary: Diary, starts: Int, pot: Pot, recipe: Recipe, day: Day) -> Bool {
  (every number in 1..=pot.count {
    not diary.is_free(:pot(pot.id), number, starts, recipe.minutes + day.washing)
  })
    or (recipe.needs_fire
      and every fire in 1..=day.fires { not diary.is_free(:fire, fire, starts, recipe.minutes) })
}

// The latest start, up to `last_start`, when a pot of this size and a fire are both free.
fn latest_booking(diary: Diary, pot: Pot, recipe: Recipe, last_start: Int, day: Day) -> Booking {
  proved require pot.count > 0 and last_start + recipe.minutes <= day.serving_hour
  claim result.starts <= last_start and is_proper(result, pot, recipe, day)
  claim is_vacant(diary, result, pot, recipe, day)
  claim every later in result.starts + 1..=last_start { is_taken(diary, later, pot, recipe, day) }

  var starts = last_start
  loop {
    invariant starts <= last_start
    invariant every later in starts + 1..=last_start { is_taken(diary, later, pot, recipe, day) }

    ends = starts + recipe.minutes
    match diary.vacancy(:pot(pot.id), pot.count, in_pot(starts, recipe, day)) {
      :taken(try_at) => starts = try_at
      :free(pot_number) => {
        if not recipe.needs_fire { return Booking { pot_number, fire: none, starts, ends } }
        match diary.vacancy(:fire, day.fires, on_fire(starts, recipe)) {
          :taken(try_at) => starts = try_at
          :free(fire) => return Booking { pot_number, fire, starts, ends }
        }
      }
    }
  }
}

fn enter(edit diary: Diary, batch: Batch, recipe: Recipe, day: Day) {
  proved require is_booked(batch, recipe, day)
  proved require batch.slot is :booked(booking)
    and is_vacant(diary, booking, batch.pot, recipe, day)
  claim are_entered([batch], old diary, diary, day)

  :booked(booking) = batch.slot else panic("a potful has no times")
  diary.book(:pot(batch.pot.id), booking.pot_number, in_pot(booking.starts, recipe, day))
  if booking.fire is some(fire) { diary.book(:fire, fire, on_fire(booking.starts, recipe)) }
}

fn in_pot(starts: Int, recipe: Recipe, day: Day) -> Span {
  Span { starts, minutes: recipe.minutes + day.washing }
}

fn on_fire(starts: Int, recipe: Recipe) -> Span { Span { starts, minutes: recipe.minutes } }
