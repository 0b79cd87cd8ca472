// Gives the potfuls of one dish their pots, fires and times, working back from the serving hour.
import ./batches { Batch, Booking, capacity, max_batches }
import ./diary { Diary, Kind, Span, Vacancy }
import ./plan { Fires, Plan, Pot, Recipe, TimeOfDay, WashingMinutes }

pub data Day { serving_hour: TimeOfDay, fires: Fires, washing: WashingMinutes }

pub fn day_of(plan: Plan) -> Day? {
  Day { serving_hour: try plan.serving_hour, fires: plan.fires, washing: plan.washing }
}

// It has all of its minutes and is ready in time, in a pot and on a fire that she has.
pub spec fn is_booked(batch: Batch, recipe: Recipe, day: Day) -> Bool {
  :booked(booking) = batch.slot else return false
  booking.starts + recipe.minutes == booking.ends
    and booking.ends <= day.serving_hour
    and 1 <= booking.pot_number <= batch.pot.count
    and match booking.fire {
      some(fire) => recipe.needs_fire and 1 <= fire <= day.fires
      none => not recipe.needs_fire
    }
}

// Whether the potful needs this fire or pot in this minute. Its pot has to be washed afterward.
pub spec fn wants(batch: Batch, kind: Kind, number: Int, minute: Int, day: Day) -> Bool {
  :booked(booking) = batch.slot else return false
  match kind {
    :fire => booking.fire == number and booking.starts <= minute < booking.ends
    :pot(id) => batch.pot.id == id
      and booking.pot_number == number
      and booking.starts <= minute < booking.ends + day.washing
  }
}

// `after` has what `before` had, and these batches, and nothing else.
pub spec fn are_entered(added: [Batch], before: Diary, after: Diary, day: Day) -> Bool {
  every kind: Kind {
    every number: Int {
      every minute: Int {
        after.uses(kind, number, minute)
          == before.uses(kind, number, minute)
            + added.count(batch => wants(batch, kind, number, minute, day))
      }
    }
  }
}

// No pot of this size can go on after `last_start`. Later bookings may push it back further.
data Opening { pot: Pot, last_start: Int }

// Enough full pots for a dish, and the diary with them in it.
data Draft { full: List<Batch>, diary: Diary, first_start: Int }

// Chooses the pots that let the dish start latest, books them, and fills them evenly.
pub fn book(edit diary: Diary, recipe: Recipe, servings: Size, pots: [Pot], day: Day) -> List<Batch> {
  if servings == 0 { return [] }
  just_in_time = day.serving_hour - recipe.minutes
  openings = batches.usable_pots(recipe, servings, pots).map(pot => {
    Opening { pot, last_start: latest_booking(diary, pot, recipe, just_in_time, day).starts }
  })

  // Given all the time that it wants, it uses her largest pots. Then it looks for a later start.
  var best = draft(diary, openings, recipe, servings, Int.min_value(), day)
    else panic("the largest pots take too many potfuls")
  var too_late = just_in_time + 1
  while best.first_start + 1 < too_late {
    earliest = (best.first_start + too_late).floor_div(2)
    match draft(copy diary, copy openings, recipe, servings, earliest, day) {
      some(later) => best = later
      none => too_late = earliest
    }
  }

  diary = take best.diary
  batches.fill_evenly(best.full, servings)
}

// Takes the largest pots first, among those that can go on at `earliest` or later. Since the pots
// get no larger, none could be done without. Since the diary only fills, none could go on later.
fn draft(
  take diary: Diary,
  take openings: List<Opening>,
  recipe: Recipe,
  servings: Size,
  earliest: Int,
  day: Day,
) -> Draft? {
  var full = List<Batch>(), left: Int = servings, first_start: Int = day.serving_hour
  while left > 0 {
    if full.size == max_batches { return none }
    (pot, booking) = try choose(diary, edit openings, recipe, left, earliest, day)
    batch = Batch { pot, slot: :booked(booking), servings: capacity(pot, recipe) }
    enter(edit diary, pot, booking, recipe, day)
    full.push(batch)
    left -= batch.servings
    first_start = min(first_start, booking.starts)
  }

  Draft { full, diary, first_start }
}

// Finds the best opening. Looking in the diary is the slow part, so it only brings up to date those
// that seem best, and drops any that have been pushed back past `earliest`.
fn choose(diary: Diary, edit openings: List<Opening>, recipe: Recipe, left: Int, earliest: Int, day: Day) -> (Pot, Booking)? {
  loop {
    at = try best_opening(openings, recipe, left)
    pot = copy openings[at].pot
    booking = latest_booking(diary, pot, recipe, openings[at].last_start, day)
    if booking.starts < earliest {
      _ = openings.remove(at)
    } else if booking.starts < openings[at].last_start {
      openings[at].last_start = booking.starts
    } else {
      return (pot, booking)
    }
  }
}

// If some pots take all that's left, it's the latest of them, and then the smallest. Otherwise it's
// the largest, and then the latest.
fn best_opening(openings: [Opening], recipe: Recipe, left: Int) -> Int? {
  List.filled_by(openings.size, at => at).min_by(at => {
    spare = capacity(openings[at].pot, recipe) - left
    (max(0, -spare), -openings[at].last_start, spare)
  })
}

// The latest start, up to `last_start`, when a pot of this size and a fire are both free.
fn latest_booking(diary: Diary, pot: Pot, recipe: Recipe, last_start: Int, day: Day) -> Booking {
  var starts = last_start
  loop {
    ends = starts + recipe.minutes
    match diary.vacancy(:pot(pot.id), pot.count, in_pot(starts, recipe, day)) {
      :taken(try_at) => starts = try_at
      :free(pot_number) => {
        if not recipe.needs_fire { return Booking { pot_number, fire: none, starts, ends } }
        match diary.vacancy(:fire, day.fires, on_fire(starts, recipe)) {
          :taken(try_at) => starts = try_at
          :free(fire) => return Booking { pot_number, fire, starts, ends }
        }
      }
    }
  }
}

fn enter(edit diary: Diary, pot: Pot, booking: Booking, recipe: Recipe, day: Day) {
  diary.book(:pot(pot.id), booking.pot_number, in_pot(booking.starts, recipe, day))
  if booking.fire is some(fire) { diary.book(:fire, fire, on_fire(booking.starts, recipe)) }
}

fn in_pot(starts: Int, recipe: Recipe, day: Day) -> Span { Span { starts, minutes: recipe.minutes + day.washing } }

fn on_fire(starts: Int, recipe: Recipe) -> Span { Span { starts, minutes: recipe.minutes } }
