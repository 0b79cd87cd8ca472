// Splits the servings of one dish into potfuls.
import ./plan { Pot, Recipe }
import ./room { Tenths }

// A dish that would take more potfuls than this is flagged, since nobody could cook from its cards.
pub const max_batches = 200

type Whole = Decimal(0)

pub data Batch { pot: Pot, slot: Slot, servings: Int }

// With no serving hour, a potful has a `turn`, which counts the potfuls, of any dish, that pots of
// its size cook before it. With one, it's `booked` for a time.
pub type Slot = turn(Size) | booked(Booking)

// Its times on and off are in minutes, as in clock.stet.
pub data Booking { pot_number: Int, fire: Int?, starts: Int, ends: Int }

pub type Obstacle = too_little_room(least: Tenths) | no_pot | too_many_batches

// How many potfuls each size of pot has been given so far, by its id.
pub type Turns = Map<Int, Size>

// The food is measured at its fullest, before any of it is lost in cooking. Both sides are
// multiplied out, so nothing is rounded.
pub spec fn fits(servings: Int, recipe: Recipe, pot: Pot) -> Bool {
  pot_ml = pot.litres.units * 100
  servings * recipe.portion_ml * 100 * 100 <= pot_ml * pot.fill_line * (100 - recipe.cooking_loss)
}

pub spec fn is_safe(batch: Batch, recipe: Recipe, pots: [Pot]) -> Bool {
  is_hers = pots.has(batch.pot) and batch.pot.count > 0
  is_hers and batch.pot.vessel == recipe.vessel and fits(batch.servings, recipe, batch.pot)
}

// It's -1 if the batch has times instead.
pub spec fn Batch.turn(self) -> Int {
  if @slot is :turn(turn) { turn } else { -1 }
}

// If the two are in pots of one size, `later` has a later turn.
pub spec fn waits_for(later: Batch, earlier: Batch) -> Bool {
  later.pot.id != earlier.pot.id or later.turn() > earlier.turn()
}

pub spec fn are_in_turn(batches: [Batch]) -> Bool {
  every later in 0..batches.size {
    every earlier in 0..later { waits_for(batches[later], batches[earlier]) }
  }
}

// The batches take no turn that `turns` has given out already.
pub spec fn are_queued(batches: [Batch], turns: Turns) -> Bool {
  are_in_turn(batches)
    and every batch in batches { batch.turn() >= (turns.get(batch.pot.id) else 0) }
}

// `turns` has given out these batches' turns.
pub spec fn are_counted(batches: [Batch], turns: Turns) -> Bool {
  every batch in batches { 0 <= batch.turn() < (turns.get(batch.pot.id) else 0) }
}

spec fn has_pot_for(servings: Int, recipe: Recipe, pots: [Pot]) -> Bool {
  any pot in pots {
    pot.count > 0 and pot.vessel == recipe.vessel and fits(servings, recipe, pot)
  }
}

// A dish goes uncooked only if there's no way to cook it in 200 potfuls.
pub spec fn obstacle_to(servings: Int, recipe: Recipe, pots: [Pot]) -> Obstacle? {
  if servings == 0 { return none }
  if not has_pot_for(1, recipe, pots) { return Obstacle.no_pot }
  if not has_pot_for(servings.ceil_div(200), recipe, pots) { return Obstacle.too_many_batches }
  none
}

// The most servings that one potful can make.
pub fn capacity(pot: Pot, recipe: Recipe) -> Size {
  claim fits(result, recipe, pot) and not fits(result + 1, recipe, pot)

  pot.litres.units * pot.fill_line * (100 - recipe.cooking_loss) / (recipe.portion_ml * 100)
}

pub fn can_cook(pot: Pot, recipe: Recipe) -> Bool {
  pot.count > 0 and pot.vessel == recipe.vessel and capacity(pot, recipe) > 0
}

// Chooses the pots and their turns, and then fills them evenly.
pub fn split(recipe: Recipe, servings: Size, pots: [Pot], turns: Turns) -> List<Batch> {
  claim succeeds == (obstacle_to(servings, recipe, pots) is none)
  claim if fails :no_pot { obstacle_to(servings, recipe, pots) == Obstacle.no_pot }
  claim if fails :too_many_batches {
    obstacle_to(servings, recipe, pots) == Obstacle.too_many_batches
  }

  claim if succeeds {
    result.sum(batch => batch.servings) == servings and result.size <= 200
  }

  claim if succeeds {
    every batch in result { is_safe(batch, recipe, pots) and batch.servings > 0 }
  }

  claim if succeeds { are_queued(result, turns) }

  if servings == 0 { return [] }
  usable = usable_pots(recipe, servings, pots)
  large = usable.filter(pot => capacity(pot, recipe) * max_batches >= servings)

  // Small pots can finish sooner and yet take too many potfuls, and then it waits for large ones.
  full = full_batches(recipe, servings, usable, turns) catch _ {
    full_batches(recipe, servings, large, turns)
  }

  fill_evenly(full, servings)
}

// Returns the pots that can cook any of the dish, or fails with the reason that it can't be cooked.
pub fn usable_pots(recipe: Recipe, servings: Size, pots: [Pot]) -> List<Pot> {
  usable = pots.filter(pot => can_cook(pot, recipe))
  if usable.is_empty() { fail Obstacle.no_pot }
  if usable.all(pot => capacity(pot, recipe) * max_batches < servings) {
    fail Obstacle.too_many_batches
  }

  usable
}

// The batches are enough for the servings, and none of them could be done without.
pub spec fn are_just_enough(full: [Batch], servings: Int) -> Bool {
  room = full.sum(batch => batch.servings)
  0 < servings <= room and every batch in full { room - batch.servings < servings }
}

// Shares the servings among full pots, so that the last doesn't get a scraping that burns.
pub fn fill_evenly(full: [Batch], servings: Size) -> List<Batch> {
  proved require are_just_enough(full, servings)
  claim result.size == full.size and result.sum(batch => batch.servings) == servings
  claim every at, batch in result {
    identical(batch.pot, full[at].pot)
      and identical(batch.slot, full[at].slot)
      and 0 < batch.servings <= full[at].servings
  }

  capacities = full.map(batch => batch.servings)

  // No pot could be done without, so each gets some of the servings.
  prove capacities.sum() == full.sum(batch => batch.servings)
  prove every room in capacities { capacities.sum() - room < servings }
  shares = share_out(servings, capacities)
  prove every share in shares { share > 0 }
  List.filled_by(full.size, at => Batch { ..full[at], servings: shares[at] })
}

fn share_out(servings: Size, capacities: [Int]) -> List<Int> {
  require 0 < servings <= capacities.sum() and capacities.all(room => room >= 0)
  claim result.size == capacities.size and result.sum() == servings
  claim every at, share in result { share <= capacities[at] }
  claim if every room in capacities { capacities.sum() - room < servings } {
    every share in result { share > 0 }
  }

  shares = Whole.units(servings).split_by_weights(capacities) else panic("the pots have no room")
  shares.map(share => share.units)
}

// Returns enough full pots for the servings. It finishes in the earliest round that it can, and
// then prefers few potfuls, ending with the smallest pot that takes what's left.
fn full_batches(recipe: Recipe, servings: Size, pots: [Pot], earlier: Turns) -> List<Batch> {
  spec are_large = every pot in pots { capacity(pot, recipe) * max_batches >= servings }
  claim if are_large { succeeds }
  claim if succeeds {
    result.sum(batch => batch.servings) >= servings and result.size <= max_batches
  }

  claim if succeeds {
    every batch in result {
      pots.has(batch.pot) and batch.servings == capacity(batch.pot, recipe)
    }
  }

  claim if succeeds { are_queued(result, earlier) }

  // None of them could be done without.
  claim if succeeds {
    every batch in result { result.sum(it => it.servings) - batch.servings < servings }
  }

  rounds = rounds_needed(recipe, servings, pots, earlier)
  var batches = List<Batch>(), turns = copy earlier, left: Int = servings
  while left > 0 {
    invariant if are_large { (servings - left) * max_batches >= batches.size * servings }
    invariant batches.sum(batch => batch.servings) == servings - left
    invariant are_queued(batches, earlier) and are_counted(batches, turns)
    invariant every id: Int { (turns.get(id) else 0) >= (earlier.get(id) else 0) }

    // The pots get no larger, so the last one's spare room is less than any of them holds.
    invariant every batch in batches {
      if left > 0 {
        every pot in pots {
          free_turns(pot, rounds, turns) == 0 or capacity(pot, recipe) <= batch.servings
        }
      } else {
        batch.servings + left > 0
      }
    }

    if batches.size == max_batches { fail Obstacle.too_many_batches }
    free = pots.filter(pot => free_turns(pot, rounds, turns) > 0)
    pot = best_fit(free, recipe, left) else panic("there were too few rounds")
    batches.push(Batch {
      pot,
      slot: :turn(turns.get(pot.id) else 0),
      servings: capacity(pot, recipe),
    })

    turns.get_or_insert(pot.id, 0) += 1
    left -= capacity(pot, recipe)
  }

  batches
}

fn best_fit(pots: [Pot], recipe: Recipe, servings: Int) -> Pot? {
  claim if result is some(best) {
    pots.has(best)
      and (capacity(best, recipe) >= servings
        or every pot in pots { capacity(pot, recipe) <= capacity(best, recipe) })
  }

  pots.min_by(pot => {
    spare = capacity(pot, recipe) - servings
    (spare < 0, spare.abs())
  })
}

fn rounds_needed(recipe: Recipe, servings: Size, pots: [Pot], turns: Turns) -> Int {
  plenty = servings + turns.values().sum()
  plenty.partition_point(rounds => {
    pots.sum(pot => free_turns(pot, rounds, turns) * capacity(pot, recipe)) < servings
  })
}

fn free_turns(pot: Pot, rounds: Int, turns: Turns) -> Int {
  max(0, rounds * pot.count - (turns.get(pot.id) else 0))
}

// Every pot can be on the fire once in each round. Rounds are numbered from 1.
pub fn Batch.round(self) -> Int? {
  claim (result is none) == (@slot is :booked(_))
  claim if result is some(round) { (round - 1) * @pot.count <= @turn() < round * @pot.count }

  if @slot is :turn(turn) { turn / @pot.count + 1 } else { none }
}

// Pots of the same size are told apart by a number. So two turns never come to the same pot in the
// same round.
pub fn Batch.pot_number(self) -> Int {
  claim if @round() is some(round) {
    1 <= result <= @pot.count and @turn() == (round - 1) * @pot.count + result - 1
  }

  claim if @slot is :booked(booking) { result == booking.pot_number }

  match @slot {
    :turn(turn) => turn % @pot.count + 1
    :booked(booking) => booking.pot_number
  }
}

// Cards go in order of starting, and then of fire, with no fire last.
pub fn Batch.place(self) -> (Int, Int) {
  match @slot {
    :turn(turn) => (turn / @pot.count, 0)
    :booked(booking) => (booking.starts, booking.fire else Int.max_value())
  }
}

// The number mustn't read as part of a name, since she may have another size called "Iron pot 2".
// A pot that's one of a kind needs none, unless its name looks as if it had one.
pub fn Batch.pot_name(self) -> Text {
  if @pot.count == 1 and not @pot.name.contains(" (no. ") { return @pot.name }
  "{@pot.name} (no. {@pot_number()} of {@pot.count})"
}
