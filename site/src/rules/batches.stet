// What a pot can cook of a dish, and how full it's filled. This holds with times and in rounds.
import ./plan { Pot, Recipe }
import ./room { Tenths }

// A dish that would take more potfuls than this is flagged, since nobody could cook from its cards.
pub const max_batches = 200

type Whole = Decimal(0)

// So many servings, cooked together in one pot. potfuls.stet gives it its dish and its number.
pub data Batch { pot: Pot, slot: Slot, servings: Int }

// With no serving hour, a potful has a `turn`, which counts the potfuls, of any dish, that pots of
// its size cook before it. With one, it's `booked` for a time.
pub type Slot = turn(Size) | booked(Booking)

// Its times on and off are in minutes, as in clock.stet.
pub data Booking { pot_number: Int, fire: Int?, starts: Int, ends: Int }

pub type Obstacle = too_little_room(least: Tenths) | no_pot | too_many_batches

// The food is measured at its fullest, before any of it is lost in cooking. Both sides are
// multiplied out, so nothing is rounded.
pub spec fn fits(servings: Int, recipe: Recipe, pot: Pot) -> Bool {
  pot_ml = pot.litres.units * 100
  servings * recipe.portion_ml * 100 * 100 <= pot_ml * pot.fill_line * (100 - recipe.cooking_loss)
}

pub spec fn is_safe(batch: Batch, recipe: Recipe, pots: [Pot]) -> Bool {
  is_hers = pots.has(batch.pot) and batch.pot.count > 0
  is_hers and batch.pot.vessel == recipe.vessel and fits(batch.servings, recipe, batch.pot)
}

// It's -1 if the batch has times instead.
pub spec fn Batch.turn(self) -> Int {
  if @slot is :turn(turn) { turn } else { -1 }
}

spec fn has_pot_for(servings: Int, recipe: Recipe, pots: [Pot]) -> Bool {
  any pot in pots {
    pot.count > 0 and pot.vessel == recipe.vessel and fits(servings, recipe, pot)
  }
}

// A dish goes uncooked only if there's no way to cook it in 200 potfuls.
pub spec fn obstacle_to(servings: Int, recipe: Recipe, pots: [Pot]) -> Obstacle? {
  if servings == 0 { return none }
  if not has_pot_for(1, recipe, pots) { return Obstacle.no_pot }
  if not has_pot_for(servings.ceil_div(200), recipe, pots) { return Obstacle.too_many_batches }
  none
}

// The most servings that one potful can make.
pub fn capacity(pot: Pot, recipe: Recipe) -> Size {
  claim fits(result, recipe, pot) and not fits(result + 1, recipe, pot)

  pot.litres.units * pot.fill_line * (100 - recipe.cooking_loss) / (recipe.portion_ml * 100)
}

pub fn can_cook(pot: Pot, recipe: Recipe) -> Bool {
  pot.count > 0 and pot.vessel == recipe.vessel and capacity(pot, recipe) > 0
}

// Returns the pots that can cook any of the dish, or fails with the reason that it can't be cooked.
pub fn usable_pots(recipe: Recipe, servings: Size, pots: [Pot]) -> List<Pot> {
  usable = pots.filter(pot => can_cook(pot, recipe))
  if usable.is_empty() { fail Obstacle.no_pot }
  if usable.all(pot => capacity(pot, recipe) * max_batches < servings) {
    fail Obstacle.too_many_batches
  }

  usable
}

// The batches are enough for the servings, and none of them could be done without.
pub spec fn are_just_enough(full: [Batch], servings: Int) -> Bool {
  room = full.sum(batch => batch.servings)
  0 < servings <= room and every batch in full { room - batch.servings < servings }
}

// Shares the servings among full pots, so that the last doesn't get a scraping that burns.
pub fn fill_evenly(full: [Batch], servings: Size) -> List<Batch> {
  proved require are_just_enough(full, servings)
  claim result.size == full.size and result.sum(batch => batch.servings) == servings
  claim every at, batch in result {
    identical(batch.pot, full[at].pot)
      and identical(batch.slot, full[at].slot)
      and 0 < batch.servings <= full[at].servings
  }

  capacities = full.map(batch => batch.servings)

  // No pot could be done without, so each gets some of the servings.
  prove capacities.sum() == full.sum(batch => batch.servings)
  prove every room in capacities { capacities.sum() - room < servings }
  shares = share_out(servings, capacities)
  prove every share in shares { share > 0 }
  List.filled_by(full.size, at => Batch { ..full[at], servings: shares[at] })
}

fn share_out(servings: Size, capacities: [Int]) -> List<Int> {
  require 0 < servings <= capacities.sum() and capacities.all(room => room >= 0)
  claim result.size == capacities.size and result.sum() == servings
  claim every at, share in result { share <= capacities[at] }
  claim if every room in capacities { capacities.sum() - room < servings } {
    every share in result { share > 0 }
  }

  shares = Whole.units(servings).split_by_weights(capacities) else panic("the pots have no room")
  shares.map(share => share.units)
}

// Every pot can be on the fire once in each round. Rounds are numbered from 1.
pub fn Batch.round(self) -> Int? {
  claim (result is none) == (@slot is :booked(_))
  claim if result is some(round) { (round - 1) * @pot.count <= @turn() < round * @pot.count }

  if @slot is :turn(turn) { turn / @pot.count + 1 } else { none }
}

// Pots of the same size are told apart by a number. So two turns never come to the same pot in the
// same round.
pub fn Batch.pot_number(self) -> Int {
  claim if @round() is some(round) {
    1 <= result <= @pot.count and @turn() == (round - 1) * @pot.count + result - 1
  }

  claim if @slot is :booked(booking) { result == booking.pot_number }

  match @slot {
    :turn(turn) => turn % @pot.count + 1
    :booked(booking) => booking.pot_number
  }
}

// Potfuls go in order of starting, and then of fire, with no fire last.
pub fn Batch.place(self) -> (Int, Int) {
  match @slot {
    :turn(turn) => (turn / @pot.count, 0)
    :booked(booking) => (booking.starts, booking.fire else Int.max_value())
  }
}

// The number mustn't read as part of a name, since she may have another size called "Iron pot 2".
// A pot that's one of a kind needs none, unless its name looks as if it had one.
pub fn Batch.pot_name(self) -> Text {
  if @pot.count == 1 and not @pot.name.contains(" (no. ") { return @pot.name }
  "{@pot.name} (no. {@pot_number()} of {@pot.count})"
}
