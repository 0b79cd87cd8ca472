// Checks the timed potfuls against a slow, plain reading of the owner's rules, which uses no diary.
import ./batches { Booking }
import ./bookings { Day }
import ./drawn_kitchens { AnyKitchen }
import ./plan { Dish, Pot, Recipe, Vessel }
import ./potfuls { Potful, in_order }
import ./random_edits { Step, example_after }
import ./rounds
import ./servings { Order }
import ./timed

// With few fires and pots, and figures that often tie, the dishes get in one another's way.
type Few = Int where 0 <= it <= 3

data DrawnDish { servings: u8, minutes: u8, keeps: Few, needs_fire: Bool, vessel: Vessel }
data DrawnPot { size: Few, count: Few, is_pan: Few }
data Drawn { dishes: List<DrawnDish>, pots: List<DrawnPot>, more_fires: Few, washing: Few }

fn Drawn.day(self) -> Day {
  Day { serving_hour: 60, fires: @more_fires + 1, washing: @washing * 5 }
}

// A pot holds as many servings as it has litres.
fn Drawn.kitchen(self) -> List<Pot> {
  List.filled_by(min(@pots.size, 5), at => Pot {
    id: at,
    name: "Pot {at}",
    litres: match @pots[at].size {
      0 => 9
      1 => 40
      2 => 45
      else => 100
    },
    fill_line: 100,
    count: @pots[at].count,
    vessel: if @pots[at].is_pan == 3 { :pan } else { :pot },
  })
}

fn Drawn.orders(self) -> List<Order> {
  List.filled_by(min(@dishes.size, 6), at => {
    drawn = @dishes[at]
    recipe = Recipe {
      vessel: drawn.vessel,
      cooking_loss: 0,
      portion_ml: 1000,
      minutes: drawn.minutes % 30 + 1,
      keeps: match drawn.keeps {
        0 => 0
        1 => 0.5
        else => 1
      },
      needs_fire: drawn.needs_fire,
    }

    Order { dish: Dish { id: at, name: "Dish {at}", recipe }, servings: drawn.servings }
  })
}

fn Drawn.potfuls(self) -> List<Potful> {
  in_order(timed.plan_day(@orders(), @kitchen(), [], @day()))
}

fn times(potful: Potful) -> Booking {
  :booked(booking) = potful.batch.slot else panic("a potful has no times")
  booking
}

fn holds(potful: Potful) -> Int {
  (pot, recipe) = (potful.batch.pot, potful.order.dish.recipe)
  pot.litres.units * pot.fill_line * (100 - recipe.cooking_loss) / 100 / recipe.portion_ml
}

fn clashes(pot: Pot, mine: Booking, other: Potful, day: Day) -> Bool {
  theirs = times(other)
  gap = max(mine.starts - theirs.ends, theirs.starts - mine.ends)
  is_same_pot = pot.id == other.batch.pot.id and mine.pot_number == theirs.pot_number
  (is_same_pot and gap < day.washing)
    or (mine.fire is not none and mine.fire == theirs.fire and gap < 0)
}

fn expect_workable(potfuls: [Potful], pots: [Pot], day: Day) {
  for at, potful in potfuls {
    (pot, recipe, booking) = (potful.batch.pot, potful.order.dish.recipe, times(potful))
    expect pots.has(pot) and pot.vessel == recipe.vessel and 1 <= booking.pot_number <= pot.count
    expect (booking.fire is none) != recipe.needs_fire and 1 <= (booking.fire else 1) <= day.fires
    expect booking.ends - booking.starts == recipe.minutes and booking.ends <= day.serving_hour
    expect 0 < potful.batch.servings <= holds(potful)
    expect not potfuls[..at].any(other => clashes(pot, booking, other, day))
  }
}

test "every potful is ready in time, and no fire or pot is wanted twice" (drawn: Drawn) {
  expect_workable(drawn.potfuls(), drawn.kitchen(), drawn.day())
}

fn could_start(potful: Potful, starts: Int, others: [Potful], pots: [Pot], day: Day) -> Bool {
  (own, recipe) = (potful.batch.pot, potful.order.dish.recipe)
  for pot in pots {
    // Two of her entries may be one size of pot under two names.
    if pot.litres != own.litres or pot.vessel != own.vessel { continue }
    for pot_number in 1..=pot.count {
      for number in 1..=day.fires {
        fire: Int? = if recipe.needs_fire { number } else { none }
        moved = Booking { pot_number, fire, starts, ends: starts + recipe.minutes }
        if not others.any(other => clashes(pot, moved, other, day)) { return true }
      }
    }
  }

  false
}

test "no potful could go on later, in any pot of its size" (drawn: Drawn) {
  (potfuls, pots, day) = (drawn.potfuls(), drawn.kitchen(), drawn.day())
  for potful in potfuls {
    others = potfuls.filter(other => other.batch != potful.batch)
    for delay in 0..=day.serving_hour - times(potful).ends {
      expect could_start(potful, times(potful).starts + delay, others, pots, day) == (delay == 0)
    }
  }
}

test "a dish's potfuls add up, are filled evenly, and have none that could be done without" (
  drawn: Drawn,
) {
  potfuls = drawn.potfuls()
  for cooking in rounds.plan_rounds(drawn.orders(), drawn.kitchen(), []) {
    (order, own) = (cooking.order, potfuls.filter(potful => potful.order == cooking.order))
    expect own.sum(potful => potful.batch.servings) == cooking.batches.sum(batch => batch.servings)
    room = own.sum(holds)
    for at, potful in own {
      expect room - holds(potful) < order.servings
      expect (potful.batch.servings * room - order.servings * holds(potful)).abs() < room
      expect potful.number == at + 1 and potful.total == own.size
    }
  }
}

test "a dish's potfuls don't depend on those that choose after it" (drawn: Drawn) {
  (orders, potfuls) = (drawn.orders(), drawn.potfuls())
  for order in orders {
    rank = (order.dish.recipe.keeps, order.dish.id)
    first = orders.filter(other => (other.dish.recipe.keeps, other.dish.id) <= rank)
    expect in_order(timed.plan_day(first, drawn.kitchen(), [], drawn.day()))
      == potfuls.filter(potful => first.has(potful.order))
  }
}

test "potfuls come in order of starting, then of fire, with no fire last" (drawn: Drawn) {
  places = drawn.potfuls().map(potful => (times(potful).starts, times(potful).fire else 100))
  expect places == places.sorted()
}

// The proofs would be content with a panic.
test "any dishes in any kitchen get a workable day, or the same reason as with no times" (
  drawn: AnyKitchen,
  day: Day,
) {
  (orders, pots, ingredients) = (drawn.orders(), drawn.pots(), drawn.ingredients())
  cookings = timed.plan_day(orders, pots, ingredients, day)
  expect cookings.map(it => (it.order, it.obstacle))
    == rounds.plan_rounds(orders, pots, ingredients).map(it => (it.order, it.obstacle))
  expect_workable(in_order(cookings), pots, day)
}

test "the largest figures make a workable day, however long" {
  set_time_limit(120s)
  (fires, count) = each((1, 1), (1, 99), (99, 99))
  day = Day { serving_hour: 0, fires: plan.Fires(fires), washing: 120 }
  pots = [Pot { id: 1, name: "Vat", litres: 1000, fill_line: 100, count: plan.PotCount(count) }]
  dish = Dish { id: 1, name: "Ewa", recipe: Recipe { minutes: 720, keeps: 72 } }
  potfuls =
    in_order(timed.plan_day(List.filled(5, Order { dish, servings: 600_000 }), pots, [], day))
  expect potfuls.size == 1000
  expect times(potfuls[0]).starts
    == if count == 1 { 120 - 1000 * 840 } else if fires == 1 { -1000 * 720 } else { 120 - 11 * 840 }
  expect_workable(potfuls, pots, day)
}

test "whatever she does to the example, its day is workable, and just what waits too long is flagged" (
  steps: List<Step>,
) {
  party = example_after(steps)
  day = bookings.day_of(party) else return
  cookings = timed.plan_day(servings.orders(party), party.pots, party.ingredients, day)
  potfuls = in_order(cookings)
  expect_workable(potfuls, party.pots, Day {
    serving_hour: party.serving_hour else 0,
    fires: party.fires,
    washing: party.washing,
  })

  for cooking in cookings {
    waits = potfuls
      .filter(potful => potful.order == cooking.order)
      .map(potful => day.serving_hour - times(potful).ends)
    too_long = waits.filter(wait => wait * 10 > cooking.order.dish.recipe.keeps.units * 60)
    expect timed.worst_wait(cooking, day) == too_long.max()
  }
}

test "the timetable has each potful once, under its own fire" (drawn: Drawn) {
  potfuls = drawn.potfuls()
  fires: List<Int?> = [1, 2, 3, 4, none]
  expected = fires.map(fire => (fire, potfuls.filter(potful => times(potful).fire == fire)))
  expect timed.by_fire(potfuls) == expected.filter(((_, own)) => not own.is_empty())
}
