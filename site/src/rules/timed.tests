// The owner's cases. A pot holds 120 servings, and she serves at 2:00 pm.
import ./clock
import ./plan { CookingMinutes, Dish, Fires, KeepingHours, PotCount, Recipe }
import ./potfuls { in_order }

fn dish(name: Str, minutes: CookingMinutes, keeps: KeepingHours, needs_fire: Bool = true) -> Dish {
  Dish { id: 1, name, recipe: Recipe { minutes, keeps, needs_fire } }
}

const rice = dish("Rice", 90, 4)

fn pots(count: PotCount) -> List<Pot> { [Pot { id: 1, name: "Pot", litres: 50, count }] }

fn described(guests: Size, menu: [Dish], kitchen: [Pot], fires: Fires) -> List<Text> {
  orders = menu.map(it => Order { dish: it, servings: guests })
  day = Day { serving_hour: 840, fires, washing: 15 }
  in_order(plan_day(orders, kitchen, [], day)).map(potful => {
    :booked(booking) = potful.batch.slot else panic("a potful has no times")
    times = "{clock.time(booking.starts)} to {clock.time(booking.ends)}"
    "{potful.order.dish.name} {potful.number}: {potful.batch.servings} in {potful.batch.pot_name()}, fire {booking.fire else 0}, {times}"
  })
}

test "a pot is washed between two potfuls of one dish" {
  expect described(300, [rice], pots(1), 4) == [
    "Rice 1: 100 in Pot, fire 1, 9:00 am to 10:30 am",
    "Rice 2: 100 in Pot, fire 1, 10:45 am to 12:15 pm",
    "Rice 3: 100 in Pot, fire 1, 12:30 pm to 2:00 pm",
  ]
}

test "a fire is used again at once, and more fires mean a later start" {
  expect described(300, [rice], pots(3), 1) == [
    "Rice 1: 100 in Pot (no. 1 of 3), fire 1, 9:30 am to 11:00 am",
    "Rice 2: 100 in Pot (no. 2 of 3), fire 1, 11:00 am to 12:30 pm",
    "Rice 3: 100 in Pot (no. 1 of 3), fire 1, 12:30 pm to 2:00 pm",
  ]

  expect described(300, [rice], pots(3), 2) == [
    "Rice 1: 100 in Pot (no. 3 of 3), fire 1, 11:00 am to 12:30 pm",
    "Rice 2: 100 in Pot (no. 1 of 3), fire 1, 12:30 pm to 2:00 pm",
    "Rice 3: 100 in Pot (no. 2 of 3), fire 2, 12:30 pm to 2:00 pm",
  ]

  expect described(300, [rice], pots(3), 3)
    == [1, 2, 3].map(n => "Rice {n}: 100 in Pot (no. {n} of 3), fire {n}, 12:30 pm to 2:00 pm")
}

test "what keeps least is cooked last, and a tie goes to the earlier on the menu" {
  expect described(100, [dish("Stew", 120, 8), rice], pots(2), 1) == [
    "Stew 1: 100 in Pot (no. 2 of 2), fire 1, 10:30 am to 12:30 pm",
    "Rice 1: 100 in Pot (no. 1 of 2), fire 1, 12:30 pm to 2:00 pm",
  ]

  expect described(100, [dish("Stew", 120, 4), rice], pots(2), 1) == [
    "Rice 1: 100 in Pot (no. 2 of 2), fire 1, 10:30 am to 12:00 pm",
    "Stew 1: 100 in Pot (no. 1 of 2), fire 1, 12:00 pm to 2:00 pm",
  ]
}

test "a salad takes a pot but no fire" {
  menu = [rice, dish("Salad", 30, 1, needs_fire: false)]
  expect described(100, menu, pots(2), 1) == [
    "Rice 1: 100 in Pot (no. 2 of 2), fire 1, 12:30 pm to 2:00 pm",
    "Salad 1: 100 in Pot (no. 1 of 2), fire 0, 1:30 pm to 2:00 pm",
  ]

  expect described(100, menu, pots(1), 1) == [
    "Rice 1: 100 in Pot, fire 1, 11:45 am to 1:15 pm",
    "Salad 1: 100 in Pot, fire 0, 1:30 pm to 2:00 pm",
  ]
}

test "of potfuls that start together, one with no fire comes last" {
  expect described(100, [dish("Salad", 90, 1, needs_fire: false), rice], pots(2), 1)
      .map(it => it.first_bytes(4))
    == ["Rice", "Sala"]
}

const large = Pot { id: 1, name: "Large", litres: 100, fill_line: 100 }
const tiny = Pot { id: 2, name: "Tiny", litres: 2, fill_line: 100, count: 50 }

test "small pots aren't used for what the large one has room for" {
  found = described(1800, [rice], [large, tiny], 4)
  expect found.size == 6 and found.all(it => it.contains(": 300 in Large,"))
  expect found[0].ends_with("3:45 am to 5:15 am")
}

test "small pots are used if that lets a dish start later" {
  expect described(306, [rice], [large, tiny], 4) == [
    "Rice 1: 300 in Large, fire 1, 12:30 pm to 2:00 pm",
    "Rice 2: 6 in Tiny (no. 1 of 50), fire 2, 12:30 pm to 2:00 pm",
  ]
}

test "a dish has at most 200 potfuls, and small pots don't keep it from being cooked" {
  expect described(60_000, [rice], [tiny, large], 99).size == 200
  expect described(60_001, [rice], [tiny, large], 99) == []
}
