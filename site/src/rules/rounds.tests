import ./batches { can_cook }
import ./drawn_kitchens { AnyKitchen, with_own_ids }
import ./plan { Dish }
import ./potfuls { Potful, in_order }

const big = Pot { id: 1, name: "Big", litres: 100, count: 2 }
const small = Pot { id: 2, name: "Small", litres: 25 }

// A serving takes 500 ml in the pot, so the big pot holds 160 and the small one 40.
const rice = Recipe { cooking_loss: 20, portion_ml: 400 }

fn described(servings: Size, turns: Turns = Map()) -> List<Text> {
  split(rice, servings, [small, big], turns)
    .map(batch => "{batch.servings} in {batch.pot_name()}, round {batch.round() else 0}")
}

test "a dish takes the smallest pot that holds it" {
  expect described(0) == []
  expect described(40) == ["40 in Small, round 1"]
  expect described(41) == ["41 in Big (no. 1 of 2), round 1"]
}

test "one serving too many fills two pots evenly" {
  expect described(160) == ["160 in Big (no. 1 of 2), round 1"]
  expect described(161) == ["129 in Big (no. 1 of 2), round 1", "32 in Small, round 1"]
}

test "a busy pot is used again in the next round" {
  var turns = Turns()
  turns[big.id] = 2
  expect described(40, turns) == ["40 in Small, round 1"]
  expect described(100, turns) == ["100 in Big (no. 1 of 2), round 2"]
}

test "a dish that no pot suits is refused" {
  unsuitable =
    each(Pot { ..big, count: 0 }, Pot { ..big, vessel: :pan }, Pot { ..big, litres: 0.6 })
  expect split(rice, 1, [unsuitable], Map()) fails :no_pot
}

test "there's a limit to a dish's potfuls" {
  expect split(rice, 8000, [small], Map()).size == 200
  expect split(rice, 8001, [small], Map()) fails :too_many_batches
}

// Using every pot would finish in four rounds, but would take over 200 potfuls.
test "small pots don't cost a dish its cards when a big one can cook it" {
  ramekins = Pot { id: 3, name: "Ramekin", litres: 0.7, count: 99 }
  batches = split(rice, 1000, [ramekins, Pot { ..big, count: 1 }], Map())
  expect batches.map(batch => batch.servings) == [143, 143, 143, 143, 143, 143, 142]
}

test "small pots don't cost a dish its cards when the big ones are busy" {
  var turns = Turns()
  turns[big.id] = 600
  batches = split(rice, 8001, [small, big], turns)
  expect batches.size == 51 and batches[0].round() == 301
}

test "no potful is empty, or could be done without" (
  recipe: Recipe,
  servings: u16,
  drawn: List<Pot>,
) {
  pots = with_own_ids(drawn)
  usable = pots.filter(pot => can_cook(pot, recipe))
  batches = split(recipe, servings, pots, Map()) catch obstacle {
    match obstacle {
      :too_little_room(_) => panic("a split doesn't look at ingredients")
      :no_pot => { expect usable.is_empty() }
      :too_many_batches => {
        expect not usable.is_empty()
        expect usable.all(pot => capacity(pot, recipe) * 200 < servings)
      }
    }

    return
  }

  room = batches.sum(batch => capacity(batch.pot, recipe))
  expect batches.all(batch => batch.servings > 0 and room - capacity(batch.pot, recipe) < servings)
}

// These hold 80 and 40 servings of any dish here.
const kitchen = [
  Pot { id: 1, name: "Big", litres: 100 },
  Pot { id: 2, name: "Small", litres: 50, count: 2 },
]

fn potfuls_for(amounts: [u8]) -> List<Potful> {
  dish = Dish { id: 3, name: "Soup", recipe: Recipe { cooking_loss: 0, portion_ml: 1000 } }
  orders = amounts.map(amount => Order { dish, servings: amount })
  in_order(plan_rounds(orders, kitchen, []))
}

test "a later dish waits for the pots that an earlier one took" {
  described = potfuls_for([70, 160]).map(potful => {
    "{potful.number}/{potful.total}: {potful.batch.servings}, {potful.batch.pot_name()}, round {potful.batch.round() else 0}"
  })

  expect described == [
    "1/1: 70, Big, round 1",
    "1/3: 40, Small (no. 1 of 2), round 1",
    "2/3: 40, Small (no. 2 of 2), round 1",
    "3/3: 80, Big, round 2",
  ]
}

test "no pot cooks two things in one round" (amounts: List<u8>) {
  slots = potfuls_for(amounts).map(potful => (potful.batch.pot_name(), potful.batch.round()))
  expect Set.of(slots).size == slots.size
}

// The proofs would be content with a panic.
test "any dishes in any kitchen get their potfuls, in rounds" (drawn: AnyKitchen) {
  (orders, pots, ingredients) = (drawn.orders(), drawn.pots(), drawn.ingredients())
  all = in_order(plan_rounds(orders, pots, ingredients))
  slots = all.map(potful => (potful.batch.pot.id, potful.batch.pot_number(), potful.batch.round()))
  expect Set.of(slots).size == slots.size
  expect all.all(potful => potful.percent_full() <= potful.batch.pot.fill_line)
  rounds = all.map(potful => potful.batch.round() else panic("a potful has no round"))
  expect rounds == rounds.sorted()
  for order in orders {
    numbers = all.filter(potful => potful.order == order).map(potful => potful.number)
    expect numbers == List.filled_by(numbers.size, at => at + 1)
  }
}
