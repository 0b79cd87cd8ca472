// Shares the fires and the pots among all the dishes, when there's a serving hour.
import ./bookings { Day }
import ./diary { Diary, Kind }
import ./plan { Ingredient, Pot }
import ./room
import ./schedule { Cooking, Potful }
import ./servings { Order }

// The dishes that keep least choose first. The answer is in the order of the menu all the same.
pub fn plan_day(
  orders: [Order],
  pots: [Pot],
  ingredients: [Ingredient],
  day: Day,
) -> List<Cooking> {
  var cookings = orders.map(order => Cooking { order }), diary = Diary()
  choosers = List.filled_by(orders.size, at => at).sorted_by(at => orders[at].dish.recipe.keeps)
  for at in choosers {
    cookings[at] = cook(edit diary, orders[at], pots, ingredients, day)
  }

  cookings
}

fn cook(
  edit diary: Diary,
  order: Order,
  pots: [Pot],
  ingredients: [Ingredient],
  day: Day,
) -> Cooking {
  least = room.least_room(order.dish.recipe, ingredients)
  if least > order.dish.recipe.litres.units {
    return Cooking { order, obstacle: :too_little_room(least) }
  }

  booked = bookings.book(edit diary, order.dish.recipe, order.servings, pots, day) catch obstacle {
    return Cooking { order, obstacle }
  }

  Cooking { order, batches: booked }
}

// Returns all the cards for the party, in order of starting and then of fire.
pub fn cards(cookings: [Cooking]) -> List<Potful> {
  schedule.potfuls(cookings).sorted_by(card => card.batch.place())
}
