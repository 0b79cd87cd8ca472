// Works out a whole plan's cards, as party.stet does, for tests that don't open the page.
import ./bookings
import ./cards { Card }
import ./market
import ./plan { Plan }
import ./potfuls
import ./rounds
import ./servings
import ./timed

// They have times if the plan has a serving hour, and are in rounds if it hasn't.
pub fn cards_for(party: Plan) -> List<Card> {
  orders = servings.orders(party)
  cookings = match bookings.day_of(party) {
    some(day) => timed.plan_day(orders, party.pots, party.ingredients, day)
    none => rounds.plan_rounds(orders, party.pots, party.ingredients)
  }

  supplies = market.supplies(market.shopping_list(party.ingredients, orders))
  cards.measure_out(potfuls.in_order(cookings), party.ingredients, supplies)
}

// The cards with the plan's times, if it has any, and then in rounds.
pub fn cards_both_ways(party: Plan) -> List<List<Card>> {
  in_rounds = cards_for(Plan { ..party, serving_hour: none })
  if party.serving_hour is none { [in_rounds] } else { [cards_for(party), in_rounds] }
}
