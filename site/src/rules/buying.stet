// Rounds a quantity up to the measures that are sold at market.
import ./measures { size_of }
import ./needs { Millionths }
import ./plan { Ingredient, Measure, Naira }

pub data Offer { name: Text, size: Millionths, price: Naira? = none } where size > 0

// So many of one measure, such as three paint buckets.
pub data Lot { offer: Offer, count: i128 } where count > 0

pub spec fn can_buy(measure: Measure, ingredient: Ingredient) -> Bool {
  measure.is_sold and size_of(ingredient, measure.name) is not none
}

// The offer is this measure, which is for sale, at its own size and price.
spec fn is_offer_of(offer: Offer, measure: Measure, ingredient: Ingredient) -> Bool {
  size = size_of(ingredient, measure.name) else return false
  measure.is_sold
    and offer.name == measure.name
    and offer.size == size.units * 1000
    and offer.price == measure.price
}

pub spec fn is_on_sale(offer: Offer, ingredient: Ingredient) -> Bool {
  any measure in ingredient.measures { is_offer_of(offer, measure, ingredient) }
}

// Returns the measures that the ingredient is sold in and that have a size, largest first.
pub fn offers_for(ingredient: Ingredient) -> List<Offer> {
  claim every offer in result { is_on_sale(offer, ingredient) }
  claim every measure in ingredient.measures {
    if can_buy(measure, ingredient) {
      any offer in result { is_offer_of(offer, measure, ingredient) }
    }
  }

  claim every later in 0..result.size {
    every earlier in 0..later { result[earlier].size >= result[later].size }
  }

  var offers = List<Offer>()
  for measure in ingredient.measures {
    if measure.is_sold and size_of(ingredient, measure.name) is some(size) {
      offers.push(Offer { name: measure.name, size: needs.millionths(size), price: measure.price })
    }
  }

  offers.sorted_by(offer => -offer.size)
}

pub fn contents(lots: [Lot]) -> Millionths {
  claim result == held(lots)

  lots.sum(lot => lot.count * lot.offer.size)
}

// The cost in naira of the lots that have a price.
pub fn cost(lots: [Lot]) -> i128 {
  claim result == spent(lots)

  lots.sum(lot => lot.count * (lot.offer.price else 0))
}

pub fn is_priced(lots: [Lot]) -> Bool { lots.all(lot => lot.offer.price is not none) }

// The same as `contents`, in a proof's numbers, which can't overflow.
pub spec fn held(lots: [Lot]) -> Int { lots.sum(lot => lot.count * lot.offer.size) }

// The same as `cost`, in a proof's numbers.
pub spec fn spent(lots: [Lot]) -> Int { lots.sum(lot => lot.count * (lot.offer.price else 0)) }

// There's enough, and there wouldn't be if she put any one thing back.
pub spec fn is_just_enough(lots: [Lot], need: Millionths) -> Bool {
  held(lots) >= need and every lot in lots { held(lots) - lot.offer.size < need }
}

// Rounds up to the smallest measure, unless rounding up to a larger one is cheaper, as when a whole
// bag costs less than the eleven buckets that she needs.
pub fn purchase(need: Millionths, offers: [Offer]) -> List<Lot> {
  require need >= 0 and not offers.is_empty()
  claim is_just_enough(result, need)
  claim every lot in result { offers.has(lot.offer) }
  claim held(result) - need < offers[offers.size - 1].size
    or (is_priced(result) and spent(result) < spent(round_up(need, offers)))

  var best = round_up(need, offers)
  for kept in reverse 1..offers.size {
    invariant is_just_enough(best, need) and spent(best) <= spent(round_up(need, offers))

    coarser = round_up(need, offers[..kept])
    if is_priced(coarser) and cost(coarser) < cost(best) { best = coarser }
  }

  best
}

// Takes as many of the first measure as the need fills, and makes up the rest from the others.
fn round_up(need: Millionths, offers: [Offer]) -> List<Lot> {
  require need >= 0 and not offers.is_empty()
  claim is_just_enough(result, need)
  claim every lot in result { offers.has(lot.offer) }
  claim held(result) - need < offers[offers.size - 1].size

  offer = offers[0]
  (count, rest) = (need / offer.size, need % offer.size)
  if rest == 0 { return lots_of(offer, count) }
  if offers.size > 1 {
    loose = round_up(rest, offers[1..])
    if contents(loose) < offer.size { return lots_of(offer, count) + loose }
  }

  lots_of(offer, count + 1)
}

fn lots_of(offer: Offer, count: i128) -> List<Lot> {
  if count > 0 { [Lot { offer, count }] } else { [] }
}
