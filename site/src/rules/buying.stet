// Rounds a quantity up to the measures that are sold at market.
import ./measures { size_of }
import ./needs { Millionths }
import ./plan { Ingredient, Naira }

pub data Offer { name: Text, size: Millionths, price: Naira? = none } where size > 0

// So many of one measure, such as three paint buckets.
pub data Lot { offer: Offer, count: i128 } where count > 0

// Returns the measures that the ingredient is sold in and that have a size, largest first.
pub fn offers_for(ingredient: Ingredient) -> List<Offer> {
  var offers = List<Offer>()
  for measure in ingredient.measures {
    if measure.is_sold and size_of(ingredient, measure.name) is some(size) {
      offers.push(Offer { name: measure.name, size: needs.millionths(size), price: measure.price })
    }
  }

  offers.sorted_by(offer => -offer.size)
}

pub fn contents(lots: [Lot]) -> Millionths { lots.sum(lot => lot.count * lot.offer.size) }

// The cost in naira of the lots that have a price.
pub fn cost(lots: [Lot]) -> i128 { lots.sum(lot => lot.count * (lot.offer.price else 0)) }

pub fn is_priced(lots: [Lot]) -> Bool { lots.all(lot => lot.offer.price is not none) }

// The same as `contents`, in a proof's numbers, which can't overflow.
pub spec fn held(lots: [Lot]) -> Int { lots.sum(lot => lot.count * lot.offer.size) }

// There's enough, and there wouldn't be if she put any one thing back.
pub spec fn is_just_enough(lots: [Lot], need: Millionths) -> Bool {
  held(lots) >= need and every lot in lots { held(lots) - lot.offer.size < need }
}

// Rounds up to the smallest measure, unless rounding up to a larger one is cheaper, as when a whole
// bag costs less than the eleven buckets that she needs.
pub fn purchase(need: Millionths, offers: [Offer]) -> List<Lot> {
  require need >= 0 and not offers.is_empty()
  claim is_just_enough(result, need)
  claim every lot in result { offers.has(lot.offer) }
  claim held(result) - need < offers[offers.size - 1].size
    or (is_priced(result) and cost(result) < cost(round_up(need, offers)))

  var best = round_up(need, offers)
  for kept in reverse 1..offers.size {
    invariant is_just_enough(best, need) and cost(best) <= cost(round_up(need, offers))

    coarser = round_up(need, offers[..kept])
    if is_priced(coarser) and cost(coarser) < cost(best) { best = coarser }
  }

  best
}

// Takes as many of the first measure as the need fills, and makes up the rest from the others.
fn round_up(need: Millionths, offers: [Offer]) -> List<Lot> {
  require need >= 0 and not offers.is_empty()
  claim is_just_enough(result, need)
  claim every lot in result { offers.has(lot.offer) }
  claim held(result) - need < offers[offers.size - 1].size

  offer = offers[0]
  (count, rest) = (need / offer.size, need % offer.size)
  if rest == 0 { return lots_of(offer, count) }
  if offers.size > 1 {
    loose = round_up(rest, offers[1..])
    if contents(loose) < offer.size { return lots_of(offer, count) + loose }
  }

  lots_of(offer, count + 1)
}

fn lots_of(offer: Offer, count: i128) -> List<Lot> {
  if count > 0 { [Lot { offer, count }] } else { [] }
}
