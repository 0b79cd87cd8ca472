// The shopping list, which rounds each ingredient up once, after every dish has been added in.
import ./buying { Lot }
import ./measures { size_of }
import ./needs { Millionths, Need, Use }
import ./plan { Ingredient }
import ./servings { Order }
import ./words { is_same_word }

// `untrimmed` is the need with its trimming loss, and `to_buy` is that less what's in the store.
pub data Item {
  ingredient: Ingredient,
  uses: List<Use>,
  need: Need,
  untrimmed: Millionths,
  to_buy: Millionths,
  lots: List<Lot>,
}

fn item_for(ingredient: Ingredient, orders: [Order]) -> Item {
  spec kept = 100 - ingredient.trim_loss
  claim identical(result.ingredient, ingredient)
  claim result.need.in_pots == orders.sum(order => needs.in_dish(ingredient, order))
  claim result.need.unconverted.size == orders.sum(order => needs.unconverted_in(ingredient, order))
  claim result.untrimmed * kept <= result.need.in_pots * 100 < (result.untrimmed + 1) * kept
  claim result.to_buy == max(0, result.untrimmed - ingredient.in_store.units * 1000)
  claim buying.offers_for(ingredient).is_empty()
    or buying.is_just_enough(result.lots, result.to_buy)

  uses = needs.uses_of(ingredient, orders)
  need = needs.add_up(ingredient, uses)
  untrimmed = needs.before_trimming(ingredient, need.in_pots)
  to_buy = max(0, untrimmed - ingredient.in_store.units * 1000)
  offers = buying.offers_for(ingredient)
  lots = if offers.is_empty() { List<Lot>() } else { buying.purchase(to_buy, offers) }
  Item { ingredient, uses, need, untrimmed, to_buy, lots }
}

pub fn shopping_list(ingredients: [Ingredient], orders: [Order]) -> List<Item> {
  claim every item in result { identical(item, item_for(item.ingredient, orders)) }
  claim every ingredient in ingredients {
    if orders.any(order => order.dish.calls_for(ingredient.id)) {
      result.any(item => item.ingredient.id == ingredient.id)
    }
  }

  ingredients
    .filter(ingredient => orders.any(order => order.dish.calls_for(ingredient.id)))
    .map(ingredient => item_for(ingredient, orders))
}

// The measures that have no conversion, whether a recipe uses them or the market does.
pub fn Item.unknown_measures(self) -> List<Text> {
  sold = @ingredient.measures.filter(it => it.is_sold and size_of(@ingredient, it.name) is none)
  var names = List<Text>()
  for name in @need.unconverted.map(it => it.line.measure) + sold.map(it => it.name) {
    if not names.any(known => is_same_word(known, name)) { names.push(name) }
  }

  names
}

// Whether some has to be bought, but there's no market measure to round it up to.
pub fn Item.lacks_market_measure(self) -> Bool { @to_buy > 0 and @lots.is_empty() }

pub fn Item.is_flagged(self) -> Bool {
  claim if not @need.unconverted.is_empty() { result }

  @lacks_market_measure() or not @unknown_measures().is_empty()
}

// Whether she has to look for it at market.
pub fn Item.is_errand(self) -> Bool { @to_buy > 0 or not @need.unconverted.is_empty() }

// Whether the cost of its lots is all that it will cost.
pub fn Item.is_costed(self) -> Bool {
  buying.is_priced(@lots) and @need.unconverted.is_empty() and not @lacks_market_measure()
}

pub fn total_cost(items: [Item]) -> i128 { items.sum(item => buying.cost(item.lots)) }
