// The shopping list, which rounds each ingredient up once, after every dish has been added in.
import ./buying { Lot }
import ./measures { size_of }
import ./needs { Millionths, Need, Use }
import ./plan { Ingredient, Measure }
import ./servings { Order }
import ./words { is_named, is_same_word }

// `untrimmed` is the need with its trimming loss, and `to_buy` is that less what's in the store.
pub data Item {
  ingredient: Ingredient,
  uses: List<Use>,
  need: Need,
  untrimmed: Millionths,
  to_buy: Millionths,
  lots: List<Lot>,
}

// The item's quantity is the sum over all the dishes, plus trimming, less the store.
pub spec fn is_added_up(item: Item, orders: [Order]) -> Bool {
  ingredient = item.ingredient
  kept = 100 - ingredient.trim_loss
  item.need.in_pots == orders.sum(order => needs.in_dish(ingredient, order))
    and item.need.unconverted.size == orders.sum(order => needs.unconverted_in(ingredient, order))
    and item.untrimmed * kept <= item.need.in_pots * 100 < (item.untrimmed + 1) * kept
    and item.to_buy == max(0, item.untrimmed - ingredient.in_store.units * 1000)
}

spec fn has_market_measure(ingredient: Ingredient) -> Bool {
  any measure in ingredient.measures { buying.can_buy(measure, ingredient) }
}

// She's sent only for measures that are for sale, and for just enough of them.
pub spec fn is_rounded_up(item: Item) -> Bool {
  (every lot in item.lots { buying.is_on_sale(lot.offer, item.ingredient) })
    and (not has_market_measure(item.ingredient) or buying.is_just_enough(item.lots, item.to_buy))
}

// What's left out of the sum is just the recipes' lines that have no conversion.
spec fn admits_unconverted(item: Item, orders: [Order]) -> Bool {
  ingredient = item.ingredient
  (every use in item.need.unconverted {
    needs.is_use_of(use, ingredient, orders) and size_of(ingredient, use.line.measure) is none
  })
    and every order in orders {
      every line in order.dish.recipe.lines {
        if line.ingredient_id == ingredient.id and size_of(ingredient, line.measure) is none {
          any use in item.need.unconverted { identical(use.line, line) }
        }
      }
    }
}

spec fn is_called_for(ingredient: Ingredient, orders: [Order]) -> Bool {
  any order in orders {
    any line in order.dish.recipe.lines { line.ingredient_id == ingredient.id }
  }
}

fn item_for(ingredient: Ingredient, orders: [Order]) -> Item {
  claim identical(result.ingredient, ingredient)
  claim is_added_up(result, orders)
  claim is_rounded_up(result)
  claim admits_unconverted(result, orders)

  uses = needs.uses_of(ingredient, orders)
  need = needs.add_up(ingredient, uses)
  untrimmed = needs.before_trimming(ingredient, need.in_pots)
  to_buy = max(0, untrimmed - needs.millionths(ingredient.in_store))
  offers = buying.offers_for(ingredient)
  lots = if offers.is_empty() { List<Lot>() } else { buying.purchase(to_buy, offers) }
  Item { ingredient, uses, need, untrimmed, to_buy, lots }
}

pub fn shopping_list(ingredients: [Ingredient], orders: [Order]) -> List<Item> {
  claim every item in result { is_added_up(item, orders) and is_rounded_up(item) }
  claim every item in result { admits_unconverted(item, orders) }
  claim identical(
    result.map(item => item.ingredient),
    ingredients.filter(ingredient => is_called_for(ingredient, orders)),
  )

  // Nothing is bought twice.
  claim if ingredients.all_distinct(it => it.id) { result.all_distinct(item => item.ingredient.id) }

  wanted =
    ingredients.filter(ingredient => orders.any(order => order.dish.calls_for(ingredient.id)))
  proof filter_same(
    ingredients,
    ingredient => orders.any(order => order.dish.calls_for(ingredient.id)),
    ingredient => is_called_for(ingredient, orders),
  )

  wanted.map(ingredient => item_for(ingredient, orders))
}

spec fn is_sold_unsized(measure: Measure, ingredient: Ingredient) -> Bool {
  measure.is_sold and size_of(ingredient, measure.name) is none
}

// The measures that have no conversion, whether a recipe uses them or the market does.
pub fn Item.unknown_measures(self) -> List<Text> {
  claim every use in @need.unconverted { is_named(use.line.measure, result) }
  claim every measure in @ingredient.measures {
    if is_sold_unsized(measure, @ingredient) { is_named(measure.name, result) }
  }

  // Nothing else is named, and nothing is named twice.
  claim every name in result {
    (any use in @need.unconverted { use.line.measure == name })
      or any measure in @ingredient.measures {
        is_sold_unsized(measure, @ingredient) and measure.name == name
      }
  }

  claim every later in 0..result.size {
    every earlier in 0..later { not is_same_word(result[earlier], result[later]) }
  }

  sold = @ingredient.measures.filter(it => it.is_sold and size_of(@ingredient, it.name) is none)
  words.without_repeats(@need.unconverted.map(it => it.line.measure) + sold.map(it => it.name))
}

// What the dishes take in one measure that has no conversion. It's counted in that measure.
pub data Unconverted { measure: Text, in_pots: Millionths, untrimmed: Millionths }

// It can't be rounded up, but it's still added across the dishes, and allows for trimming.
spec fn is_total_for(total: Unconverted, item: Item) -> Bool {
  kept = 100 - item.ingredient.trim_loss
  total.in_pots == written_in(total.measure, item.need.unconverted)
    and total.untrimmed * kept <= total.in_pots * 100 < (total.untrimmed + 1) * kept
}

spec fn written_in(measure: Str, uses: [Use]) -> Int {
  uses.sum(use => if is_same_word(measure, use.line.measure) { use.amount() } else { 0 })
}

pub fn Item.unconverted_totals(self) -> List<Unconverted> {
  claim every total in result { is_total_for(total, self) }
  claim every use in @need.unconverted {
    is_named(use.line.measure, result.map(total => total.measure))
  }

  claim every later in 0..result.size {
    every earlier in 0..later {
      not is_same_word(result[earlier].measure, result[later].measure)
    }
  }

  words.without_repeats(@need.unconverted.map(it => it.line.measure)).map(it => @total_in(it))
}

fn Item.total_in(self, measure: Text) -> Unconverted {
  claim result.measure == measure and is_total_for(result, self)

  var in_pots: Millionths = 0
  for use in @need.unconverted {
    if is_same_word(measure, use.line.measure) { in_pots += use.amount() }
  }

  Unconverted { measure, in_pots, untrimmed: needs.before_trimming(@ingredient, in_pots) }
}

// Whether some has to be bought, but there's no market measure to round it up to.
pub fn Item.lacks_market_measure(self) -> Bool { @to_buy > 0 and @lots.is_empty() }

pub fn Item.is_flagged(self) -> Bool {
  spec is_unsized = any measure in @ingredient.measures { is_sold_unsized(measure, @ingredient) }
  claim result == (@need.unconverted.size > 0 or is_unsized or (@to_buy > 0 and @lots.size == 0))

  @lacks_market_measure() or not @unknown_measures().is_empty()
}

// Whether she has to look for it at market.
pub fn Item.is_errand(self) -> Bool { @to_buy > 0 or not @need.unconverted.is_empty() }

// Whether the cost of its lots is all that it will cost.
pub fn Item.is_costed(self) -> Bool {
  claim result
    == (@need.unconverted.size == 0
      and (@to_buy <= 0 or @lots.size > 0)
      and every lot in @lots { lot.offer.price is not none })

  buying.is_priced(@lots) and @need.unconverted.is_empty() and not @lacks_market_measure()
}

pub fn total_cost(items: [Item]) -> i128 {
  claim result == items.sum(item => buying.spent(item.lots))

  items.sum(item => buying.cost(item.lots))
}

// How much there is for the pots, by each ingredient's id.
pub type Supplies = Map<Int, Millionths>

// What's bought and in the store, less trimming, to the millionth below.
pub spec fn supply_of(item: Item) -> Int {
  at_hand = buying.held(item.lots) + item.ingredient.in_store.units * 1000
  (at_hand * (100 - item.ingredient.trim_loss)).floor_div(100)
}

// It leaves out an ingredient that has no market measure, since the list can't say what she'll buy.
pub fn supplies(items: [Item]) -> Supplies {
  claim if items.all_distinct(it => it.ingredient.id) {
    every item in items {
      if result.get(item.ingredient.id) is some(supply) {
        supply == supply_of(item) and not item.lacks_market_measure()
      } else {
        item.lacks_market_measure()
      }
    }
  }

  var found = Supplies()
  for item in items {
    if item.lacks_market_measure() { continue }
    at_hand = buying.contents(item.lots) + needs.millionths(item.ingredient.in_store)
    found[item.ingredient.id] = (at_hand * (100 - item.ingredient.trim_loss)).floor_div(100)
  }

  found
}

// From a recipe's line to the flag that the page shows for it.
pub proof fn unconverted_lines_are_flagged(ingredients: [Ingredient], orders: [Order]) {
  claim every item in shopping_list(ingredients, orders) {
    every order in orders {
      every line in order.dish.recipe.lines {
        if line.ingredient_id == item.ingredient.id
            and size_of(item.ingredient, line.measure) is none {
          item.is_flagged() and is_named(line.measure, item.unknown_measures())
        }
      }
    }
  }
}
