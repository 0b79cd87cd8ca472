// The shopping list in words.
import ./buying { Lot }
import ./figures
import ./market { Item, Unconverted }
import ./needs { Use, one }
import ./plan { Ingredient, Stall }
import ./words

pub fn lot(bought: Lot) -> Text { figures.counted(bought.count * one, bought.offer.name) }

pub fn unconverted(total: Unconverted) -> Text { figures.counted(total.untrimmed, total.measure) }

pub fn purchase(item: Item) -> Text {
  if item.lacks_market_measure() { return figures.quantity(item.to_buy, item.ingredient.unit) }
  if item.lots.is_empty() { "Nothing" } else { item.lots.map(lot).join(" + ") }
}

// Everything to bring home, including what couldn't be converted.
pub fn errand(item: Item) -> Text {
  var parts = item.unconverted_totals().map(it => "{unconverted(it)} (no conversion)")
  if item.to_buy > 0 or parts.is_empty() { parts.insert(0, purchase(item)) }
  parts.join(" + ")
}

// A tick holds only while the list asks for what she ticked.
pub fn is_ticked(item: Item) -> Bool {
  item.ingredient.ticked_as is some(ticked) and respelled(ticked) == respelled(errand(item))
}

// A saved tick may say "2 halfs" or "2 jerrys". If it lapsed, she'd be sent to buy them again.
fn respelled(text: Str) -> List<Text> {
  text.split(' ').list().map(word => {
    is_misspelled = ["lfs", "ys"].any(ending => word.lower_ascii().ends_with(ending))
    if is_misspelled { words.plural(word.first_bytes(word.size - 1)) } else { Text(word) }
  })
}

// What one dish takes, in the ingredient's unit if it can be converted.
fn use(taken: Use, ingredient: Ingredient) -> Text {
  converted =
    taken.quantity(ingredient) else return figures.counted(taken.amount(), taken.line.measure)
  figures.quantity(converted, ingredient.unit)
}

// The steps from what goes in the pots to what's left over, each with its quantity.
pub fn working(item: Item) -> List<(Text, Text)> {
  ingredient = item.ingredient
  unit = ingredient.unit
  var steps = item.uses.map(it => (it.order.dish.name, use(it, ingredient)))
  if ingredient.trim_loss > 0 {
    var trimmings = "+ {figures.quantity(item.untrimmed - item.need.in_pots, unit)}"
    for total in item.unconverted_totals() {
      trimmings.add(" + {figures.counted(total.untrimmed - total.in_pots, total.measure)}")
    }

    steps.push(("Lost in trimming ({ingredient.trim_loss}%)", trimmings))
  }

  if ingredient.in_store > 0 {
    in_store = figures.quantity(needs.millionths(ingredient.in_store), unit)
    steps.push(("In the store", "− {in_store}"))
  }

  spare = buying.contents(item.lots) - item.to_buy
  if spare > 0 {
    steps.push(("Spare after rounding up", figures.quantity(spare, unit)))
  }

  steps
}

// The list as a chat message, where asterisks make a line bold.
pub fn message(title: Str, items: [Item]) -> Text {
  var text = "*Market list: {title}*"
  for stall in Stall.all {
    at_stall = items.filter(item => item.ingredient.stall == stall and item.is_errand())
    if not at_stall.is_empty() { text.add("\n\n*{stall.label}*") }
    for item in at_stall { text.add("\n{item.ingredient.name}: {errand(item)}") }
  }

  text
}
