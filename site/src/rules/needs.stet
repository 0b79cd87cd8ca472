// Scales the recipes, and adds up each ingredient across all the dishes.
import ./measures { size_of }
import ./plan { Ingredient, Line, Quantity, Recipe }
import ./servings { Order }

// Quantities are counted in millionths of a unit, such as milligrams. They're rounded down to that,
// so that three thirds of a bag can never come to more than one bag.
pub type Millionths = i128

pub const one: Millionths = 1_000_000
pub const quarter: Millionths = 250_000

// One line of a recipe, in a dish that's being cooked.
pub data Use { order: Order, line: Line }

// What the whole party needs of an ingredient. `unconverted` has the uses that it leaves out.
pub data Need { in_pots: Millionths, unconverted: List<Use> }

pub fn millionths(quantity: Quantity) -> Millionths { i128(quantity.units) * 1000 }

// `scaled` is to `written` as these servings are to what the recipe yields once it's cooked. It's
// rounded down, by less than one.
pub spec fn is_scaled(scaled: Int, written: Int, recipe: Recipe, servings: Int) -> Bool {
  wanted_ml = servings * recipe.portion_ml
  yield_ml = recipe.litres.units * (100 - recipe.cooking_loss)
  scaled * yield_ml <= written * wanted_ml < (scaled + 1) * yield_ml
}

// Scales a quantity in the recipe as written to make these servings, after the cooking loss.
pub fn scale(quantity: Millionths, recipe: Recipe, servings: Int) -> Millionths {
  claim is_scaled(result, quantity, recipe, servings)

  (quantity * servings * recipe.portion_ml).floor_div(recipe.served_ml())
}

// How much goes in the pots, in the line's own measure.
pub fn Use.amount(self) -> Millionths {
  claim is_scaled(result, @line.amount.units * 1000, @order.dish.recipe, @order.servings)

  scale(millionths(@line.amount), @order.dish.recipe, @order.servings)
}

// How much goes in the pots, in the ingredient's unit, or none if the measure has no conversion.
pub fn Use.quantity(self, ingredient: Ingredient) -> Millionths? {
  claim (result is none) == (size_of(ingredient, @line.measure) is none)

  // The amount and the size are each in thousandths, so their product is in millionths.
  claim if result is some(quantity) and size_of(ingredient, @line.measure) is some(each_holds) {
    is_scaled(quantity, @line.amount.units * each_holds.units, @order.dish.recipe, @order.servings)
  }

  claim if @line.ingredient_id == ingredient.id {
    (result else 0) == by_line(ingredient, @line, @order.dish.recipe, @order.servings)
  }

  size = try size_of(ingredient, @line.measure)
  scale(i128(@line.amount.units) * size.units, @order.dish.recipe, @order.servings)
}

// What these servings take of an ingredient by one of their recipe's lines, rounded down.
pub spec fn by_line(ingredient: Ingredient, line: Line, recipe: Recipe, servings: Int) -> Int {
  if line.ingredient_id != ingredient.id { return 0 }
  size = size_of(ingredient, line.measure) else return 0
  (line.amount.units * size.units * recipe.portion_ml * servings).floor_div(recipe.served_ml())
}

pub spec fn by_recipe(ingredient: Ingredient, recipe: Recipe, servings: Int) -> Int {
  recipe.lines.sum(line => by_line(ingredient, line, recipe, servings))
}

// This is written apart from `Recipe.lines_for`, so that a slip there can't change the claims too.
spec fn lines_of(ingredient: Ingredient, order: Order) -> [Line] {
  order.dish.recipe.lines.filter(line => line.ingredient_id == ingredient.id)
}

pub spec fn in_dish(ingredient: Ingredient, order: Order) -> Int {
  lines_of(ingredient, order).sum(line => Use { order, line }.quantity(ingredient) else 0)
}

pub proof fn is_by_recipe(ingredient: Ingredient, order: Order) {
  spec recipe = order.dish.recipe
  claim in_dish(ingredient, order) == by_recipe(ingredient, recipe, order.servings)

  prove in_dish(ingredient, order)
    == lines_of(ingredient, order).sum(line => by_line(ingredient, line, recipe, order.servings))
}

pub spec fn unconverted_in(ingredient: Ingredient, order: Order) -> Int {
  lines_of(ingredient, order).count(line => size_of(ingredient, line.measure) is none)
}

pub spec fn is_use_of(use: Use, ingredient: Ingredient, orders: [Order]) -> Bool {
  use.line.ingredient_id == ingredient.id and any order in orders {
    identical(use.order, order) and order.dish.recipe.lines.has(use.line)
  }
}

pub spec fn has_lines_of(order: Order, ingredient: Ingredient, uses: [Use]) -> Bool {
  every line in order.dish.recipe.lines {
    if line.ingredient_id == ingredient.id {
      any use in uses { identical(use.line, line) }
    }
  }
}

pub fn uses_of(ingredient: Ingredient, orders: [Order]) -> List<Use> {
  claim result.sum(it => it.quantity(ingredient) else 0)
    == orders.sum(order => in_dish(ingredient, order))
  claim result.count(it => size_of(ingredient, it.line.measure) is none)
    == orders.sum(order => unconverted_in(ingredient, order))
  claim every use in result { is_use_of(use, ingredient, orders) }
  claim every order in orders { has_lines_of(order, ingredient, result) }

  var uses = List<Use>()
  for at, order in orders {
    invariant every done in orders[..at] { has_lines_of(done, ingredient, uses) }

    uses.append(uses_in(order, ingredient))
  }

  uses
}

fn uses_in(order: Order, ingredient: Ingredient) -> List<Use> {
  claim result.sum(it => it.quantity(ingredient) else 0) == in_dish(ingredient, order)
  claim result.count(it => size_of(ingredient, it.line.measure) is none)
    == unconverted_in(ingredient, order)
  claim has_lines_of(order, ingredient, result)

  order.dish.recipe.lines_for(ingredient).map(line => Use { order, line })
}

// Every use is either added in or flagged.
pub fn add_up(ingredient: Ingredient, uses: [Use]) -> Need {
  claim result.in_pots == uses.sum(it => it.quantity(ingredient) else 0)
  claim identical(
    result.unconverted,
    uses.filter(it => size_of(ingredient, it.line.measure) is none),
  )

  var in_pots: Millionths = 0, unconverted = List<Use>()
  for use in uses {
    if use.quantity(ingredient) is some(quantity) {
      in_pots += quantity
    } else {
      unconverted.push(use)
    }
  }

  Need { in_pots, unconverted }
}

// How much it takes to be left with `trimmed`. A loss of a fifth takes a quarter more.
pub fn before_trimming(ingredient: Ingredient, trimmed: Millionths) -> Millionths {
  spec kept = 100 - ingredient.trim_loss
  claim result * kept <= trimmed * 100 < (result + 1) * kept

  (trimmed * 100).floor_div(100 - ingredient.trim_loss)
}
