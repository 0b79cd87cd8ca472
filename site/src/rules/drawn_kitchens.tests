// Any dishes and any pots, as a value that a test can generate.
import ./plan { Dish, Ingredient, Pot, Recipe }
import ./servings { Order }

// Each dish has its recipe and its servings.
pub data AnyKitchen { dishes: List<(Recipe, u16)>, drawn_pots: List<Pot> }

// A plan whose pots share an id is refused when it's read.
pub fn with_own_ids(pots: [Pot]) -> List<Pot> {
  List.filled_by(pots.size, at => Pot { ..pots[at], id: at })
}

pub fn AnyKitchen.pots(self) -> List<Pot> { with_own_ids(@drawn_pots) }

pub fn AnyKitchen.orders(self) -> List<Order> {
  List.filled_by(@dishes.size, at => {
    Order { dish: Dish { id: at, name: "Dish", recipe: @dishes[at].0 }, servings: @dishes[at].1 }
  })
}

pub fn AnyKitchen.ingredients(self) -> List<Ingredient> {
  @dishes
    .flat_map(dish => dish.0.lines)
    .map(line => Ingredient { id: line.ingredient_id, name: "Food" })
}
