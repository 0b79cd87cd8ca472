// Everything that the caterer types. All else on the page is worked out from a Plan.
//
// The upper limits are far beyond any real party. They catch a slipped finger, and they keep the
// arithmetic within 128 bits.

pub type Guests = Int where 0 <= it <= 50_000, "Enter from 0 to 50,000 guests."
pub type Helpings = Decimal(2) where 0 <= it <= 10, "Enter from 0 to 10 servings."
pub type Appetite = Int where 0 <= it <= 10, "Enter an appetite from 0 to 10."
pub type Litres = Decimal(1) where 0.1 <= it <= 1000, "Enter from 0.1 to 1,000 litres."
pub type Portion = Int where 1 <= it <= 2000, "Enter from 1 to 2,000 ml."
pub type Loss = Int where 0 <= it <= 90, "Enter from 0 to 90%."
pub type FillLine = Int where 10 <= it <= 100, "Enter from 10 to 100%."
pub type PotCount = Int where 0 <= it <= 99, "Enter from 0 to 99."

pub data Plan {
  title: Text = "",
  groups: List<Group> = [],
  courses: List<Course> = [],
  pots: List<Pot> = [],
}

pub data Group { key id: Int, name: Text, guests: Guests }

// The dishes of a course compete for its servings. `helpings` has the servings for each guest, by
// the id of their group.
pub data Course {
  key id: Int,
  name: Text,
  helpings: Map<Int, Helpings> = Map(),
  dishes: List<Dish> = [],
}

// `appetites` goes by the id of a group. A dish that isn't served keeps its recipe for another day.
pub data Dish {
  key id: Int,
  name: Text,
  is_served: Bool = true,
  appetites: Map<Int, Appetite> = Map(),
  recipe: Recipe = Recipe {},
}

// `litres` is the room that the recipe, as written, takes at its fullest. `cooking_loss` is the
// percentage of that which boils away or sticks, and the rest is served in portions of
// `portion_ml`.
pub data Recipe {
  vessel: Vessel = :pot,
  litres: Litres = 10,
  cooking_loss: Loss = 10,
  portion_ml: Portion = 300,
}

pub table Vessel | label: Str {
  pot            | "pot"
  pan            | "frying pan"
}

// One size of pot, of which she owns `count`. `fill_line` is the percentage that's safe to fill.
pub data Pot {
  key id: Int,
  name: Text,
  litres: Litres,
  vessel: Vessel = :pot,
  fill_line: FillLine = 80,
  count: PotCount = 1,
}

pub fn Course.helpings_for(self, group: Group) -> Helpings { @helpings.get(group.id) else 1 }

pub fn Course.is_served(self) -> Bool { @dishes.any(dish => dish.is_served) }

pub fn Dish.appetite_of(self, group: Group) -> Appetite { @appetites.get(group.id) else 5 }
