// Everything that the caterer types. All else on the page is worked out from a Plan.
//
// The upper limits are far beyond any real party. They catch a slipped finger, and they keep the
// arithmetic within 128 bits. For what she's told when an entry is refused, see parts/entries.stet.
import json { Json }
import ./words { is_same_word }

pub type Guests = Int where 0 <= it <= 50_000
pub type Helpings = Decimal(2) where 0 <= it <= 10
pub type Appetite = Int where 0 <= it <= 10
pub type Litres = Decimal(1) where 0.1 <= it <= 1000
pub type Portion = Int where 1 <= it <= 2000
pub type Loss = Int where 0 <= it <= 90
pub type FillLine = Int where 10 <= it <= 100
pub type PotCount = Int where 0 <= it <= 99
pub type Quantity = Decimal(3)
pub type Amount = Quantity where 0 < it <= 10_000
pub type Stock = Quantity where 0 <= it <= 100_000
pub type Naira = Int where 0 <= it <= 100_000_000

// In minutes after midnight.
pub type TimeOfDay = Int where 0 <= it < 1440

pub type Fires = Int where 1 <= it <= 99
pub type WashingMinutes = Int where 0 <= it <= 120
pub type CookingMinutes = Int where 1 <= it <= 720
pub type Hours = Decimal(1)
pub type KeepingHours = Hours where 0 <= it <= 72

// `washing` is how long it takes to empty and wash a pot.
pub data Plan {
  title: Text = "",
  groups: List<Group> = [],
  courses: List<Course> = [],
  pots: List<Pot> = [],
  ingredients: List<Ingredient> = [],
  serving_hour: TimeOfDay? = none,
  fires: Fires = 4,
  washing: WashingMinutes = 15,
}

Plan is Json

pub data Group { key id: Int, name: Text, guests: Guests }

// The dishes of a course compete for its servings. `helpings` has the servings for each guest, by
// the id of their group.
pub data Course {
  key id: Int,
  name: Text,
  helpings: Map<Int, Helpings> = Map(),
  dishes: List<Dish> = [],
}

// `appetites` goes by the id of a group. A dish that isn't served keeps its recipe for another day.
pub data Dish {
  key id: Int,
  name: Text,
  is_served: Bool = true,
  appetites: Map<Int, Appetite> = Map(),
  recipe: Recipe = Recipe {},
}

// `litres` is the room that the recipe, as written, takes at its fullest. `cooking_loss` is the
// percentage of that which boils away or sticks, and the rest is served in portions of
// `portion_ml`. A potful of any size takes `minutes`, and then `keeps` for so many hours.
pub data Recipe {
  vessel: Vessel = :pot,
  litres: Litres = 10,
  cooking_loss: Loss = 10,
  portion_ml: Portion = 300,
  lines: List<Line> = [],
  minutes: CookingMinutes = 60,
  keeps: KeepingHours = 4,
  needs_fire: Bool = true,
}

// What goes in the pot, after trimming. `measure` is any word that she likes, such as "handful".
pub data Line { key id: Int, ingredient_id: Int, amount: Amount, measure: Text }

pub table Vessel | label: Str {
  pot            | "pot"
  pan            | "frying pan"
}

// One size of pot, of which she owns `count`. `fill_line` is the percentage that's safe to fill.
pub data Pot {
  key id: Int,
  name: Text,
  litres: Litres,
  vessel: Vessel = :pot,
  fill_line: FillLine = 80,
  count: PotCount = 1,
}

// `trim_loss` is the percentage that's peeled or picked off. `in_store` is counted before that.
// `ticked_as` is what the market list said when she ticked it off.
pub data Ingredient {
  key id: Int,
  name: Text,
  stall: Stall = :other,
  unit: Unit = :kg,
  trim_loss: Loss = 0,
  in_store: Stock = 0,
  measures: List<Measure> = [],
  ticked_as: Text? = none,
}

// Each ingredient has its own measures, since a derica of rice outweighs a derica of egusi. `size`
// is in the ingredient's unit.
pub data Measure {
  key id: Int,
  name: Text,
  size: Amount? = none,
  is_sold: Bool = false,
  price: Naira? = none,
}

// What an ingredient is added up in.
pub table Unit | label: Str {
  kg           | "kg"
  litre        | "litres"
  piece        | "pieces"
}

pub table Stall | label: Str {
  grains        | "Grains and flour"
  produce       | "Pepper and vegetables"
  meat          | "Meat and fish"
  provisions    | "Oil and provisions"
  other         | "Elsewhere"
}

pub fn Plan.ingredient(self, id: Int) -> edit Ingredient? {
  @ingredients.first_where(it => it.id == id)
}

pub fn Course.helpings_for(self, group: Group) -> Helpings { @helpings.get(group.id) else 1 }

pub fn Course.is_served(self) -> Bool { @dishes.any(dish => dish.is_served) }

pub fn Dish.appetite_of(self, group: Group) -> Appetite { @appetites.get(group.id) else 5 }

// What's left of the recipe, as written, once it's cooked.
pub fn Recipe.served_ml(self) -> Int { @litres.units * (100 - @cooking_loss) }

pub fn Recipe.keeping_minutes(self) -> Int { @keeps.units * 6 }

// A saved plan may have two spellings of a name, and then the exact one is meant.
pub fn Ingredient.measure_named(self, name: Str) -> edit Measure? {
  if @measures.find_where(it => it.name == name) is some(at) { return @measures[at] }
  @measures.first_where(measure => is_same_word(measure.name, name))
}

pub fn Dish.calls_for(self, ingredient_id: Int) -> Bool {
  @recipe.lines.any(line => line.ingredient_id == ingredient_id)
}

pub fn Recipe.lines_for(self, ingredient: Ingredient) -> List<Line> {
  @lines.filter(line => line.ingredient_id == ingredient.id)
}

pub fn Plan.guest_count(self) -> Int { @groups.sum(group => group.guests) }

pub fn Plan.dishes(self) -> List<Dish> { @courses.flat_map(course => course.dishes) }

pub fn Plan.group(self, id: Int) -> edit Group? { @groups.first_where(it => it.id == id) }

pub fn Plan.pot(self, id: Int) -> edit Pot? { @pots.first_where(it => it.id == id) }

pub fn Plan.ingredient_named(self, name: Str) -> read Ingredient? {
  if @ingredients.find_where(it => it.name == name) is some(at) { return @ingredients[at] }
  @ingredients.first_where(it => is_same_word(it.name, name))
}

pub fn Plan.course(self, id: Int) -> edit Course? { @courses.first_where(it => it.id == id) }

pub fn Plan.dish(self, id: Int) -> edit Dish? {
  at = try @courses.find_where(course => course.dishes.any(it => it.id == id))
  @courses[at].dishes.first_where(it => it.id == id)
}

pub fn Plan.line(self, dish_id: Int, id: Int) -> edit Line? {
  (try @dish(dish_id)).recipe.lines.first_where(it => it.id == id)
}

pub fn Plan.measure(self, ingredient_id: Int, id: Int) -> edit Measure? {
  (try @ingredient(ingredient_id)).measures.first_where(it => it.id == id)
}

// Which of the style sheet's twelve colors the dish has.
pub fn Dish.color(self) -> Int { @id.floor_mod(12) }
