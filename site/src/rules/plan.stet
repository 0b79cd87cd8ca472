// Everything that the caterer types. All else on the page is worked out from a Plan.
//
// The upper limits are far beyond any real party. They catch a slipped finger, and they keep the
// arithmetic within 128 bits.

pub type Guests = Int where 0 <= it <= 50_000, "Enter from 0 to 50,000 guests."
pub type Helpings = Decimal(2) where 0 <= it <= 10, "Enter from 0 to 10 servings."
pub type Appetite = Int where 0 <= it <= 10, "Enter an appetite from 0 to 10."

pub data Plan { title: Text = "", groups: List<Group> = [], courses: List<Course> = [] }

pub data Group { key id: Int, name: Text, guests: Guests }

// The dishes of a course compete for its servings. `helpings` has the servings for each guest, by
// the id of their group.
pub data Course {
  key id: Int,
  name: Text,
  helpings: Map<Int, Helpings> = Map(),
  dishes: List<Dish> = [],
}

// `appetites` goes by the id of a group. A dish that isn't served keeps its recipe for another day.
pub data Dish {
  key id: Int,
  name: Text,
  is_served: Bool = true,
  appetites: Map<Int, Appetite> = Map(),
}

pub fn Course.helpings_for(self, group: Group) -> Helpings { @helpings.get(group.id) else 1 }

pub fn Course.is_served(self) -> Bool { @dishes.any(dish => dish.is_served) }

pub fn Dish.appetite_of(self, group: Group) -> Appetite { @appetites.get(group.id) else 5 }
