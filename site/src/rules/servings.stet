// Divides the servings of a course among the dishes that compete for them.
import ./plan { Course, Dish, Group, Plan }

type Whole = Decimal(0)

// A dish, and how much of it the kitchen has to cook.
pub data Order { dish: Dish, servings: Size }

// The servings planned for a group. The dishes have no part in this, which is why a third rice
// doesn't make anyone eat more rice.
pub fn planned(course: Course, group: Group) -> Size {
  spec hundredths = group.guests * course.helpings_for(group).units
  claim hundredths <= result * 100 < hundredths + 100

  (group.guests * course.helpings_for(group).units).ceil_div(100)
}

pub fn wants_nothing(course: Course, group: Group) -> Bool {
  course.dishes.all(dish => not dish.is_served or dish.appetite_of(group) == 0)
}

// Guests who fancy nothing in a course still have to eat, so they count its dishes equally.
fn weight(course: Course, dish: Dish, group: Group) -> Int {
  if not dish.is_served { return 0 }
  if wants_nothing(course, group) { 1 } else { dish.appetite_of(group) }
}

// Returns one group's servings of each dish, in the order of the course's dishes.
pub fn group_shares(course: Course, group: Group) -> List<Int> {
  claim result.size == course.dishes.size
  claim result.sum() == if course.is_served() { planned(course, group) } else { 0 }
  claim every share in result { share >= 0 }

  // Each share is less than one serving from its exact proportion.
  spec whole = course.dishes.sum(dish => weight(course, dish, group))
  claim if course.is_served() {
    every at, dish in course.dishes {
      -whole < result[at] * whole - planned(course, group) * weight(course, dish, group) < whole
    }
  }

  // Nothing is cooked that's off the menu, or that these guests would pass over for another dish.
  claim every at, dish in course.dishes {
    if not dish.is_served or (dish.appetite_of(group) == 0 and not wants_nothing(course, group)) {
      result[at] == 0
    }
  }

  weights = course.dishes.map(dish => weight(course, dish, group))
  shares = Whole.units(planned(course, group)).split_by_weights(weights)
    else return List.filled(course.dishes.size, 0)
  shares.map(share => share.units)
}

// Returns the whole party's servings of each dish, in the order of the course's dishes.
pub fn dish_totals(course: Course, groups: [Group]) -> List<Int> {
  claim result.size == course.dishes.size
  claim if course.is_served() { result.sum() == groups.sum(group => planned(course, group)) }
  claim if not course.is_served() { result.sum() == 0 }
  claim every at, total in result {
    total == groups.sum(group => group_shares(course, group)[at])
  }

  var totals = List.filled(course.dishes.size, 0)
  for group in groups { add_each(edit totals, group_shares(course, group)) }

  totals
}

fn add_each(edit totals: List<Int>, shares: [Int]) {
  require totals.size == shares.size
  claim totals.size == shares.size and totals.sum() == old totals.sum() + shares.sum()
  claim every at, share in shares { totals[at] == (old totals)[at] + share }

  for at, share in shares { totals[at] += share }
}

// Returns every dish that someone will eat, in the order of the menu.
pub fn orders(plan: Plan) -> List<Order> {
  claim result.sum(order => order.servings) == plan.courses.sum(course => {
    if course.is_served() { plan.groups.sum(group => planned(course, group)) } else { 0 }
  })

  var found = List<Order>()
  for course in plan.courses { found.append(course_orders(course, plan.groups)) }

  found
}

fn course_orders(course: Course, groups: [Group]) -> List<Order> {
  spec total = if course.is_served() { groups.sum(group => planned(course, group)) } else { 0 }
  claim result.sum(order => order.servings) == total

  var found = List<Order>()
  for at, servings in dish_totals(course, groups) {
    if servings != 0 { found.push(Order { dish: course.dishes[at], servings }) }
  }

  found
}
