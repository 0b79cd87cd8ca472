// Divides the servings of a course among the dishes that compete for them.
import ./plan { Course, Dish, Group, Plan }

type Whole = Decimal(0)

// A dish, and how much of it the kitchen has to cook.
pub data Order { dish: Dish, servings: Size }

// The servings planned for a group. The dishes have no part in this, which is why a third rice
// doesn't make anyone eat more rice.
pub fn planned(course: Course, group: Group) -> Size {
  spec hundredths = group.guests * (course.helpings.get(group.id)?.units else 100)
  claim hundredths <= result * 100 < hundredths + 100

  (group.guests * course.helpings_for(group).units).ceil_div(100)
}

// How much a group wants a dish, as the grid shows it. One that's off the menu counts for nothing.
spec fn liking(dish: Dish, group: Group) -> Int {
  if dish.is_served { dish.appetites.get(group.id) else 5 } else { 0 }
}

pub fn wants_nothing(course: Course, group: Group) -> Bool {
  claim result == every dish in course.dishes { liking(dish, group) == 0 }

  course.dishes.all(dish => not dish.is_served or dish.appetite_of(group) == 0)
}

// Guests who fancy nothing in a course still have to eat, so they count its dishes equally.
fn weight(course: Course, dish: Dish, group: Group) -> Int {
  claim if any other in course.dishes { liking(other, group) > 0 } {
    result == liking(dish, group)
  } else {
    result == if dish.is_served { 1 } else { 0 }
  }

  if not dish.is_served { return 0 }
  if wants_nothing(course, group) { 1 } else { dish.appetite_of(group) }
}

// Returns one group's servings of each dish, in the order of the course's dishes.
pub fn group_shares(course: Course, group: Group) -> List<Int> {
  claim result.size == course.dishes.size
  claim result.sum() == if course.is_served() { planned(course, group) } else { 0 }
  claim every share in result { share >= 0 }

  // Each share is less than one serving from its exact proportion.
  spec whole = course.dishes.sum(dish => weight(course, dish, group))
  claim if course.is_served() {
    every at, dish in course.dishes {
      -whole < result[at] * whole - planned(course, group) * weight(course, dish, group) < whole
    }
  }

  // Nothing is cooked that's off the menu, or that these guests would pass over for another dish.
  claim every at, dish in course.dishes {
    if not dish.is_served or (dish.appetite_of(group) == 0 and not wants_nothing(course, group)) {
      result[at] == 0
    }
  }

  weights = course.dishes.map(dish => weight(course, dish, group))
  shares = Whole.units(planned(course, group)).split_by_weights(weights)
    else return List.filled(course.dishes.size, 0)
  shares.map(share => share.units)
}

// What all the groups together will eat of the course's dish at this position.
spec fn eaten(course: Course, groups: [Group], at: Int) -> Int {
  require 0 <= at < course.dishes.size

  groups.sum(group => group_shares(course, group)[at])
}

// The order is for one of the course's dishes, and for just what will be eaten of that dish.
spec fn is_from(order: Order, course: Course, groups: [Group]) -> Bool {
  any at, dish in course.dishes {
    identical(order.dish, dish) and order.servings == eaten(course, groups, at)
  }
}

// Each of the course's dishes that anyone will eat has an order, for just that much.
spec fn is_catered(course: Course, groups: [Group], found: [Order]) -> Bool {
  every at, dish in course.dishes {
    eaten(course, groups, at) == 0 or any order in found {
      identical(order.dish, dish) and order.servings == eaten(course, groups, at)
    }
  }
}

// Returns the whole party's servings of each dish, in the order of the course's dishes.
pub fn dish_totals(course: Course, groups: [Group]) -> List<Int> {
  claim result.size == course.dishes.size
  claim if course.is_served() { result.sum() == groups.sum(group => planned(course, group)) }
  claim if not course.is_served() { result.sum() == 0 }
  claim every at, total in result { total == eaten(course, groups, at) }
  claim every at, dish in course.dishes { dish.is_served or result[at] == 0 }

  var totals = List.filled(course.dishes.size, 0)
  for group in groups { add_each(edit totals, group_shares(course, group)) }

  totals
}

fn add_each(edit totals: List<Int>, shares: [Int]) {
  require totals.size == shares.size
  claim totals.size == shares.size and totals.sum() == old totals.sum() + shares.sum()
  claim every at, share in shares { totals[at] == (old totals)[at] + share }

  for at, share in shares { totals[at] += share }
}

// Returns every dish that someone will eat, in the order of the menu.
pub fn orders(plan: Plan) -> List<Order> {
  claim result.sum(order => order.servings) == plan.courses.sum(course => {
    if course.is_served() { plan.groups.sum(group => planned(course, group)) } else { 0 }
  })

  claim every order in result {
    any course in plan.courses { is_from(order, course, plan.groups) }
  }

  claim every course in plan.courses { is_catered(course, plan.groups, result) }

  // Nothing is cooked or shopped for that's off the menu, or that nobody will eat.
  claim every order in result { order.dish.is_served and order.servings > 0 }

  var found = List<Order>()
  for course in plan.courses { found.append(course_orders(course, plan.groups)) }

  found
}

fn course_orders(course: Course, groups: [Group]) -> List<Order> {
  spec total = if course.is_served() { groups.sum(group => planned(course, group)) } else { 0 }
  claim result.sum(order => order.servings) == total
  claim every order in result { is_from(order, course, groups) }
  claim is_catered(course, groups, result)
  claim every order in result { order.dish.is_served and order.servings > 0 }

  var found = List<Order>()
  for at, servings in dish_totals(course, groups) {
    if servings != 0 { found.push(Order { dish: course.dishes[at], servings }) }
  }

  found
}
