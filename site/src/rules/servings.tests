import ./plan { Appetite, Guests }

const elders = Group { id: 1, name: "Elders", guests: 100 }
const children = Group { id: 2, name: "Children", guests: 45 }

fn dish(for_elders: Appetite, for_children: Appetite) -> Dish {
  var made = Dish { id: 0, name: "Rice" }
  made.appetites[elders.id] = for_elders
  made.appetites[children.id] = for_children
  made
}

fn course_of(take dishes: List<Dish>) -> Course {
  var course = Course { id: 0, name: "Rice", dishes }
  course.helpings[children.id] = 0.5
  course
}

test "half a serving is planned as a whole one" { expect planned(course_of([]), children) == 23 }

test "a third rice takes its servings from the other two" {
  expect dish_totals(course_of([dish(6, 9), dish(4, 1)]), [elders, children]) == [81, 42]
  three = course_of([dish(6, 9), dish(4, 1), dish(10, 0)])
  expect dish_totals(three, [elders, children]) == [51, 22, 50]
}

test "the odd serving of a tie goes to the first dish" {
  expect group_shares(course_of([dish(5, 5), dish(5, 5), dish(5, 5)]), elders) == [34, 33, 33]
}

test "guests who fancy nothing share what's served equally" {
  resting = Dish { ..dish(9, 9), is_served: false }
  expect group_shares(course_of([resting, dish(0, 5), dish(0, 5)]), elders) == [0, 50, 50]
  expect group_shares(course_of([resting]), elders) == [0]
}

test "there's nothing to share without guests or dishes" {
  expect dish_totals(course_of([dish(5, 5)]), []) == [0]
  expect dish_totals(course_of([]), [elders]) == []
}

test "a dish that's liked more never gets fewer servings" (
  appetites: List<Appetite>,
  guests: Guests,
) {
  course = course_of(appetites.map(appetite => dish(appetite, 0)))
  shares = group_shares(course, Group { ..elders, guests })
  for at, appetite in appetites {
    for other in 0..appetites.size {
      if appetite > appetites[other] { expect shares[at] >= shares[other] }
    }
  }
}

fn named(name: Str, appetite: Appetite) -> Dish { Dish { ..dish(appetite, 0), name } }

test "orders follow the menu, and leave out what nobody will eat" {
  rice = course_of([named("Ofada", 0), named("Fried", 1), named("Jollof", 3)])
  soup = course_of([named("Egusi", 2), Dish { ..named("Ewedu", 9), is_served: false }])
  found = orders(Plan { groups: [elders], courses: [rice, soup] })
  expect found.map(it => "{it.servings} {it.dish.name}") == ["25 Fried", "75 Jollof", "100 Egusi"]
}
