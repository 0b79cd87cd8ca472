test "a dish whose id is 0 has a row of its own" {
  course = Course { id: 1, name: "Rice", dishes: [Dish { id: 0, name: "Jollof" }] }
  expect Set.of(rows_of(course).map(row => row.id())).size == 2
}

test "rows that differ never share a key" (a: (i8, i8?), b: (i8, i8?)) {
  first = GridRow { name: "", course_id: a.0, dish_id: a.1.map(id => Int(id)) }
  second = GridRow { name: "", course_id: b.0, dish_id: b.1.map(id => Int(id)) }
  expect (first.id() == second.id()) == (a == b)
}
