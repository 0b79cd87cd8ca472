test "a dish whose id is 0 has a row of its own" {
  course = Course { id: 1, name: "Rice", dishes: [Dish { id: 0, name: "Jollof" }] }
  expect Set.of(rows_of(course).map(row => row.id())).size == 2
}
