import unicode
import ./needs { Need }
import ./plan { Amount, Ingredient, Line, Litres, Measure, Quantity, Recipe, Unit }

test "kilos and litres count toward a recipe's room, and pieces don't" {
  (unit, measure) = each((Unit.kg, "kg"), (Unit.litre, "litre"), (Unit.piece, "piece"))
  lines = [Line { id: 1, ingredient_id: 2, amount: 16, measure }]
  dish = Dish { id: 3, name: "Stew", recipe: Recipe { litres: 10, lines } }
  warning = about_room(dish, Plan { ingredients: [Ingredient { id: 2, name: "Stock", unit }] })
  expect (warning is none) == (unit == :piece)
}

// Each is added up in some unit, and written in a measure that holds so many ml and grams.
table Food | unit: Unit | measure: Str | ml: Int | grams: Int {
  water    | :litre     | "litres"     | 1000    | 0
  oil      | :litre     | "bottle"     | 750     | 0
  milk     | :kg        | "ml"         | 1       | 0
  rice     | :kg        | "g"          | 0       | 1
  yam      | :kg        | "tuber"      | 0       | 3000
  chicken  | :piece     | "kg"         | 0       | 1000
  cubes    | :piece     | "piece"      | 0       | 0
}

fn ingredient_for(food: Food) -> Ingredient {
  measures = [
    Measure { id: 1, name: "bottle", size: 0.75 },
    Measure { id: 2, name: "tuber", size: 3 },
  ]
  Ingredient { id: Int(food), name: food.name, unit: food.unit, measures }
}

// A kilo takes at least two thirds of a litre. It tries the rooms on each side of the limit.
test "there's a warning just when the ingredients can't fit the room" (drawn: List<(Food, u8)>) {
  var lines = List<Line>(), thirds_of_ml = 0
  for id, (food, more) in drawn {
    count = Int(more) % 20 + 1
    amount = Quantity.units(count * 1000)
    lines.push(Line { id, ingredient_id: Int(food), amount, measure: food.measure })
    thirds_of_ml += count * (food.ml * 3 + food.grams * 2)
  }

  tenths = (thirds_of_ml.ceil_div(300) - each(0, 1)).clamp(1, 10_000)
  dish = Dish { id: 1, name: "Stew", recipe: Recipe { litres: Litres.units(tenths), lines } }
  warning = about_room(dish, Plan { ingredients: Food.all.map(ingredient_for) })
  expect (warning is none) == (thirds_of_ml <= tenths * 300)
}

fn room_asked_for(litres: Litres, amounts: [(Amount, Food)]) -> Text? {
  lines = amounts.map(((amount, food)) => {
    Line { id: Int(food), ingredient_id: Int(food), amount, measure: food.measure }
  })

  dish = Dish { id: 1, name: "Stew", recipe: Recipe { litres, lines } }
  warning = try about_room(dish, Plan { ingredients: Food.all.map(ingredient_for) })
  try warning.cut_text("at least ").1
}

test "a warning about room gives the least that would do, rounded up to a tenth of a litre" {
  expect room_asked_for(10, [(1, :chicken), (9.3, :water)]) is none
  expect room_asked_for(10, [(1, :chicken), (9.4, :water)]) == "10.1 litres."
  expect room_asked_for(10, [(10, :water), (0.001, :rice)]) == "10.1 litres."
  expect room_asked_for(10, [(123.41, :water)]) == "123.5 litres."
  expect room_asked_for(0.1, [(1, :water)]) == "1 litre."
  expect room_asked_for(0.1, [(1, :oil)]) == "0.8 litres."
}

fn flags_for(names: [Text]) -> List<Text> {
  about_namesakes(names.map(name => Item {
    ingredient: Ingredient { id: 1, name },
    uses: [],
    need: Need { in_pots: 0, unconverted: [] },
    untrimmed: 0,
    to_buy: 0,
    lots: [],
  }))
}

// Each is a different thing, written plainly, with its marks, and with its plurals.
const foods = [
  ["efo", "ẹ̀fọ́", "efos"],
  ["efo soko", "ẹ̀fọ́ ṣọkọ", "efo sokos"],
  ["efo oko", "ẹ̀fọ́ oko", "efo okos"],
  ["ata rodo", "ata ròdò", "ata rodos"],
  ["bitter leaf", "bittér léaf", "bitter leaves"],
  ["curry leaf", "currý leaf", "curry leaves"],
  ["beans flour", "beanṣ flour", "beans flours"],
  ["yam", "yàm", "yams"],
  ["yam flour", "yàm flour", "yam flours"],
]

table Gap       | text: Str {
  space         | " "
  spaces        | "  "
  hard_space    | "\u{a0}"
  closed        | ""
  hyphen        | "-"
  hard_hyphen   | "\u{2011}"
  spaced_hyphen | " - "
}

data Typed { form: u8, gap: Gap, is_shouted: Bool, has_loose_marks: Bool }

fn written(food: Int, typed: Typed) -> Text {
  var name = foods[food][typed.form % 3].replace(" ", typed.gap.text)
  if typed.is_shouted { name = unicode.upper(name) }
  if typed.has_loose_marks { unicode.nfd(name) } else { name }
}

test "two items are flagged just when they're one food, however it's typed" (a: Typed, b: Typed) {
  for first in 0..foods.size {
    for second in 0..foods.size {
      flags = flags_for([written(first, a), written(second, b)])
      expect flags.size == if first == second { 1 } else { 0 }
    }
  }
}

test "a plural before a hyphen is no difference, and a third spelling gets one more flag" {
  flags = flags_for(["Bean flour", "Yam", "Beans-flour", "Beanflour"])
  expect flags.map(it => Text(it.cut_text(" are ").0))
    == ["Bean flour and Beans-flour", "Bean flour and Beanflour"]
}

test "each spelling that's like another is named, in any order" {
  names: List<Text> = ["Bean flour", "Beansflour", "Beans flour"]
  turn = each(0..3)
  flags = flags_for(names[turn..] + names[..turn])
  expect names.all(name => flags.any(flag => flag.contains(name)))
}
