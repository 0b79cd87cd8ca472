// The party that a first visit opens with. Its sizes and prices are only plausible ones.
import ./rules/plan {
  Amount, Appetite, Course, Dish, Group, Helpings, Ingredient, Line, Loss, Measure, Naira, Plan,
  Pot, Recipe, Stall, Unit,
}

pub fn party() -> Plan {
  Plan {
    title: "Mama Funke's 70th",
    groups,
    courses: courses(),
    pots,
    ingredients: pantry,
    serving_hour: 14 * 60,
  }
}

const groups: List<Group> = [
  Group { id: 1, name: "Elders", guests: 120 },
  Group { id: 2, name: "Church friends", guests: 220 },
  Group { id: 3, name: "Young crowd", guests: 180 },
  Group { id: 4, name: "Children", guests: 80 },
]

const pots: List<Pot> = [
  Pot { id: 1, name: "Big iron pot", litres: 100, count: 2 },
  Pot { id: 2, name: "Middle pot", litres: 60, count: 3 },
  Pot { id: 3, name: "Soup pot", litres: 35, count: 2, fill_line: 85 },
  Pot { id: 4, name: "Agbada", litres: 30, count: 2, fill_line: 50, vessel: :pan },
]

const pantry: List<Ingredient> = numbered([
  ingredient(
    "Long-grain rice",
    :grains,
    [sold("bag", 50, 78_000), sold("paint bucket", 4, 7000), sold("derica", 0.8, 1500)],
    trim_loss: 2,
  ),
  ingredient(
    "Ofada rice",
    :grains,
    [sold("paint bucket", 4, 11_000), sold("derica", 0.8, 2400)],
    trim_loss: 6,
  ),
  ingredient(
    "Honey beans",
    :grains,
    [sold("paint bucket", 3.75, 8500), sold("derica", 0.75, 1800)],
    trim_loss: 12,
  ),
  ingredient("Yam flour", :grains, [sold("paint bucket", 2.5, 7500)]),
  ingredient("Yam", :produce, [sold("tuber", 3, 4000)], trim_loss: 20),
  ingredient(
    "Plantain",
    :produce,
    [sold("bunch", 14, 7000), used("finger", 1)],
    unit: :piece,
    trim_loss: 5,
  ),
  ingredient(
    "Tomatoes",
    :produce,
    [sold("basket", 25, 38_000), sold("paint bucket", 3, 5500)],
    trim_loss: 10,
  ),
  ingredient(
    "Tatashe",
    :produce,
    [sold("basket", 10, 24_000), sold("paint bucket", 2, 5500)],
    trim_loss: 15,
  ),
  ingredient(
    "Ata rodo",
    :produce,
    [sold("paint bucket", 2, 6500), sold("heap", 0.25, 1000)],
    trim_loss: 5,
  ),
  ingredient(
    "Onions",
    :produce,
    [sold("basket", 15, 21_000), sold("paint bucket", 3, 4800), used("bulb", 0.15)],
    trim_loss: 10,
  ),
  ingredient("Carrots and peas", :produce, [sold("kg", 1, 2500)], trim_loss: 10),
  ingredient("Efo shoko", :produce, [sold("bundle", 1.5, 1500)], trim_loss: 35),
  ingredient("Chicken", :meat, [sold("carton", 10, 48_000), sold("kg", 1, 5300)], trim_loss: 8),
  ingredient("Beef", :meat, [sold("kg", 1, 7000)], trim_loss: 10),
  ingredient("Crayfish", :meat, [sold("paint bucket", 0.8, 9000), sold("cup", 0.05, 700)]),
  ingredient(
    "Groundnut oil",
    :provisions,
    [sold("keg", 25, 72_000), sold("gallon", 5, 16_000), sold("bottle", 0.75, 2700)],
    unit: :litre,
  ),
  ingredient(
    "Palm oil",
    :provisions,
    [sold("gallon", 5, 12_000), sold("bottle", 0.75, 2000)],
    unit: :litre,
  ),
  ingredient("Egusi", :provisions, [sold("paint bucket", 2.5, 15_000), sold("derica", 0.5, 3200)]),
  ingredient("Stock cubes", :provisions, [sold("pack", 100, 2200), used("cube", 1)], unit: :piece),
])

fn courses() -> List<Course> {
  [
    course(
      1,
      "Rice",
      [0.7, 1, 1.2, 0.6],
      [
        dish(1, "Party jollof", [6, 8, 9, 9], jollof()),
        dish(2, "Fried rice", [3, 5, 6, 5], fried_rice()),
        Dish { ..dish(3, "Ofada rice", [8, 5, 3, 0], ofada()), is_served: false },
      ],
    ),
    course(
      2,
      "Swallow",
      [0.6, 0.4, 0.2, 0.1],
      [
        dish(4, "Pounded yam", [7, 7, 6, 5], pounded_yam()),
        dish(5, "Amala", [8, 5, 6, 1], amala()),
      ],
    ),
    course(
      3,
      "Soup",
      [0.6, 0.4, 0.2, 0.1],
      [dish(6, "Egusi soup", [6, 7, 7, 6], egusi()), dish(7, "Efo riro", [8, 6, 4, 2], efo_riro())],
    ),
    course(
      4,
      "Meat",
      [1, 1.25, 1.5, 0.75],
      [
        dish(8, "Peppered chicken", [5, 7, 8, 9], chicken()),
        dish(9, "Stewed beef", [6, 5, 5, 2], beef()),
      ],
    ),
    course(
      5,
      "Sides",
      [0.5, 0.75, 0.75, 1],
      [dish(10, "Dodo", [3, 5, 7, 9], dodo()), dish(11, "Moi-moi", [8, 6, 4, 2], moi_moi())],
    ),
  ]
}

fn jollof() -> Recipe {
  lines = written([
    "5 derica: Long-grain rice",
    "2 kg: Tomatoes",
    "1 kg: Tatashe",
    "150 g: Ata rodo",
    "5 bulb: Onions",
    "1 bottle: Groundnut oil",
    "12 cube: Stock cubes",
  ])
  Recipe { litres: 16, cooking_loss: 15, portion_ml: 350, minutes: 120, keeps: 4, lines }
}

fn fried_rice() -> Recipe {
  lines = written([
    "5 derica: Long-grain rice",
    "1.5 kg: Carrots and peas",
    "3 bulb: Onions",
    "500 ml: Groundnut oil",
    "10 cube: Stock cubes",
  ])
  Recipe { litres: 15, cooking_loss: 10, portion_ml: 350, minutes: 75, keeps: 2, lines }
}

fn ofada() -> Recipe {
  lines = written([
    "5 derica: Ofada rice",
    "1.5 kg: Tatashe",
    "300 g: Ata rodo",
    "4 bulb: Onions",
    "1 bottle: Palm oil",
    "2 cup: Crayfish",
  ])
  Recipe { litres: 15, cooking_loss: 12, portion_ml: 350, minutes: 75, keeps: 4, lines }
}

fn pounded_yam() -> Recipe {
  Recipe {
    litres: 10,
    cooking_loss: 25,
    portion_ml: 300,
    minutes: 60,
    keeps: 2,
    lines: written(["7.5 kg: Yam"]),
  }
}

fn amala() -> Recipe {
  Recipe {
    litres: 10,
    cooking_loss: 8,
    portion_ml: 300,
    minutes: 30,
    keeps: 2,
    lines: written(["1 paint bucket: Yam flour"]),
  }
}

fn egusi() -> Recipe {
  lines = written([
    "3 derica: Egusi",
    "1 kg: Efo shoko",
    "600 g: Tatashe",
    "150 g: Ata rodo",
    "3 bulb: Onions",
    "1 bottle: Palm oil",
    "3 cup: Crayfish",
    "8 cube: Stock cubes",
  ])
  Recipe { litres: 10, cooking_loss: 15, portion_ml: 200, minutes: 60, keeps: 8, lines }
}

// A handful of crayfish has no conversion on purpose, to show how that's flagged.
fn efo_riro() -> Recipe {
  lines = written([
    "4 kg: Efo shoko",
    "1.5 kg: Tatashe",
    "200 g: Ata rodo",
    "4 bulb: Onions",
    "600 ml: Palm oil",
    "4 handful: Crayfish",
    "8 cube: Stock cubes",
  ])
  Recipe { litres: 12, cooking_loss: 30, portion_ml: 200, minutes: 45, keeps: 4, lines }
}

fn chicken() -> Recipe {
  lines = written([
    "10 kg: Chicken",
    "800 g: Tatashe",
    "250 g: Ata rodo",
    "5 bulb: Onions",
    "1 litre: Groundnut oil",
    "14 cube: Stock cubes",
  ])
  Recipe { litres: 16, cooking_loss: 25, portion_ml: 160, minutes: 90, keeps: 8, lines }
}

fn beef() -> Recipe {
  lines = written([
    "5 kg: Beef",
    "1.5 kg: Tomatoes",
    "100 g: Ata rodo",
    "4 bulb: Onions",
    "400 ml: Groundnut oil",
    "8 cube: Stock cubes",
  ])
  Recipe { litres: 9, cooking_loss: 30, portion_ml: 120, minutes: 120, keeps: 8, lines }
}

fn dodo() -> Recipe {
  lines = written(["20 finger: Plantain", "1 bottle: Groundnut oil"])
  Recipe { vessel: :pan, litres: 5, cooking_loss: 20, portion_ml: 90, minutes: 45, keeps: 3, lines }
}

fn moi_moi() -> Recipe {
  lines = written([
    "3 derica: Honey beans",
    "700 g: Tatashe",
    "4 bulb: Onions",
    "500 ml: Groundnut oil",
    "2 cup: Crayfish",
    "8 cube: Stock cubes",
  ])
  Recipe { litres: 9, cooking_loss: 5, portion_ml: 170, minutes: 90, keeps: 6, lines }
}

// Reads lines such as "5 derica: Ofada rice".
fn written(texts: [Str]) -> List<Line> {
  List.filled_by(
    texts.size,
    at => read_line(at + 1, texts[at]) else panic("the example has a bad line"),
  )
}

fn read_line(id: Int, text: Str) -> Line? {
  (quantity, some(name)) = text.cut_text(": ") else return none
  (amount, some(measure)) = quantity.cut(' ') else return none
  found = try pantry.first_where(it => it.name == name)
  Line {
    id,
    ingredient_id: found.id,
    amount: try Amount.of(try plan.Quantity.read(amount)),
    measure,
  }
}

fn course(id: Int, name: Str, helpings: [Helpings], take dishes: List<Dish>) -> Course {
  Course { id, name, helpings: Map.of(groups, group => (group.id, helpings[group.id - 1])), dishes }
}

fn dish(id: Int, name: Str, appetites: [Appetite], take recipe: Recipe) -> Dish {
  Dish { id, name, appetites: Map.of(groups, group => (group.id, appetites[group.id - 1])), recipe }
}

fn ingredient(
  name: Str,
  stall: Stall,
  take measures: List<Measure>,
  unit: Unit = :kg,
  trim_loss: Loss = 0,
) -> Ingredient {
  Ingredient { id: 0, name, stall, unit, trim_loss, measures }
}

fn sold(name: Str, size: Amount, price: Naira) -> Measure {
  Measure { id: 0, name, size, is_sold: true, price }
}

fn used(name: Str, size: Amount) -> Measure { Measure { id: 0, name, size } }

fn numbered(take ingredients: List<Ingredient>) -> List<Ingredient> {
  for at in 0..ingredients.size {
    ingredients[at].id = at + 1
    for place in 0..ingredients[at].measures.size { ingredients[at].measures[place].id = place + 1 }
  }

  ingredients
}
