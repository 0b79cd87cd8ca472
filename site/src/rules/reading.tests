import ../example
import ./plan { Ingredient, Measure }
import ./words

// An older file has nothing on the cooking day.
test "a file opens just when it has every part that plans have always had" {
  party = Plan { title: "Wedding", pots: example.party().pots }
  saved = json.parse(json.encode(party))
  var file = json.object(), is_whole = true
  for part in saved.root().entries() {
    if each(true, false) {
      file = file.raw(part.name, part.value.json())
    } else if part.name is not "serving_hour" | "fires" | "washing" {
      is_whole = false
    }
  }

  expect read_plan(file.finish()) == if is_whole { some(party) } else { none }
}

// A file is refused for two spellings from one row. These answers are those of the reader in
// 2ef9f11, and mustn't change when the matching of names does.
const spellings: List<List<Text>> = [
  ["Onions", "onion", " ONION "],
  ["Tomato", "tomatoes"],
  ["bunch", "Bunches"],
  ["Bitter leaf", "bitter leaves"],
  ["BITTER LEAF"],
  ["Bitter  leaf"],
  ["Bitterleaf"],
  ["tin of milk", "Tins of Milk"],
  ["tin of milks"],
  ["Chilli", "chillis"],
  ["Chillies"],
  ["jerry", "jerrys"],
  ["jerries"],
  ["half", "halfs"],
  ["halves"],
  ["kg", "KG"],
  ["kgs"],
  ["Ẹ̀fọ́", "e\u{323}\u{300}fo\u{323}\u{301}"],
  ["Efo"],
]

fn plan_with(a: Str, b: Str, are_measures: Bool) -> Plan {
  measures: List<Measure> = [Measure { id: 1, name: a }, Measure { id: 2, name: b }]
  ingredients: List<Ingredient> = if are_measures {
    [Ingredient { id: 1, name: "Rice", measures }]
  } else {
    [Ingredient { id: 1, name: a }, Ingredient { id: 2, name: b }]
  }

  Plan { title: "Wedding", ingredients }
}

test "a file is refused just when it repeats an ingredient or a measure" {
  are_measures = each(false, true)
  for row in spellings {
    for a in row {
      for b in spellings.flat_map(it => it) {
        party = plan_with(a, b, are_measures)
        expect read_file(json.encode(party)) == if row.has(b) { none } else { some(party) }
      }
    }
  }
}

test "the page turns down any name that a file would be refused for" (start: Text) {
  names = spellings.flat_map(row => row.map(name => Text(unicode.trim(start + name))))
  for at, a in names {
    for b in names[..at] {
      expect repeated_name(plan_with(a, b, false)) is none or words.is_same_word(a, b)
    }
  }
}
