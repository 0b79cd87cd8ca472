// These come from the dictionary, and not from `plural`.
const nouns = [
  ("onion", "onions"), ("chilli", "chillies"), ("chili", "chilis"), ("berry", "berries"),
  ("anchovy", "anchovies"), ("turkey", "turkeys"), ("cookie", "cookies"), ("mango", "mangoes"),
  ("avocado", "avocados"), ("potato", "potatoes"), ("half", "halves"), ("loaf", "loaves"),
  ("clove", "cloves"), ("olive", "olives"), ("radish", "radishes"), ("peach", "peaches"),
  ("pea", "peas"), ("pear", "pears"), ("box", "boxes"), ("glass", "glasses"), ("foot", "feet"),
  ("ml", "mls"), ("tbsp", "tbsps"), ("ẹ̀gúsí", "ẹ̀gúsís"),
]

data Typed { is_plural: Bool, is_shouted: Bool, has_extra_space: Bool }

// The noun goes at some place among the other words.
fn written(noun: Int, others: [Str], place: Int, typed: Typed) -> Text {
  var parts = others.map(it => Text(it))
  parts.insert(place, if typed.is_plural { nouns[noun].1 } else { nouns[noun].0 })
  name = parts.join(if typed.has_extra_space { "  " } else { " " })
  if typed.is_shouted { unicode.upper(name) } else { name }
}

test "names match just when they name one thing, however they're typed" (
  a: Typed,
  b: Typed,
  pick: u8,
) {
  (others, place) = each<(List<Str>, Int)>(
    ([], 0),
    (["dried"], 1),
    (["tin", "of"], 2),
    (["of", "beef"], 0),
    (["(fresh)"], 0),
  )
  for first in 0..nouns.size {
    for second in [first, pick % nouns.size] {
      expect is_same_word(written(first, others, place, a), written(second, others, place, b))
        == (first == second)
    }
  }
}

test "the plural that the list shows can be typed back" (start: Text) {
  name = start + each("", "leaf", "tin  of milk", "half", "cup\u{feff}", "ß")
  expect is_same_word(plural(name), name)
}

test "a plural is the dictionary's, apart from a few odd ones" {
  (before, after) = each(("", ""), ("big ", ""), ("", " of oil"))
  for (one, many) in nouns {
    if one is "chilli" | "mango" | "foot" | "ml" | "tbsp" { continue }
    expect plural(before + one + after) == before + many + after
  }
}

test "lf takes lves, and y takes ies just after a consonant, in capitals too" {
  for letter in "abcdefghijklmnopqrstuvwxyzẹọṣń2 -".chars {
    y = if "aeiouẹọ2 -".contains("{letter}") { "ys" } else { "ies" }
    for (one, many) in [("ba{letter}y", "ba{letter}{y}"), ("b{letter}lf", "b{letter}lves")] {
      expect plural(one) == many and unicode.lower(plural(unicode.upper(one))) == many
      expect is_same_word(one, many) and is_same_word(one, "{one}s")
    }
  }
}
