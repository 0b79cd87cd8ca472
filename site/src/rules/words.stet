// Compares and inflects the names that people type.
import text_search
import unicode

// Whether two words name the same thing, as "Derica" and "dericas" do.
pub fn is_same_word(a: Str, b: Str) -> Bool { key(a) == key(b) }

pub spec fn is_named(word: Str, names: [Text]) -> Bool {
  any name in names { name == word or is_same_word(name, word) }
}

// Keeps the first spelling of each word.
pub fn without_repeats(words: [Text]) -> List<Text> {
  claim every word in words { is_named(word, result) }
  claim every name in result { words.has(name) }
  claim every later in 0..result.size {
    every earlier in 0..later { not is_same_word(result[earlier], result[later]) }
  }

  var names = List<Text>()
  for word in words {
    if not names.any(known => is_same_word(known, word)) { names.push(word) }
  }

  names
}

pub fn key(name: Str) -> Text {
  unicode.name_key(unicode.trim(name).lower_ascii().words().list().map(stem).join(" "))
}

// A name's key, and two more that ignore marks, spaces and hyphens. "Beans-flour" meets "Bean
// flour" if its words are stemmed and then joined, and "Beansflour" if they're joined first.
pub type Look { pub readonly exact: Text, stemmed_first: Text, joined_first: Text }

pub fn Look.new(name: Str) -> Look {
  claim result.exact == key(name)

  plain = text_search.fold(name).replace("-", " ")
  parts = plain.words().list()
  Look {
    exact: key(name),
    stemmed_first: parts.map(stem).join(""),
    joined_first: stem(parts.join("")),
  }
}

// Whether two names may be one thing. Only she can say, since marks tell Yoruba words apart.
pub fn Look.is_like(self, other: Look) -> Bool {
  @exact == other.exact
    or @stemmed_first == other.stemmed_first
    or @joined_first == other.joined_first
}

// The ways that a plural can end, each with what it shares with the singular.
const plural_endings: List<(Text, Text)> = [
  ("ies", "i"), ("ys", "i"), ("oes", "o"), ("lves", "lf"), ("aves", "af"), ("feets", "foot"),
  ("s", ""),
]

// What a lowercase word and its plural both come to. It needn't be a word, as in "berri".
fn stem(word: Str) -> Text {
  many = plural_noun(word)
  for (ending, shared) in plural_endings {
    if many.strip_suffix(ending) is some(start) { return "{start}{shared}" }
  }

  many
}

pub fn plural(name: Str) -> Text {
  (noun, rest) = unicode.trim(name).cut_text(" of ")
  if rest is some(contents) {
    "{plural_noun(noun.trim())} of {contents}"
  } else {
    plural_noun(noun)
  }
}

fn plural_noun(noun: Str) -> Text {
  word = noun.lower_ascii()
  if word is "" | "g" | "kg" | "ml" | "cl" | "l" | "tsp" | "tbsp" { return noun }
  if ["ch", "sh", "ss", "x", "ato"].any(ending => word.ends_with(ending)) { return "{noun}es" }
  if noun.strip_suffix("af") is some(start) { return "{start}aves" }
  if word.ends_with("lf") { return "{noun.first_bytes(noun.size - 1)}ves" }
  if word.strip_suffix("y") is some(start) and ends_in_consonant(start) {
    return "{noun.first_bytes(start.size)}ies"
  }

  if word.ends_with("s") or word.ends_with(")") { noun } else { "{noun}s" }
}

fn ends_in_consonant(word: Str) -> Bool {
  letter = text_search.fold(word).bytes.last() else return false
  letter is 'a'..='z' and not "aeiou".has(letter)
}

expect ["bag", "bunch", "glass", "leaf", "kg", "cups", "tin of 400 g"].map(plural)
  == ["bags", "bunches", "glasses", "leaves", "kg", "cups", "tins of 400 g"]

expect is_same_word("Paint Bucket ", "paint buckets") and is_same_word("BUNCH", "bunches")
expect is_same_word("tomato", "Tomatoes") and not is_same_word("basket", "small basket")

test "capitals make no difference to a name" {
  name = each("Bitter leaf", "loaf", "tin of milk", "bunch of ugu")
  expect is_same_word(name.upper_ascii(), name) and is_same_word(name.upper_ascii(), plural(name))
}

test "any text matches itself in capitals" (name: Text) {
  expect is_same_word(name.upper_ascii(), name)
}
