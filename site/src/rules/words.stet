// Compares and inflects the names that people type.
import unicode

// Whether two words name the same thing, as "Derica" and "dericas" do.
pub fn is_same_word(a: Str, b: Str) -> Bool { key(a) == key(b) }

pub fn key(name: Str) -> Text { unicode.name_key(plural(name)) }

pub fn plural(name: Str) -> Text {
  (noun, rest) = name.trim().cut_text(" of ")
  if rest is some(contents) { "{plural_noun(noun)} of {contents}" } else { plural_noun(noun) }
}

fn plural_noun(noun: Str) -> Text {
  word = noun.lower_ascii()
  if word is "" | "g" | "kg" | "ml" | "cl" | "l" | "tsp" | "tbsp" { return noun }
  if ["ch", "sh", "ss", "x", "ato"].any(ending => word.ends_with(ending)) { return "{noun}es" }
  if noun.strip_suffix("af") is some(stem) { return "{stem}aves" }
  if word.ends_with("s") or word.ends_with(")") { noun } else { "{noun}s" }
}

expect ["bag", "bunch", "glass", "leaf", "kg", "cups", "tin of 400 g"].map(plural)
  == ["bags", "bunches", "glasses", "leaves", "kg", "cups", "tins of 400 g"]

expect is_same_word("Paint Bucket ", "paint buckets") and is_same_word("BUNCH", "bunches")
expect is_same_word("tomato", "Tomatoes") and not is_same_word("basket", "small basket")
