import unicode

// What a shopper takes for the count, which runs on for as long as the text looks like a number.
fn leading_number(text: Str) -> Str {
  unicode.split_prefix_where(text, c => not unicode.is_letter(c) and c != '×').0.trim()
}

test "no part of a measure's name can be read as part of its count" (count: u16, rest: Text) {
  measure = each("bag", "1/2 bag", "25kg", "½ tin", ".5 litre", "Ìgò", "") + rest
  expect leading_number(counted(one * count, measure)) == whole(count)
}
