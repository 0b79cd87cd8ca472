import unicode

// What a shopper takes for the count, which runs on for as long as the text looks like a number.
fn leading_number(text: Str) -> Str {
  unicode.split_prefix_where(text, c => not unicode.is_letter(c) and c != '×').0.trim()
}

test "no part of a measure's name can be read as part of its count" (count: u16, rest: Text) {
  measure = each("bag", "1/2 bag", "25kg", "½ tin", ".5 litre", "Ìgò", "") + rest
  expect leading_number(counted(one * count, measure)) == whole(count)
  expect leading_number(in_quarters(one * count + 5 * quarter, measure))
    == "{whole(i128(count) + 1)}¼"
}

test "quarters are written as fractions" {
  expect [4, 5, 6, 7, 8, 39, 4940].map(count => in_quarters(quarter * count, "cup"))
    == ["1 cup", "1¼ cups", "1½ cups", "1¾ cups", "2 cups", "9¾ cups", "1,235 cups"]
  expect in_quarters(6 * quarter, "1/2 bag") == "1½ × 1/2 bag"
}
