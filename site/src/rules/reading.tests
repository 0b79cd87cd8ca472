import ../example

test "a file opens just when it has every part of a plan" {
  party = Plan { title: "Wedding", pots: example.party().pots }
  saved = json.parse(json.encode(party))
  var file = json.object(), is_whole = true
  for part in saved.root().entries() {
    if each(true, false) { file = file.raw(part.name, part.value.json()) } else { is_whole = false }
  }

  expect read_plan(file.finish()) == if is_whole { some(party) } else { none }
}
