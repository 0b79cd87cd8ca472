import ./edits
import ./plan { Plan }

fn names_on_cards(pots: [Pot]) -> List<Text> {
  pots.flat_map(
    pot => List.filled_by(
      pot.count,
      turn => Batch { pot, slot: :turn(turn), servings: 1 }.pot_name(),
    )
  )
}

// Most new pots are given a name that's in the kitchen or on a card already.
test "no two of her pots go by one name, whatever she calls them" (added: List<(Text, u8, u8)>) {
  var kitchen = Plan {}
  for (fresh, pick, count) in added {
    names = kitchen.pots.map(it => it.name) + names_on_cards(kitchen.pots) + [fresh]
    edits.add_pot(edit kitchen, names[pick % names.size])
    kitchen.pots[kitchen.pots.size - 1].count = count % 4
    shown = names_on_cards(kitchen.pots)
    expect Set.of(shown).size == shown.size
  }
}
