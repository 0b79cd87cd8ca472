import test_tabs { css, open_tab }
import ../example
import ../rules/plan { Ingredient }
import ../rules/random_edits { example_after }
import ../rules/small_plans { SmallDish, sold, wake }
import ./steps { add_named, enter, open_plan, to_buy }

with test_tabs

// Jollof is 9.059 times its recipe and fried rice is 5.6 times, and each recipe has 4 kg of rice.
test "rice is added up across its dishes, and then rounded up" {
  tab = open_tab("/?screen=market")
  tab.click(css("summary", text: "59.8 kg for 2 dishes"))
  expect tab.texts(css("[aria-label='Working for Long-grain rice'] li")) == [
    "Party jollof 36.2 kg",
    "Fried rice 22.4 kg",
    "Lost in trimming (2%) + 1.2 kg",
    "Spare after rounding up 568 g",
  ]
  expect to_buy(tab, "Long-grain rice") == ["1 bag", "2 paint buckets", "3 dericas"]
  expect tab.texts(css(".cost"))[0] == "₦96,500"
}

test "a dish that's off the menu isn't shopped for" {
  tab = open_tab("/?screen=market")
  expect to_buy(tab, "Ofada rice") == []
  tab.click("Menu")
  tab.click("Serve Ofada rice")
  tab.back()
  expect to_buy(tab, "Ofada rice") == ["4 paint buckets"]
}

test "the copied message has the purchases, and what couldn't be converted" {
  tab = open_tab("/?screen=market")
  tab.click("Copy as a message")
  message = tab.copied() else panic("nothing was copied")
  expect message.starts_with(
    "*Market list: Mama Funke's 70th*\n\n*Grains and flour*\nLong-grain rice: 1 bag + 2 paint buckets + 3 dericas\n"
  )
  expect message.contains("\nCrayfish: 1 paint bucket + 9.24 handfuls (no conversion)\n")
}

// These were worked out apart from this program, in exact fractions.
test "the budget adds up by stall and by guest, and admits what it leaves out" {
  tab = open_tab("/?screen=market")
  expect tab.texts(css(".subtotal")) == ["₦150,700", "₦332,200", "₦536,900", "₦115,400"]
  expect tab.texts(css(".stats dd"))[..3]
    == ["₦1,135,200", "and more, for 1 item not fully priced", "₦1,892"]
}

// 9.24 handfuls of 30 g add 277 g to the 771 g that was counted.
test "a flagged measure is counted once it has a conversion" {
  tab = open_tab("/?screen=market")
  enter(tab, "One handful of Crayfish", "0")
  expect tab.has_text(css(".flag"), "Enter an amount") and tab.texts(css(".flag-count")) == ["1"]
  enter(tab, "One handful of Crayfish", "0.03")
  expect to_buy(tab, "Crayfish") == ["1 paint bucket", "5 cups"]
  expect tab.count(css(".flag, .flag-count")) == 0
}

test "an ingredient that has no market measure is listed by weight, and flagged" {
  tab = open_tab("/?screen=market")
  tab.click("Edit Yam flour")
  tab.click("Remove paint bucket")
  tab.click("Done")
  enter(tab, "One paint bucket of Yam flour", "2.5")
  expect to_buy(tab, "Yam flour") == ["7.66 kg"] and tab.texts(css(".cost"))[2] == "No price"
  tab.click("Say how Yam flour is sold")
  add_named(tab, "Add a measure", "kilo")
  expect to_buy(tab, "Yam flour") == ["8 kilos"]
}

test "a dish with no ingredients is flagged" {
  tab = open_tab("/")
  add_named(tab, "Add a dish to Soup", "Ewedu")
  tab.visit("/?screen=market")
  expect tab.texts(css(".flag"))[0] == "Ewedu has no ingredients yet, so nothing is listed for it."
}

test "a tick comes off what's still to buy, until the ticks are cleared" {
  tab = open_tab("/?screen=market")
  tab.click("Bought Yam")
  tab.reload()
  expect tab.texts(css(".left")) == ["₦1,079,200", "17 items"]
  tab.click("Clear the ticks")
  expect tab.texts(css(".left")) == ["₦1,135,200", "18 items"]
}

test "a tick lapses when more guests need more than she bought" {
  tab = open_tab("/?screen=market")
  tab.click("Bought Yam")
  tab.click("Menu")
  enter(tab, "Guests in Elders", "300")
  tab.back()
  expect not tab.is_checked("Bought Yam") and tab.is_visible("Changed since you ticked 14 tubers")
}

test "each measure with no conversion has a flag, whether a recipe or the market uses it" {
  saved = example_after([
    :add_line(1, :crayfish, 1, :bag),
    :add_line(2, :crayfish, 1, :handful),
    :in_pantry(:yam, :add_measure(:bag)),
  ])

  tab = open_plan("/?screen=market", saved)
  expect tab.texts(css(".flag .mend > span")) == [
    "Yam has no conversion for “bag”, so that isn't counted.",
    "Crayfish has no conversion for “bag”, so that isn't counted.",
    "Crayfish has no conversion for “Handful”, so that isn't counted.",
  ]
}

// The pots take 33 kg of yam, which is 41.25 kg before it's peeled.
test "an ingredient that's listed by weight allows for trimming and the store" {
  saved = example_after([:in_pantry(:yam, :remove_measure(1)), :in_pantry(:yam, :set_store(10))])
  tab = open_plan("/?screen=market", saved)
  expect to_buy(tab, "Yam") == ["31.3 kg"]
  tab.click(css("summary", text: "31.3 kg for 1 dish"))
  expect tab.texts(css("[aria-label='Working for Yam'] li"))
    == ["Pounded yam 33 kg", "Lost in trimming (20%) + 8.25 kg", "In the store − 10 kg"]
}

test "the message leaves out what the store covers, but not what couldn't be converted" {
  saved = example_after([:in_pantry(:beef, :set_store(99)), :in_pantry(:crayfish, :set_store(99))])
  tab = open_plan("/?screen=market", saved)
  tab.click("Copy as a message")
  message = tab.copied() else panic("nothing was copied")
  expect message.contains("\nChicken: ") and not message.contains("Beef")
  expect message.contains("\nCrayfish: 9.24 handfuls (no conversion)\n")
}

// The pots take 4.4 bags of peeled yam for one dish, and 3.07 for another. A fifth of it is peel.
test "what has no conversion is still added up across its dishes, and allows for trimming" {
  saved = example_after([:add_line(4, :yam, 1, :bag), :add_line(5, :yam, 1, :bag)])
  tab = open_plan("/?screen=market", saved)
  expect to_buy(tab, "Yam") == ["14 tubers", "9.33 bags, no conversion"]
  tab.click(css("summary", text: "41.3 kg for 2 dishes"))
  expect tab.texts(css("[aria-label='Working for Yam'] li"))[1..4]
    == ["Pounded yam 4.4 bags", "Amala 3.07 bags", "Lost in trimming (20%) + 8.25 kg + 1.87 bags"]
}

test "two spellings of an ingredient in a saved plan are flagged" {
  var saved = example.party()
  (saved.ingredients[6].name, saved.ingredients[11].name) = ("Bitter leaf", "BITTER LEAF")
  tab = open_plan("/?screen=market", saved)
  expect tab.texts(css(".flag")).has(
    "Bitter leaf and BITTER LEAF are rounded up apart. If they're the same thing, use just one of them in your recipes."
  )
  expect tab.texts(css(".flag-count")) == ["2"]
}

test "names that differ only in marks, spaces or hyphens are bought apart, and flagged" {
  (a, b, is_flagged) = each(
    ("Ẹ̀fọ́", "Efo", true),
    ("Bitterleaf", "Bitter leaf", true),
    ("Ata-rodo", "Ata rodo", true),
    ("Yam", "Yam flour", false),
  )

  menu = [a, b].map(name => SmallDish { name, lines: [(name, 1, "kg")] })
  foods = [(1, a), (2, b)].map(((id, name)) => Ingredient { id, name, measures: [sold("bag", 25)] })
  tab = open_plan("/?screen=market", wake(menu, ingredients: foods))
  expect to_buy(tab, a) == ["1 bag"] and to_buy(tab, b) == ["1 bag"]
  flag = "{a} and {b} are rounded up apart. If they're the same thing, use just one of them in your recipes."
  expected: List<Text> = if is_flagged { [flag] } else { [] }
  expect tab.texts(css(".flag")) == expected
}
