import test_tabs { BrowserTab, css, open_tab }
import ./screens/steps { add_line, add_named, choose, enter, to_buy }

with test_tabs

fn open_text(tab: BrowserTab, text: Str) {
  choose(tab, "Open a file")
  tab.add_file("plan.json", "application/json", text.bytes)
  tab.drop_files(css(".drop-zone"), ["plan.json"])
}

test "a saved file has the whole plan, and opens again" {
  tab = open_tab("/")
  enter(tab, "Name of the party", "Wedding")
  choose(tab, "Save to a file")
  saved = json.encode(Plan { ..example.party(), title: "Wedding" })
  expect tab.downloads().map(it => it.body.utf8_lossy()) == [saved]
  phone = open_tab("/?screen=market", browser: "phone")
  open_text(phone, saved)
  expect phone.value("Name of the party") == "Wedding"
}

test "a file that isn't a sound plan changes nothing" {
  set_time_limit(120s)
  good = json.encode(example.party())
  tab = open_tab("/")
  open_text(
    tab,
    each(
      "rice",
      `{}`,
      good.replace(`"guests":120`, `"guests":-1`),
      good.replace(`"ingredient_id":5`, `"ingredient_id":55`),
      good.replace(`"fires":4`, `"fires":0`),
      good.replace(`"serving_hour":840`, `"serving_hour":1440`),
      good.replace(`"id":11`, `"id":10`),
      good.replace("Tatashe", "Onions"),
      good.replace("Tatashe", "onion"),
    ),
  )

  expect tab.has_text(css(".toast"), "isn't a Party Pots plan") and tab.is_disabled("Undo")
}

test "a file with both Chilli and Chillies opens, and the list flags them" {
  tab = open_tab("/")
  good = json.encode(example.party())
  open_text(tab, good.replace("Tatashe", "Chilli").replace("Ata rodo", "Chillies"))
  tab.visit("/?screen=market")
  expect tab.texts(css(".flag"))[0].starts_with("Chilli and Chillies are rounded up apart.")
}

test "the browser's own plan opens with Onions and onion, and she's told that its file won't" {
  tab = open_tab("/?screen=market")
  choose(tab, "Save to a file")
  expect tab.count(css(".toast")) == 0
  tab.store(:local, "party-pots", json.encode(example.party()).replace("Tatashe", "onion"))
  tab.reload()
  expect tab.texts(css(".flag"))[0].starts_with("onion and Onions are rounded up apart.")
  choose(tab, "Save to a file")
  expect tab.has_text(css(".toast"), "won't open, since it has both onion and Onions.")
}

test "another program's file doesn't replace her kitchen, even if it has a title" {
  tab = open_tab("/")
  open_text(tab, `{"title":"IMG_2041.jpg","description":"","imageViews":"3"}`)
  expect tab.count(css(".dish-total")) == 11 and tab.stored(:local, "party-pots") is none
}

test "the page says when what was saved can't be read" {
  tab = open_tab("/")
  tab.store(:local, "party-pots", "[")
  tab.reload()
  expect tab.has_text(css(".flag"), "couldn't be read")
}

test "a saved plan that can't be read can be saved as a file, unchanged" {
  text =
    each(json.encode(example.party()).replace(`"guests":120`, `"guests":-1`), "\u{feff} Ẹ̀fọ́\r\n\n")

  tab = open_tab("/")
  expect not tab.is_visible("Save its text as a file")
  tab.store(:local, "party-pots.unread", "an earlier one")
  tab.store(:local, "party-pots", text)
  tab.reload()
  expect tab.value("Guests in Elders") == "120" and tab.has_text(css(".flag"), "couldn't be read")
  tab.click("Save its text as a file")
  expect tab.downloads().size == 1 and tab.downloads()[0].body == text.bytes
  expect tab.stored(:local, "party-pots") == text
}

test "an unreadable plan can be saved as a file even after another tab has saved over it" {
  tab = open_tab("/")
  tab.store(:local, "party-pots", "[")
  other = open_tab("/", browser: "other")
  other.store(:local, "party-pots", "[")
  enter(other, "Guests in Elders", "20")
  for key in ["party-pots", "party-pots.unread"] {
    tab.store(:local, key, other.stored(:local, key), is_heard: false)
  }

  tab.click("Save its text as a file")
  expect tab.downloads().map(it => it.text()) == ["["]
}

test "a new party keeps the kitchen, and emptying that takes a yes" {
  tab = open_tab("/")
  choose(tab, "New party, same kitchen")
  choose(tab, "New party, empty kitchen")
  tab.click("Cancel")
  expect tab.count(css(".group")) == 0 and tab.count(css(".dish-total")) == 11
}

// A new recipe makes 30 servings, and a new pot holds 120 of them.
test "a party can be planned from nothing" {
  set_time_limit(120s)
  tab = open_tab("/")
  choose(tab, "New party, empty kitchen")
  tab.click("Replace")
  for screen in ["Recipes", "Kitchen", "Pot cards", "Timetable", "Market"] {
    tab.click(screen)
    expect tab.count(css("p.empty")) > 0
  }

  tab.click("Menu")
  add_named(tab, "Add guests", "Everyone")
  enter(tab, "Guests in Everyone", "300")
  add_named(tab, "Add a course", "Main")
  add_named(tab, "Add a dish to Main", "Ewa")
  tab.click("Recipes")
  add_line(tab, "Beans", "3", "kg")
  tab.click("Edit Beans")
  add_named(tab, "Add a measure", "mudu")
  enter(tab, "Size of mudu", "1.3")
  tab.click("Done")
  tab.click("Kitchen")
  add_named(tab, "Add a pot", "Old faithful")
  tab.click("Pot cards")
  expect tab.texts(css(".servings")) == ["100 servings", "100 servings", "100 servings"]
  expect tab.texts(css("h2")) == ["Round 1", "Round 2", "Round 3"]
  tab.click("Market")
  expect to_buy(tab, "Beans") == ["24 mudus"]
}

// The example, as it was saved before there were times.
fn older_file() -> Text {
  var text = json.encode(example.party()).replace(`,"serving_hour":840,"fires":4,"washing":15`, "")
  for dish in example.party().dishes() {
    (minutes, keeps) = (dish.recipe.minutes, dish.recipe.keeps)
    text = text.replace(",\"minutes\":{minutes},\"keeps\":{keeps},\"needs_fire\":true", "")
  }

  expect not ["serving_hour", "fire", "washing", "minutes", "keeps"].any(
    word => text.contains(word)
  )
  text
}

fn cards_in(tab: BrowserTab, round: Int) -> List<Text> {
  tab.texts(css("[aria-label='Round {round}'] :is(h3, .facts b)"))
    .chunks(3)
    .map(it => it.join(", "))
}

test "an older plan has the cards that it had, until it's given a serving hour" {
  set_time_limit(120s)
  tab = open_tab("/")
  if each(true, false) {
    open_text(tab, older_file())
  } else {
    tab.store(:local, "party-pots", older_file())
  }

  tab.click("Pot cards")
  rounds = [cards_in(tab, 1), cards_in(tab, 2)]
  expect rounds[0] == [
    "Party jollof, 176 servings, Big iron pot (no. 1 of 2)",
    "Party jollof, 176 servings, Big iron pot (no. 2 of 2)",
    "Fried rice, 108 servings, Middle pot (no. 1 of 3)",
    "Fried rice, 108 servings, Middle pot (no. 2 of 3)",
    "Pounded yam, 110 servings, Middle pot (no. 3 of 3)",
    "Amala, 47 servings, Soup pot (no. 1 of 2)",
    "Amala, 47 servings, Soup pot (no. 2 of 2)",
    "Dodo, 121 servings, Agbada (no. 1 of 2)",
    "Dodo, 121 servings, Agbada (no. 2 of 2)",
  ]

  expect rounds[1] == [
    "Egusi soup, 107 servings, Soup pot (no. 1 of 2)",
    "Efo riro, 97 servings, Soup pot (no. 2 of 2)",
    "Peppered chicken, 269 servings, Big iron pot (no. 1 of 2)",
    "Peppered chicken, 161 servings, Middle pot (no. 1 of 3)",
    "Stewed beef, 295 servings, Big iron pot (no. 2 of 2)",
    "Moi-moi, 198 servings, Middle pot (no. 2 of 3)",
  ]

  enter(tab, "Serving hour", "2:00 pm")
  saved = json.decode<Plan>(tab.stored(:local, "party-pots") else "")
  expect saved.fires == 4 and saved.washing == 15 and cards_in(tab, 1) == []
  expect saved.dishes()
    .all(it => it.recipe.minutes == 60 and it.recipe.keeps == 4 and it.recipe.needs_fire)
  tab.click("Undo")
  expect [cards_in(tab, 1), cards_in(tab, 2)] == rounds
}

fn timetable(tab: BrowserTab) -> List<Text> {
  tab.visit("/?screen=timetable")
  tab.texts(css("h2, tbody tr"))
}

test "a file keeps the cooking day, and a new party keeps all of it but the hour" {
  set_time_limit(120s)
  tab = open_tab("/?screen=kitchen")
  enter(tab, "Fires", "3")
  with_three = timetable(tab)
  choose(tab, "Save to a file")
  saved = tab.downloads()[0].text()
  choose(tab, "Back to the example")
  tab.click("Replace")
  expect timetable(tab).has("Fire 4") and with_three.has("Fire 3") and not with_three.has("Fire 4")
  open_text(tab, saved)
  expect timetable(tab) == with_three

  choose(tab, "New party, same kitchen")
  expect tab.value("Serving hour") == ""
  tab.click("Kitchen")
  expect tab.value("Fires") == "3"
  tab.click("Recipes")
  expect tab.value("A potful takes") == "120"
}
