# Party Pots

Party Pots is a web page for a Lagos caterer. She says who's coming and what they like, and it gives her
a card for each potful, a timetable for her fires, and a market list in bags, baskets, paint buckets and
her own measures. It has no server, and keeps her plan in the browser.

## Running it

The page is written in Stet, whose pages are experimental, and it has only been tried in Chromium. Run
these commands from the top of the project.

    stet run --watch    # Serves the page on port 8080. This needs Node 22.15 or later.
    stet test --scripts # Runs the tests. Some need Chromium, as does the script that checks printing.
    stet prove          # Proves the claims.
    stet release        # Writes site/dist, to be served at the top of a site.

## Planning a party

The page opens on an example party of six hundred, whose sizes and prices are made up. It has six screens.

- On **Menu**, you enter the guest groups, each course's servings per guest, and each group's appetite
  for each dish, from 0 to 10. You can give the serving hour here, or above the cards.
- On **Recipes**, you write each recipe at any size. You say how much room it takes in the pot, how much
  is lost in cooking, how big a serving is, how long a potful takes and keeps, and if it needs no fire.
- On **Kitchen**, you give your fires, the time to wash a pot, and your pots. Click an ingredient there
  for its measures, prices, trimming loss and stock.
- **Pot cards** has a card for each potful, to print and hand to its cook.
- **Timetable** shows what's on each fire and when, to print and pin up.
- **Market** has the list, which you can tick off, print, or copy as a message.

### A worked example

This plans two kinds of rice for 300 guests. Press Enter after each entry.

1. Under **File**, choose "New party, empty kitchen", and click Replace.
2. On **Menu**, click "Add guests", name the group Everyone, and give it 300 guests. Add a course called
   Main, and add the dishes Jollof and Fried rice to it. Set the appetite for Jollof to 6, and for Fried
   rice to 4. They get 180 and 120 servings. Enter "2 pm" as the serving hour.
3. On **Recipes**, Jollof is open. A new recipe has a room of 10 litres, loses 10% in cooking and has
   300 ml servings, so it makes 30. Add the ingredient Rice, with the amount 4.5 and the measure
   "derica". A flag asks what a derica holds, so enter 0.8 kg. Open Fried rice, and add Rice there too,
   with the amount 4 and the same measure.
4. On **Kitchen**, add a pot called Iron pot. A new pot is of 50 litres, with a fill line of 80%. Click
   Rice, and add the measure "paint bucket". Say that it holds 4 kg and costs ₦7000, and click Done.
5. **Pot cards** now has one card for 120 servings of Fried rice, and two for 90 servings of Jollof. The
   first Jollof card is below. It's three times the recipe, so its 13.5 dericas are rounded up to 14.

       Jollof                            1 of 2
       Fire 1      On 11:45 am     Off 12:45 pm
       90 servings
       Iron pot
       30 of 50 litres
       Serve 300 ml each
       Rice                11.2 kg   14 dericas

6. **Market** adds up the rice to "34.4 kg for 2 dishes", and buys 9 paint buckets for ₦63,000.

## The rules

### Servings

- The dishes of a course share exactly the servings that are planned for it, in proportion to each
  group's appetites. So another rice dish doesn't make anyone eat more rice.
- A group's servings of a course are rounded up to a whole one. The odd serving of a tie goes to the
  earlier dish.
- A group that scores every dish 0 shares them equally, and the page says so.
- A course that has guests to feed, but no dish on the menu, gets a warning.

### A recipe's room

- The pots are filled by the room that a recipe says it takes at its fullest.
- A dish whose ingredients can't fit that room gets no cards, and takes no pot. A litre counts in full, a
  kilo as two thirds of a litre, and pieces and unsized measures not at all. An exact fit is allowed.
- Such a dish's flag gives the least room that would do, to a tenth of a litre, in place of any other
  reason for having no cards. The dish keeps its servings and stays on the list, where its amounts may be
  too large.
- A dish such as eba can lose its cards because its water soaks in. If so, set its room to the flag's
  figure. Then raise "Lost in cooking" until the recipe makes the servings that it really does, or there
  will be too little food. If 5 litres of garri and 7 of water make 9 of eba, that's a room of 12 and a
  loss of 25%.
- A room that's only somewhat too small isn't noticed. The page doesn't know that rice swells or that
  leaves are bulky, so measure the room at its fullest, or a pot can still overflow.

### Pots and rounds

- No potful goes over its pot's fill line. A dish's pots are filled evenly, and it never has a potful that
  its others had room for.
- A dish may take up to 200 potfuls. If her small pots would take more, it waits for those that are large
  enough to cook it in 200. If there are none, or no pot of its kind holds a serving, it gets a flag and
  no cards.
- With no serving hour, the cards come in rounds, and the dishes take their pots in the order of the menu.
  That isn't always the fewest rounds, and it assumes a fire for each pot.

### The cooking day

With a serving hour, each card has a fire and its times on and off.

- Every potful is ready by the serving hour. It has one pot and one fire for all of its minutes, unless
  its dish needs no fire. A fire can be reused at once, and a pot is washed between any two potfuls.
- The dishes that keep least get first choice of the latest times and of the pots. Ties go in menu order.
- A dish looks for the latest start that it can get, taking the largest pots that are free from then on.
  So it may use three smaller pots, if two large ones would mean starting earlier.
- No potful could go on later, in a pot of its size, with the others left as they are. Pots are of one
  size if they have the same kind, litres and fill line, whatever their names.
- A potful that would wait longer than its dish keeps is still cooked. Its card is marked, and its dish
  gets one flag, which gives its longest wait and shows in Kitchen too. Waiting exactly as long as the
  dish keeps is allowed.
- The page doesn't look for the shortest day. Each dish takes what suits it best in its turn, so another
  order of cooking may start later, or avoid a wait that's flagged.
- The timetable leaves out a fire that has nothing on it.

### The amounts on a card

A card has amounts that a cook can measure, with times or in rounds. The recipes, servings, pots, times
and market list all go by the exact amounts, and a card's litres and its drawing go by its servings. So a
card whose amounts went down can make somewhat fewer servings than it says.

- An amount that the card shows in kilos, grams, litres, centilitres or millilitres stays as it is, and so
  does any amount under 1. Spoons of something that's added up in litres are shown in ml or litres, and so
  aren't rounded. Spoons of anything else are.
- Any other amount goes in quarters from 1 to 10, as in "2¾ bottles", and in whole ones from 10 up, whether
  or not its measure has a conversion. A piece, or a measure that holds exactly one piece, goes in whole
  ones from 1 up.
- It takes the nearest such figure, and a tie goes up.
- It goes up only if the pot has room. The card's litres, grown in the same proportion as the amount, have
  to be within the fill line, and an exact fit is allowed. The page can't know what swells, so that goes
  for every measure, pieces and unsized ones too.
- It goes up only if there's enough. What's bought and in store, less trimming, has to cover that
  ingredient on all the cards. Earlier cards go up first, in the order that they're shown, and then earlier
  lines. This doesn't limit a line with no conversion, or an ingredient that's flagged for having no market
  measure, so those can run short.
- An amount that can't go up goes down to the figure below. If that would lose more than a twentieth of it,
  it stays exact, as in "1.13 buckets". One whose nearest figure is below always goes down.
- The weight, volume or count beside an amount is that of the rounded amount.

### Measures

- Measures belong to an ingredient, and a volume never becomes a weight unless she says how.
- Kilos, grams, litres, centilitres, millilitres, tablespoons, teaspoons and pieces have standard sizes.
  Their spellings include "kilogramme", "gramme", "gm", "ltr", "liter", "centilitre", "centiliter",
  "millilitre" and "milliliter".
- A standard size outranks one of hers, so her own "ltr" counts only for something that isn't added up in
  litres.
- A measure that has neither a standard size nor one of hers has no conversion, and is flagged. The list
  gives it a total of its own, as in "9.24 handfuls".
- A new ingredient's unit is a guess from its first measure. She can change it under "Added up in".

### The market list

- An ingredient is added up across all the dishes, plus trimming, less the store, and is then rounded up
  once. It's flagged if there's no market measure to round it up to.
- The list buys the largest measures first, and rounds up to the smallest. It rounds up to a larger one
  when her prices make that cheaper, so long as all that she'd then buy has a price. A missing price can
  therefore stop it from rounding up to a cheaper measure.
- It doesn't search for the cheapest mix. It takes a bag when the need fills one, even if her prices make
  buckets cheaper.
- A tick lapses when what the list says to buy of that item changes.
- The copied message lacks her ticks, and the warnings about dishes.

### Names and spellings

- Capitals, extra spaces and the usual plurals make no difference to a name.
- "Ẹ̀fọ́" and "Efo" are separate ingredients, since marks tell Yoruba words apart, and so are "Bitterleaf"
  and "Bitter leaf". The list flags names that would match but for marks, spaces or hyphens.
- A plural inside a word isn't seen, so "Beansflour" is flagged with "Beans flour" but not "Bean flour".
- If a saved plan has two spellings of one name, each keeps its own sizes and prices, and the list flags
  two such ingredients.
- A file is refused if two ingredients, or two of one's measures, differ only as "Onions" and "onion" do.
  One with "Chilli" and "Chillies" opens. The plan in the browser opens with either pair, and "Save to a
  file" tells her if she has to rename one.
- A measure that ends in "lf" takes "lves", and one that ends in a consonant and "y" takes "ies". Some odd
  plurals, such as "foots", are wrong.

### Figures and entries

- An amount is shown to the nearest three figures, unless it's a whole number of market measures or is
  rounded on a card.
- "1/3" is saved as 0.333. So some amounts are awkward, such as 0.999 cups for three times "1/3".
- The serving hour is typed as "2 pm", "2:30 pm" or "14:30". With no am or pm it needs two digits for the
  hour, and is on the 24-hour clock. So "2:30" is refused, and "02:30" is at night.
- An entry is saved when she presses Enter or leaves its field. Until then, Back and reload lose it
  without asking.
- A change can be undone until the page is reloaded or another tab changes the plan. Use the Undo button,
  or Ctrl+Z outside a field. Inside a field, undoing and redoing do nothing.

### Saved plans and files

- The browser holds one party at a time, so use **File** to keep others.
- Opening a file doesn't ask first. Undo brings back the plan that she had.
- "New party, same kitchen" clears the serving hour, and keeps the fires, the washing time and the
  recipes' times. It also keeps the stock, which then comes off the new list.
- A plan or a file from before there were times opens with no serving hour, 4 fires and 15 minutes'
  washing, and each of its dishes takes 60 minutes and keeps 4 hours.
- A saved plan that can't be read can be saved as a file, unchanged, by the button beside the notice. Do
  that first, since the next change saves the example party and takes the notice away.

### Sleeping tabs

A tab that was asleep can miss what another tab saved. Her next edit there never lands on something other
than what she acted on.

- The edit is refused, and the page says so, if its thing has gone or the other tab changed that thing's
  own figures. So if the other tab changed the Elders' number, her edit to Elders is refused, and she can
  make it again.
- A thing is the same if it has the id, the name and the figures that she saw, and hasn't lost all of its
  parts. One that was made again exactly as it was passes for the same. The fires and the washing time
  count as one thing's figures, and the serving hour as another's.
- Removing a course is refused if it has a dish that she didn't see there.
- An edit to what the other tab left alone goes through, and she's asked to check it. It does nothing if a
  pot's, an ingredient's or a measure's name has been taken, or a recipe now uses the ingredient that she
  removed.
- When a tab learns that another has removed or renamed something, a half-made entry for it is dropped.

### Printing

- Each row of the list and the timetable stays on one page, and so does any card that fits on one. A long
  card may therefore leave its heading behind on the page before.
- A very long card takes two pages.

## What's proved, and what's only tested

"Proved" means that it holds for every plan. "Only tested" means that it held for those that were tried.
The files named here are in site/src/rules. All of the proofs have these limits.

- They're about the figures that are worked out. Handing the plan to the rules (site/src/party.stet),
  showing and printing their answers, and all editing, saving and undoing are only tested. So is that the
  work always finishes without an error, even with the largest numbers.
- They start from the figures as saved. Reading what she types is only tested.
- They take measures on trust. The standard sizes, which names mean kilos, litres or one piece, and which
  names match, as "Dericas" matches "derica", are only tested.

The tests also edit whole plans at random, and compare their servings, lists and cards' amounts with a
plain model (model.tests).

### Sharing the servings (servings.stet)

It's proved that:
- The shares add up to the plan for each group, each course and the whole party, as long as the course has
  a dish on the menu. If it has none and has guests to feed, there's a warning.
- A group's share of a dish is less than one serving from the exact proportion that its appetites give. It
  gets none of a dish that's off the menu, or that it scores 0 while wanting another.
- The servings to cook of a dish are just the sum of its shares. If that's 0, it isn't cooked.

Which dish gets an odd serving, and that the dishes stay in the order of the menu, are only tested.

### Filling the pots (room.stet, batches.stet, rounds.stet, timed.stet, potfuls.stet, promises.stet)

With times or without, it's proved that:
- Every card is for a pot that she owns, of the right kind, and has at least one serving. In rounds, no two
  cards have the same pot in the same round.
- Before rounding, a potful is within the fill line at its fullest, going by the room that its recipe says
  it takes.
- After rounding, no amount is more than its recipe would have if it filled that pot to the line. That's
  before it's shortened to three figures, so an exact 1.125 buckets is shown as 1.13.
- Before and after rounding, the ingredients themselves are within the fill line, counted as they are for a
  recipe's room. What a litre, a kilo and a piece count for is only tested.
- A dish's cards add up to its servings, or else it has none and gets a warning. That happens only for too
  little room, for want of a pot that holds a serving, or for needing over 200 potfuls. If the room is too
  small, the figure for the warning is the least that would do.
- A card has every line of its recipe. Its litres, and its amounts before rounding, are scaled to its own
  servings.

It's only tested that Recipes and Market warn about room too, that the pots are filled evenly, and that her
edits never give two pots one name on the cards. So are which pots are chosen, the order of the cards, and
the percentage that the drawing shows.

### Timing the day (diary.stet, bookings.stet, timed.stet, promises.stet)

When there's a serving hour, it's proved that:
- No fire and no pot is on two cards in any minute, counting the washing after each potful. Each card's pot
  and fire are among those that she has, and it has a fire unless its dish needs none.
- Each card has all of its recipe's minutes, and comes off by the serving hour.
- A potful is marked if it waits longer than its dish keeps, and not otherwise. A dish is flagged for that
  just when one of its potfuls is, and the figure for the flag is its longest wait.
- The pots that are chosen for a dish never include a potful that its others had room for.

It's only tested, against a plain reading of the rules (day_model.tests), that no potful could go on later,
that what keeps least chooses first, that the cards are in order, and that the timetable has each under its
fire.

### Rounding the cards (rounding.stet, cards.stet, rounding_spec.stet, promises.stet)

With times or without, it's proved that:
- A rounded amount is in quarters or whole ones, as "The amounts on a card" says. It's at least 1, and is
  less than that quarter or whole one from the card's exact share of the recipe. Any other amount is that
  exact share.
- It's the nearest figure, unless that's above it and the pot hasn't the room, or there isn't enough left
  after all the cards. Then it goes down or stays exact, as that section says.
- The weight, volume or count for a rounded amount is exactly that amount times its measure's size, before
  it's shortened to three figures for the card.
- An ingredient's amounts on all the cards come to no more than what's bought and in store, less trimming,
  to within a millionth of a kilo, a litre or a piece. That leaves out lines with no conversion, and an
  ingredient that's flagged for having no market measure.

It's only tested that earlier cards and lines go up first.

### Adding up the list (needs.stet, market.stet, buying.stet, warnings.stet)

It's proved that:
- The list has each ingredient of the dishes that will be eaten, once, and no other.
- An ingredient's quantity is the sum of its lines in those dishes, each scaled to its dish's servings, plus
  trimming, less the store. A line with no conversion is left out of that, and flagged. Scaling and trimming
  each round down by less than a millionth of a kilo, a litre or a piece.
- She's sent only for measures that are for sale, at their own sizes and prices. If any of them has a size,
  what's bought covers the quantity, and wouldn't with any one thing put back. The cost is the sum of what
  has a price.
- The list has a flag for two spellings just when two of its names look alike, and names that match always
  count as alike.

Which other names look alike, which ones a flag gives, and that her edits never make two names match are
only tested. So are the mix of measures that's bought, and the working that's shown for an item.

### Flagging what has no conversion (measures.stet, market.stet)

It's proved that:
- A measure's size is the standard one if there is one, and otherwise the one that she gave for that
  ingredient. If it has neither, the list's flag for the ingredient names it once, whether it's in a dish
  that will be eaten or is for sale. An ingredient is flagged only for that, or for having no market measure
  to round up to.
- The list has one total for each such measure in the recipes, which allows for trimming.

It's only tested that each recipe's line goes into that total just once.

### Saving and editing (reading.stet, edits.stet, targets.stet)

It's proved that in a plan that opens, no two dishes, pots or ingredients share an id, no ingredient has two
measures of exactly one name, and each line's ingredient exists. The other proofs rely on that. The plan is
checked for those things on every save, and it's proved that the function that saves it is never given one
that fails.

It's only tested that her edits do pass those checks, that a plan reads back as it was saved, and which other
files are refused. The rules for sleeping tabs are only tested too, with each control.

## Finding your way in the code

site/src/party.stet holds the plan, and hands it to the rules in site/src/rules. The views are in
site/src/screens and site/src/parts. The rules get from a plan to its cards in these steps.

1. servings.stet gives an **order** for each dish, which says how many servings to cook.
2. rounds.stet, or timed.stet if there's a serving hour, gives each order a **cooking**. That has its
   **batches**, each of so many servings in one pot, or else the reason that it has none. Only timed.stet
   needs diary.stet and the search in bookings.stet.
3. potfuls.stet makes a **potful** of each batch, which has its dish, its number and its exact amounts.
4. cards.stet makes a **card** of each potful, by rounding its amounts within what market.stet's list buys.

Of Stet's own parts, the page uses the look, icons, data_table, undo, uploads, dialog, toasts, menus,
tooltips, shortcuts and combobox. It leaves out data_table's `grid`, which edits a record's fixed fields,
whereas these columns are her guest groups. It leaves out tabs, since the screens are links, so that Back
works, and sortable, which doesn't suit the rows of a table.
