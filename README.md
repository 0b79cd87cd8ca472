# Party Pots

A page for a Lagos caterer. She says who's coming and what they like, and it gives her a card for
each potful, a timetable for her fires, and a market list in bags, baskets, paint buckets and her own
measures. It has no server, and keeps her plan in the browser.

It's written in Stet, whose pages are experimental. It has only been tried in Chromium.

    stet run --watch    # Serves it on port 8080. This needs Node 22.15 or later.
    stet test --scripts # Some of the tests need Chromium, as does the script that checks printing.
    stet prove
    stet release        # Writes site/dist, to be served at the top of a site.

## What the owner has settled

- **A dish whose ingredients can't fit its recipe's room gets no cards, and takes no pot.** A litre
  counts in full, a kilo as two thirds of a litre, and pieces and unsized measures not at all. An exact
  fit is allowed. The flag gives the least room that would do, in place of any other reason. The dish
  keeps its servings and stays on the list, where its amounts may be too large.
- **"Ẹ̀fọ́" and "Efo", or "Bitterleaf" and "Bitter leaf", are separate ingredients,** since marks tell
  Yoruba words apart. The list flags names that would match but for marks, spaces or hyphens.
- **Back and reload don't ask about a half-made entry.** A field is saved when she presses Enter or
  leaves it, and until then those lose it.
- **A saved plan that can't be read can be saved as a file,** unchanged, by the button beside the
  notice. Do that first, since the next change saves the example and takes the notice away.
- **The list doesn't search for the cheapest mix.** It takes a bag when the need fills one, even if her
  prices make buckets cheaper.
- **A sleeping tab's edit is refused if another tab changed that thing's own figures,** and **a plan in
  the browser opens even with both "Onions" and "onion".** There's more on both below.
  The fires and the washing time count as one thing's figures, and the serving hour as another's.
- **With times, a dish looks for the latest start that it can get,** taking the largest pots that are
  free from then on. So it may use three smaller pots, if two large ones would mean starting earlier.
- **Pots are of one size** if they have the same kind, litres and fill line, whatever their names.
- **The serving hour is typed** as "2 pm", "2:30 pm" or "14:30". With no am or pm it needs two digits
  for the hour, and is on the 24-hour clock. So "2:30" is refused, and "02:30" is at night.
- **The timetable leaves out a fire that has nothing on it.** Kitchen shows the flags for long waits too.
- **Spoons of something that's added up in litres aren't rounded,** since the card shows them in ml or
  litres. Spoons of anything else are.
- **The litres on a card, and its drawing, go by its servings,** and not by the rounded amounts. The rest
  of "How the cards are rounded" is settled too.

## Limits that she has accepted

- A wait can be flagged that another order of cooking would avoid.
- Opening a file doesn't ask first. Undo brings back the plan, until the page is reloaded.
- "New party, same kitchen" keeps the stock, which then comes off the new list.
- The copied message lacks her ticks, and the warnings about dishes.
- A missing price can stop the list from rounding up to a cheaper measure.
- A new ingredient's unit is a guess from its first measure. She can change it under "Added up in".
- Some amounts are awkward, such as 0.999 cups for three times "1/3".
- A very long card takes two pages.

## Using it

It opens on an example party of six hundred, whose sizes and prices are made up. Tick Ofada rice,
and see that the rice still comes to 568 servings.

1. **Menu.** Enter the guest groups, each course's servings per guest, and each group's appetite for
   each dish, from 0 to 10. Give the serving hour, here or above the cards.
2. **Recipes.** Write each at any size. Say how much room it takes in the pot, how much is lost in
   cooking, and how big a serving is. Say how long a potful takes and keeps, and if it needs no fire.
3. **Kitchen.** Give your fires and the time to wash a pot, and list your pots. Click an ingredient for
   its measures, prices, trimming loss and stock.
4. **Pot cards.** Print them, and hand one to each cook.
5. **Timetable.** Print what's on each fire and when, and pin it up.
6. **Market.** Tick things off, print the list, or copy it as a message.

Each entry is saved as she finishes it, and can be undone until the page is reloaded or another tab
changes the plan. Use the Undo button, or Ctrl+Z outside a field. Inside a field, undoing and redoing do
nothing. The browser holds one party at a time, so use **File** to keep others.

On paper, each row of the list and the timetable stays on one page, and so does any card that fits on
one. A long card may therefore leave its heading behind on the page before.

**If a dish such as eba loses its cards because its water soaks in,** set its room to the flag's figure.
Then raise "Lost in cooking" until the recipe makes the servings that it really does, or there will be
too little food. If 5 litres of garri and 7 of water make 9 of eba, that's a room of 12 and a loss of 25%.

**A room that's only somewhat too small isn't noticed.** The page doesn't know that rice swells or that
leaves are bulky, so measure the room at its fullest, or a pot can still overflow.

## The cooking day

With no serving hour, the cards come in rounds. With one, each has a fire and its times on and off.

- Every potful is ready by the serving hour. It has one pot and one fire for all of its minutes, unless
  its dish needs no fire. A fire can be reused at once, and a pot is washed between any two potfuls.
- The dishes that keep least get first choice of the latest times and of the pots. Ties go in menu order.
- No potful could go on later, in a pot of its size, with the others left as they are.
- A dish never has a potful that its others had room for, and its pots are filled evenly.
- A potful that would wait longer than its dish keeps is still cooked. Its card is marked, and its dish
  gets one flag. Waiting exactly that long is allowed.
- **The page doesn't look for the shortest day.** Each dish takes what suits it best in its turn, so
  another plan may start later, or avoid a flag.
- An older plan or file opens with no serving hour, 4 fires and 15 minutes' washing, and each of its
  dishes takes 60 minutes and keeps 4 hours. "New party, same kitchen" clears only the hour of these.

## How the cards are rounded

A card has amounts that a cook can measure, with times or in rounds. The recipes, servings, pots, times
and market list all go by the exact amounts.

- An amount that the card shows in kilos, grams, litres, centilitres or millilitres stays as it is. So
  does any amount under 1.
- Any other goes in quarters from 1 to 10, as in "2¾ bottles", and in whole ones from 10 up, whether or
  not its measure has a conversion. A piece, or a measure that holds exactly one piece, goes in whole
  ones from 1 up.
- It takes the nearest such figure, and a tie goes up.
- **It goes up only if the pot has room.** The card's litres, grown in the same proportion as the amount,
  have to be within the fill line, and an exact fit is allowed. The page can't know what swells, so that
  goes for every measure, pieces and unsized ones too.
- **It goes up only if there's enough.** What's bought and in store, less trimming, has to cover that
  ingredient on all the cards. Earlier cards go up first, in the order that they're shown, and then
  earlier lines. This doesn't limit a line with no conversion, or an ingredient that's flagged for
  having no market measure.
- **An amount that can't go up goes down to the figure below.** If that would lose more than a twentieth
  of it, it stays exact, as in "1.13 buckets". One whose nearest figure is below always goes down.
- The weight, volume or count beside an amount is that of the rounded amount.

## The rules that it keeps

"Proved" means that it holds for every plan. "Only tested" means that it held for those that were tried.
The rules are in site/src/rules, and these limits apply to all of them:

- **The proofs are about the figures that are worked out.** Handing the plan to the rules (party.stet),
  showing and printing their answers, and all editing, saving and undoing are only tested. So is that
  the work always finishes without an error, even with the largest numbers.
- **They start from the figures as saved.** Reading what she types is only tested, and "1/3" is saved
  as 0.333.
- **They take measures on trust.** The standard sizes, which names mean kilos, litres or one piece, and
  which names match, as "Dericas" matches "derica", are only tested.
- **The servings, a card's litres and the list go by the exact amounts.** So a card whose amounts went
  down can make somewhat fewer servings than it says.

The tests also edit whole plans at random, and compare their servings, lists and cards' amounts with a
plain model (rules/model.tests).

**Competing dishes share exactly the servings planned for their course** (servings.stet).
- Proved: the shares add up to the plan for each group, each course and the whole party, as long as
  the course has a dish on the menu. If it has none and has guests to feed, there's a warning.
- Proved: a group's share of a dish is less than one serving from the exact proportion that its
  appetites give. It gets none of a dish that's off the menu, or that it scores 0 while wanting another.
- Proved: the servings to cook of a dish are just the sum of its shares. If that's 0, it isn't cooked.
- Only tested: which dish gets an odd serving, and that the dishes stay in the order of the menu.

**No batch overfills its pot** (room.stet, batches.stet, schedule.stet, timed.stet, promises.stet), with
times or without.
- Proved: every card is for a pot that she owns, of the right kind, and has at least one serving. In
  rounds, no two cards have the same pot in the same round.
- Proved: before rounding, a potful is within the fill line at its fullest, going by the room that its
  recipe says it takes.
- Proved: after rounding, no amount is more than its recipe would have if it filled that pot to the line.
  That's before it's shortened to three figures, so an exact 1.125 buckets is shown as 1.13.
- Proved: before and after rounding, the ingredients themselves are within the fill line. That counts a
  litre in full, a kilo as two thirds of a litre, and pieces and measures with no conversion as nothing.
  Those three figures are only tested.
- Proved: a dish's cards add up to its servings, or else it has none and gets a warning. That happens
  only if its ingredients can't fit its room, no pot of its kind holds a serving, or none could cook it
  in 200 potfuls. If the room is too small, the figure for the warning is the least that would do, to a
  tenth of a litre.
- Proved: a card has every line of its recipe. Its litres, and its amounts before rounding, are scaled
  to its own servings.
- Only tested: that Recipes and Market warn about room too, which pots are chosen, that they're filled
  evenly, the order of the cards, that her edits never give two pots one name on the cards, and the
  percentage that the drawing shows.

**A card's amounts can be measured** (rounding.stet, cards.stet), with times or without.
- Proved: a rounded amount is in quarters or whole ones, as "How the cards are rounded" says. It's at
  least 1, and is less than that quarter or whole one from the card's exact share of the recipe. Any
  other amount is that exact share.
- Proved: it's the nearest figure, with a tie going up, unless that's above it and the pot hasn't the
  room, or there isn't enough left after all the cards. Then it's the figure below, or stays exact if
  that would lose more than a twentieth.
- Proved: the weight, volume or count for a rounded amount is exactly that amount times its measure's
  size, before it's shortened to three figures for the card.
- Only tested: that earlier cards and lines go up first.

**The cards never call for more than is bought and in store** (promises.stet), with times or without.
- Proved: an ingredient's amounts on all the cards come to no more than what's bought and in store, less
  trimming, to within a millionth of a kilo, a litre or a piece. That leaves out lines with no conversion,
  and an ingredient that's flagged for having no market measure, and those can run short.

**No fire or pot is wanted twice, and every potful is ready in time** (diary.stet, bookings.stet,
timed.stet), when there's a serving hour.
- Proved: no fire and no pot is on two cards in any minute, counting the washing after each potful.
  Each card's pot and fire are among those that she has, and it has a fire unless its dish needs none.
- Proved: each card has all of its recipe's minutes, and comes off by the serving hour.
- Proved: a potful is marked if it waits longer than its dish keeps, and not otherwise. A dish is
  flagged for that just when one of its potfuls is, and the figure for the flag is its longest wait.
- Proved: the pots that are chosen for a dish never include a potful that its others had room for.
- Only tested, against a plain reading of the rules (rules/day_model.tests): that no potful could go on
  later, that what keeps least chooses first, the order of the cards, and that the timetable has each
  under its fire.

**Ingredients are added across all dishes before being rounded up** (needs.stet, market.stet,
buying.stet).
- Proved: the list has each ingredient of the dishes that will be eaten, once, and no other.
- Proved: an ingredient's quantity is the sum of its lines in those dishes, each scaled to its dish's
  servings, plus trimming, less the store. A line with no conversion is left out of that, and flagged.
  Scaling and trimming each round down by less than a millionth of a kilo, a litre or a piece.
- Proved: she's sent only for measures that are for sale, at their own sizes and prices. If any of them
  has a size, what's bought covers the quantity, and wouldn't with any one thing put back. The cost is
  the sum of what has a price.
- Proved: if any two names on the list look alike, there's a flag for two spellings, and otherwise
  there's none. Names that match always count as alike.
- Only tested: which other names look alike, which ones a flag gives, that her edits never make two
  names match, which mix of measures is bought, and the working that's shown for an item.

**A measure with no conversion is flagged** (measures.stet, market.stet).
- Proved: a measure's size is the standard one if there is one, and otherwise the one that she gave for
  that ingredient. If it has neither, the list's flag for the ingredient names it once, whether it's in
  a dish that will be eaten or is for sale. An ingredient is flagged only for that, or for having no
  market measure to round up to.
- Proved: the list has one total for each such measure in the recipes, as in "9.24 handfuls", which
  allows for trimming. That each recipe's line goes into it just once is only tested.

**A saved plan can be read again** (reading.stet, edits.stet).
- Proved: in a plan that opens, no two dishes, pots or ingredients share an id, no ingredient has two
  measures of exactly one name, and each line's ingredient exists. The rules above rely on that.
- Checked on every save: the plan still passes those checks. It's proved that the function that saves
  it is never given one that doesn't.
- Only tested: that her edits do pass them, that a plan reads back as it was saved, and which other
  files are refused.

**An edit never lands on something other than what she acted on** (targets.stet).
- Only tested, with each control: in a tab that missed another's save, an edit to something that has
  gone changes nothing, and the page says so. An edit to what the other tab left alone goes through.

## Where the brief was silent

- A group's servings of a course are rounded up to a whole one. The odd serving of a tie goes to the
  earlier dish. A group that scores every dish 0 shares them equally, and the page says so.
- In rounds, dishes take their pots in the order of the menu, and a dish's pots are filled evenly. That
  isn't always the fewest rounds, and it assumes a fire for each pot.
- A dish may take up to 200 potfuls. If her small pots would take more, it waits for those that are
  large enough to cook it in 200.
- Measures belong to an ingredient, and a volume never becomes a weight unless she says how.
- "Ltr", "millilitre", "centilitre", "gramme", "kilogramme" and "gm" are standard measures, as the owner
  asked. So are "milliliter" and "centiliter", since "liter" is. A standard size outranks one of hers, so
  her own "ltr" counts only for something that isn't added up in litres.
- The list buys the largest measures first, and rounds up to the smallest. It rounds up to a larger
  one when her prices make that cheaper, so long as all that she'd then buy has a price.
- An amount is shown to the nearest three figures, unless it's a whole number of market measures or is
  rounded on a card.
- A tick on the list lapses when what the list says to buy of that item changes.
- Capitals, extra spaces and the usual plurals make no difference to a name. If a saved plan has two
  spellings of one, each keeps its own sizes and prices.
- A plural inside a word isn't seen, so "Beansflour" is flagged with "Beans flour" but not "Bean flour".
- A file is refused if two ingredients, or two of one's measures, differ only as "Onions" and "onion"
  do. One with "Chilli" and "Chillies" opens. The plan in the browser opens with either pair, and
  "Save to a file" tells her if she has to rename one.
- A measure that ends in "lf" takes "lves", and one that ends in a consonant and "y" takes "ies". Some
  odd plurals, such as "foots", are wrong.
- A tab that missed another's save takes a thing to be the same if it has the id, the name and the
  figures that she saw, and hasn't lost all of its parts. So if the other tab changed the Elders' number,
  her edit to Elders is refused, and she can make it again. A thing that was made again exactly as it
  was passes for the same. Removing a course is refused if it has a dish that she didn't see there.
- When such a tab's edit isn't refused, she's asked to check it. It does nothing if a pot's, an
  ingredient's or a measure's name has been taken, or a recipe now uses the ingredient that she removed.
- When a tab learns that another has removed or renamed something, a half-made entry for it is dropped.

## Stet's parts

It uses the look, icons, data_table, undo, uploads, dialog, toasts, menus, tooltips, shortcuts and
combobox. It leaves out:
- data_table's `grid`, which edits a record's fixed fields, whereas these columns are her guest groups.
- tabs, since the screens are links, so that Back works.
- sortable, which doesn't suit the rows of a table.
