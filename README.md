# Party Pots

A page for a Lagos caterer. She says who's coming and what they like, and it gives her a card for
each potful and a market list in bags, baskets, paint buckets and her own measures. It has no
server, and keeps her plan in the browser.

It's written in Stet, whose pages are experimental. It has only been tried in Chromium.

    stet run --watch    # Serves it on port 8080. This needs Node 22.15 or later.
    stet test           # Some of the tests need Chromium.
    stet prove
    stet release        # Writes site/dist, to be served at the top of a site.

## Using it

It opens on an example party of six hundred, whose sizes and prices are made up. Tick Ofada rice,
and see that the rice still comes to 568 servings.

1. **Menu.** Enter the guest groups, each course's servings per guest, and each group's appetite for
   each dish, from 0 to 10.
2. **Recipes.** Write each at any size. Say how much room it takes in the pot, how much is lost in
   cooking, and how big a serving is.
3. **Kitchen.** List your pots. Click an ingredient for its measures, prices, trimming loss and stock.
4. **Pot cards.** Print them, and hand one to each cook.
5. **Market.** Tick things off, print the list, or copy it as a message.

Changes are saved as they're made, and can be undone until the page is reloaded or another tab
changes the plan. The browser holds one party at a time, so use **File** to keep others.

## The rules that it keeps

They're in site/src/rules, which has no vars or views. A proof covers the calls that return. That
the largest numbers don't overflow is only tested.

**Competing dishes share exactly the servings planned for their course** (servings.stet).
- Proved: the shares add up to the plan for each group, each course and the whole party, as long as
  the course has a dish on the menu. A group's share is less than one serving from its exact
  proportion. It gets none of a dish that's off the menu, or that it scores 0 while wanting another.
- Only tested: that the appetites become those proportions, and that each total goes to its own dish.

**No batch overfills its pot** (batches.stet, schedule.stet).
- Proved: every batch is in a pot that she owns, of the right kind, and is within the fill line
  before anything boils away. A dish's batches add up to its servings, or else the dish is flagged.
- Only tested: that a dish is flagged only when it has no pot or takes too many potfuls, that no
  potful is empty, and that no pot is used twice in a round.

**Ingredients are added across all dishes before being rounded up** (needs.stet, market.stet,
buying.stet).
- Proved: every ingredient of a dish being cooked is listed. Its quantity is the sum over all the
  dishes, plus trimming, less the store. Where it has a market measure, what's bought covers that, and
  wouldn't with any one thing put back. Scaling and trimming round down by less than a milligram
  (or a millionth of a litre or a piece) each time.
- Only tested: looking up the measures and their sizes, multiplying a line by its measure, and the costs.

**A measure with no conversion is flagged** (measures.stet, market.stet).
- Proved: a size is either a standard one or one that she gave for that ingredient. An item is flagged
  if any of its lines has no size.
- Only tested: matching names, as "Dericas" matches "derica".

All that the page draws, and all editing, saving and undoing, is only tested.

## Where the brief was silent

- A group's servings of a course are rounded up to a whole one. The odd serving of a tie goes to the
  earlier dish. A group that scores every dish 0 shares them equally, and the page says so.
- Dishes take their pots in the order of the menu, and a dish's pots are filled evenly. That isn't
  always the fewest rounds, and it assumes a fire for each pot. A dish may take up to 200 potfuls.
- A recipe's room in the pot is taken on trust, unless its ingredients come to over 1.5 kg a litre.
- Measures belong to an ingredient, and a volume never becomes a weight unless she says how.
- The list buys the largest measures first, and rounds up to the smallest. It rounds up to a larger
  one when her prices make that cheaper, but doesn't search for the cheapest mix.
- A tick on the list lapses when that item's quantity changes.

## Stet's parts

It uses the look, icons, data_table, undo, uploads, dialog, toasts, menus, tooltips, shortcuts and
combobox. It leaves out:
- data_table's `grid`, which edits a record's fixed fields, whereas these columns are her guest groups.
- tabs, since the screens are links, so that Back works.
- sortable, which doesn't suit the rows of a table.
