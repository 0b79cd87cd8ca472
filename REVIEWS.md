# Reviews

## 9 January 2027, at b0ded3c

One bug, in printing, and seven things for the owner to decide. All were seen in Chromium.

**What I tried**
- 300 random plans, with times and in rounds. I read 1,078 cards and 1,335 list items off the page, and
  checked them against a model in exact fractions: course totals, fill lines, rounding, the figures
  beside amounts, clashes, latest starts, wait marks, what's bought and its cost. All agreed. None had
  to round down for room, so I tried that by hand (4 below).
- Odd numbers, fractions, times and measures, typed with real keys. A double click, Back in the middle
  of an entry, two tabs, a tab that missed a save, and full storage.
- Saving a file, opening it twice and undoing that. Files that were cut short, doubled, nested or empty.
- A phone's width, printing, and 48,000 guests, whose 993 cards drew in under 2 seconds.

### The bug

**The printed market list can part an ingredient from some of what to buy.**
- Input: open the example, go to Market, and print on A4, with Chromium's usual margins.
- Right answer: Onions has "1 basket" and "4 paint buckets" beside it, as on the screen. The party
  needs 24.3 kg, and whoever shops goes by the paper.
- What it did: page 1 ends with "Onions, 1 basket", which is 15 kg, and nothing says that there's more.
  Page 2 begins with "4 paint buckets" and no name, just above Carrots and peas. So 12 kg of onions
  can be missed, or bought as carrots.
- Where it falls depends on the paper and the fonts. On US Letter, the example's rows stay whole.
- The timetable does it too. With one fire and three times the example's guests, on A4, Party jollof
  1 of 6 has its start on page 2, and its time off and "Waits too long" on page 3.

### For the owner to decide

Most of these are gaps that README.md names. Unless a case says otherwise, there's one dish at one
serving a guest, with a room of 10 litres, 10% lost in cooking and 300 ml servings, and a 50 litre pot
with a fill line of 80%.

1. **Rounding up can take food that swells over the fill line.** There are 135 guests, the fill line
   is 90%, and the recipe is 1.125 buckets of rice, of 12 kg each, in a room of 45 litres. The card has
   1¼ buckets, and says "45 of 50 litres", with no flag. By her own recipe that much rice takes 50
   litres, which is the brim. SPEC.md says that no batch overfills its pot, and the ticket would allow
   1 bucket. Should such a card round down, or be marked?
2. **The cards can call for more than the list buys, with no flag.** There are 480 guests, and the
   recipe is 1.5 pieces of stockfish, sold by the piece, in a room of 40 litres. Four cards have 2
   pieces each, and the list buys 6, so the last pot gets none. With 1.125 paint buckets of yam flour
   instead, of 2.5 kg each and also sold by the 500 g derica, the cards take 12.5 kg. The list buys 11.5,
   and shows 250 g spare. The ticket keeps the list as it was. Should it flag what the cards outrun?
3. **"Ltrs" gets past the check for room.** There are 140 guests, a 60 litre pot, and 15 "ltrs" of
   Water, which is a new ingredient. The card has "70 ltrs", marked "no conversion", and says "46.7 of
   60 litres". Recipes asks how many kg one holds. Answer 1, and the card still has 70 ltrs, now with no
   mark. Spelled "litres", the dish rightly gets no cards. The rounding already takes "ltr" for a
   litre. Should the room and the list do so too?
4. **Rounding down can leave a potful well short of its servings.** There are 120 guests, and the
   recipe is 1.24 kegs of water, of 25 litres each, and 9 litres of juice, in a room of 40 litres.
   1¼ kegs would be 250 ml over the line, so the card has 1 keg. That makes 34 litres, or 102 servings,
   but the card says "120 servings" and "40 of 50 litres". Should it be marked?
5. **Even a lone dish can get a wait that it needn't have.** There are 340 guests, one fire, a second
   pot of 45 litres, 15 minutes' washing and a serving hour of 2:00 pm. Rice takes 60 minutes and keeps
   2 hours. It starts at 10:45 am, and is flagged. Large, small and large pots at 11:00, 12:00 and
   1:00 would need no flag. Is that worth looking for?
6. **"Open a file" replaces the recipe book without asking,** though "Back to the example" asks. Open
   an older file and reload, and Undo is greyed out, with no way on the page to get the newer plan
   back. Should it ask too?
7. **Some cards are still hard to measure.** Should any of these change?
   - "1/3" of a cup is saved as 0.333, so for 90 guests the card has "0.999 cups".
   - A new ingredient that's written in cubes is added up in kilos, so its card has "5¼ cubes". Eggs
     that are written in "pcs" come to "2¼ pcs". Both are marked "no conversion".
   - A measure of exactly 1 kg or 1 litre has nothing beside it, as in "2¼ mudus", so a cook with
     scales has to know its size.

## 9 January 2027, at 410f1ba

A second review, of what the first didn't try. Two more bugs, and four more things for the owner to
decide. All were seen in Chromium, and each starts from the example. The printing bug above is still there.

**What I tried**
- About 2,000 random clicks and entries on all six screens, with odd names and figures. After each of
  the 1,063 that changed the plan, I compared the screen with a freshly loaded one, and I undid and redid
  140. Nothing was stale or lost, and there was no error.
- Ctrl+Z inside fields, the mouse wheel over a number, prices such as "85,000" and "₦85000", and
  measures such as "g" while the suggestions offer "kg".
- Renaming measures that are in use, two flags on one ingredient, missing prices, the copied message,
  a new party, and a browser that blocks storage.
- Printing in dark mode, with ticks, and with long recipes.
- A book of 121 dishes and 299 ingredients. Each screen or tick took a third of a second at most.

### The bugs

**1. Ctrl+Z in a field can run two figures together, and the result is saved.**
- Input: in Recipes, on Party jollof, rub out Groundnut oil's 1 with Backspace. Type "1½" and press
  Enter. It's refused, and the field shows 1 again. Press Ctrl+Z once, and click Pot cards.
- Right answer: 1 bottle. Undoing should only bring back something that she had, and she never had 11.
- What it did: the field became 11, which was saved as she left it. The card for 179 servings has 51
  bottles of oil in place of 4½, and the list goes from ₦1,135,200 to ₦1,335,300. There's no flag for it.
  The Undo button takes it back, but only until the page is reloaded.
- In Kitchen, rub out the 4 fires, and press Enter and then Ctrl+Z. She now has 44, and the timetable
  uses nine of them.
- It happens after an entry that's accepted, too. Rub out jollof's 5 dericas of rice, and enter "6.0".
  Ctrl+Z makes that 65. Entering "1 1/2" for its 2 kg of tomatoes gives 1.52 in the same way.
- I saw it only where she had rubbed out the old figure, and not where she selected it and typed over it.

**2. A bag with no price stops the list from rounding up to a cheaper bucket.** This one is small.
- Input: in Market, open Long-grain rice. Make a derica ₦2,500, and clear the price of a bag.
- Right answer: 1 bag and 3 paint buckets, as it is while the bag has a price. README.md says that the
  list rounds up to a larger measure when her prices make that cheaper. A bucket is ₦7,000 and three
  dericas are ₦7,500, and she buys one bag either way.
- What it did: 1 bag, 2 paint buckets and 3 dericas, which is ₦500 more for 1.6 kg less rice.

### For the owner to decide

These carry on from the seven above.

8. **The copied message leaves out warnings and ticks.** Change jollof's 150 g of ata rodo to kg. The
   screen says that the dish's amounts may be too large, but the message says "Ata rodo: 716 paint
   buckets + 6 heaps" with no warning. Nor does it say when a dish has no ingredients yet, so that
   nothing is listed for it. And Chicken is still in it, unmarked, once it's ticked as bought. Should
   whoever gets the message be told these?
9. **The last party's stock carries over to the next.** Put 70 kg of Chicken in the store, of which the
   example uses 62.3. Choose "New party, same kitchen", and add 600 guests. The list says "Enough in the
   store", and the message has no chicken at all. Should a new party clear the stock, or ask about it?
10. **A long card can print on two pages.** Give Stewed beef 21 lines, and print the cards on A4. Its
    last line is alone on page 2, with no dish's name, so the cook who's handed the card won't have it.
    Twenty lines fit on the first page. Are her recipes ever that long?
11. **Salt that's first written in spoons becomes a liquid.** Add 3 tbsp of Salt, a new ingredient, to
    jollof. It's added up in litres, so its cards have 207, 124 and 76.4 ml, and the list has 408 ml.
    She can change that under "Added up in", but nothing points her there. Should it stay in spoons?
