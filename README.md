# Ore Pit Outline

This page lets an exploration geologist paint a vertical slice of ground with waste rock, copper ore
and protected land. It finds the most profitable open pit, allowing for all the rock that must come
off first. It also shows how that pit grows as the price of copper rises, and plans it year by year.

It's written in Stet, and runs in the browser with no server. Stet's pages are experimental, and
this one has only been tried in Chromium.

    stet run                          # serves the page at http://127.0.0.1:8080
    stet prove --thorough             # proves the claims
    stet test --thorough --scripts    # runs the tests, some of them in Chromium
    stet release                      # writes the site to site/dist

## Four words

- A block's **wedge** is the rock that must come off to reach it. It widens upward, since a pit's
  walls can only be so steep.
- A **pocket** is a body of ore. Its blocks may be of any grade, and touch at an edge or a corner.
- The **terms** are the wall's angle, the costs, the grades, the mill's recovery and the settings
  under "The schedule". The price of copper isn't one of them.
- A block's **join price** is the lowest price of copper at which the best pit digs it.

## An example

1. Run `stet run`, and open http://127.0.0.1:8080. On a first visit the page shows Copper Ridge,
   whose best pit is worth $17,611,000 with copper at $9,000 a tonne.
2. Choose Deposits, and then Barren ground.
3. Choose the tool marked "2.00% ore", which is bonanza, and then the smallest brush.
4. Near the middle of the slice, point at a block that the line below it calls "Waste rock, 30 m
   down", and click. The page digs that block and the 15 in its wedge. The pit is worth $906,000,
   and the new pocket joins at $3,967.
5. Type 0.10 in "Rock dug a year", and press Enter. "Year by year" now has two years:

| Year | Ore | Waste | Cash | So far | Discounted |
|-|-|-|-|-|-|
| 1 | 0.00 Mt | 0.10 Mt | −$353,000 | −$353,000 | −$320,909.09 |
| 2 | 0.01 Mt | 0.05 Mt | $1,259,000 | $906,000 | $1,040,495.87 |

From there you can draw hills with Surface, point at a block to see its wedge and join price, or
choose "Watch it rise" to run through the prices. "Nested pits" colors the rock by price, and "By
year" colors it by year. "Pit by pit" compares the pits, and lets you hold one on show while the
price moves. You can also undo, copy a link, or download the blocks as CSV. Press `?` for the keys.

## The rules

1. A block is mined only if every block that its slope requires is mined too.
2. Protected ground is never disturbed.
3. The pit's value is the exact sum of its blocks.
4. Digging nothing wins when every pit would lose money. Only a pit that's held can lose any.
5. At every year's end, what has been dug keeps rules 1 and 2.
6. Each block of the pit is dug in exactly one year, no year breaks a limit, and the years' cash
   adds up exactly to the pit's value.
7. Turning on "Keep digging when the mill is full" never puts a block in a later year, and never
   changes a pit's ore, waste or value.
8. Once a stroke or a drag has ended, every figure, the CSV and the save are of the ground, terms
   and price that were last chosen. The tables of pits and years wait for a stroke or a drag of the
   wall to end, so that painting stays quick, but the picture and the pit's figures follow at once.
9. A held pit keeps exactly the blocks that were chosen whenever "Pit by pit" has a row with just
   those blocks.

[The brief](SPEC.md) leaves the rest open, so it was decided here or by the owner.

### Ground, pits and pockets

- The slice is 64 blocks by 30. A block is 10 m square and weighs 10,000 tonnes.
- A wedge has each block whose center is inside it or on its edge. A wall may drop from 4 to 28
  whole meters for each 10 m across, which is 22° to 70°.
- The two end columns are always protected. Protection only binds the pit, so paint may cover other
  protected ground, and Surface may cut any of it away.
- Rock never hangs in the air. Air takes away what's above it, and rock in the sky stands on waste.
  Within one stroke, Surface puts back the rock that it cut away, but a later one fills with waste.
- Ore is milled only if its copper pays for the milling, and otherwise counts as waste. Digging
  costs more for each row below the 0 m line.
- Of pits that are worth the same, the smallest wins, so rock that only breaks even isn't dug.
- Prices are whole dollars from $0 to $20,000 a tonne. Money is counted in cents, and only
  discounting rounds it. The nested pits are outlined at each $2,000, and the value chart is worked
  out at each $250 and drawn straight in between.
- A pocket joins at the lowest price that digs any of it, even as waste, and is half dug at the
  lowest that digs at least half. Its mean grade is to the nearest hundredth. Its percent dug is 0
  only for none, 100 only for all, and 50 or more from exactly half.
- Pockets are lettered from the left, so painting can change their letters. Where two tags would
  overlap, only the larger pocket gets one, but the table lists them all.

### Years

- The limits on rock dug and ore milled each take 0.10 to 20.00 Mt a year, in hundredths, and the
  discount rate takes 0 to 30%, in whole numbers. They start at 0.50 Mt, 0.15 Mt and 10%, with "Keep
  digging when the mill is full" off, and so does a save or a link that lacks them. None of the four
  changes a pit.
- Blocks are taken in order of join price, then from the top row down, then from the left. All rock
  counts toward the first limit, and only ore that's milled at the present price toward the second.
- With that switch off, a year ends when the next block would break either limit.
- With it on, a year passes over ore that the mill has no room for, and over any block with undug
  rock in its wedge. It ends at the digging limit, or when it has nothing more to take. What's
  passed over keeps its place in the order. Ore is milled in the year that it's dug.
- A year's cash is the sum of its blocks at the present price. Year n's is divided by (1 + rate) to
  the power n, to the nearest cent, with halves away from zero. Those add up to the present value.
- Choosing a year shows "By year", and outlines what has been dug by its end, if the pit has that
  many years. The choice isn't saved, and another view drops it.
- The CSV's last column is each block's year, and is empty outside the pit.

### Comparing and holding pits

- "Pit by pit" lists every different nonempty pit that's best at some price, from the smallest. Each
  is valued at the present price, and planned from its own blocks alone. The highest present value
  is marked if it's above $0, and the smaller pit wins a tie.
- While a pit is held, the drawing, the pit's figures, "Dug now", the pockets' filled letters, the
  years and the CSV are of that pit, at the present price. A hold doesn't change the charts.
- After any change to the ground or the terms, the held pit is the row that differs from the
  chosen one by the fewest blocks of rock, so going back brings that one back. The smaller pit
  wins a tie, and if there's no row, the held pit is empty.
- A hold is saved and linked as a price at which the pit on show is best. A reload, a link or
  another tab's change to the ground, the terms or the hold shows the pit for that price, which then
  counts as the chosen one. So an old save opens with the pit that it always did, even an empty one
  while there are rows. The next change then holds pit 1, and going back empties it again.
- A hold isn't undone. Opening an example lets go, as does a link without a hold, or choosing a
  price in the pocket table. The key's prices under the slice don't.

### Saving, Undo and other tabs

- The browser keeps one slice, which all its tabs share, so an example or a link asks before it
  replaces painted ground. The page says so when a save can't be read.
- Undo covers the last 200 changes to the ground and the terms, but not the price. A reload clears
  it.
- Another tab's change, even its Undo, is one more step here, and leaves nothing to redo. Changes
  that a tab missed while it was frozen are one step together. If that tab makes a change of its
  own, it shows the newer work instead, and says so.

### Typing and touch

- A number may be typed with its own $, % or Mt at one end, and any other sign is refused. It counts
  at Enter, when the focus leaves, or just before a press anywhere else, by mouse or by finger. That
  press takes the focus from the field, even if it goes on to scroll.
- A touch that's interrupted, that turns into a scroll, or that a second finger joins changes no
  ground, terms or price, wherever the fingers are. A pinch zooms the page, unless a finger is on a
  slider. On the slice one finger paints, zoomed or not, so it takes two to move the page.

## Known limits

- Where Surface has cut down an end column, a wedge can run off the slice, and nothing is charged
  for the part that's beyond it.
- Ore that only an end column keeps out also reads "Locked by protected ground".
- A thin vein makes one pocket of two bodies, and so gives a deep body a shallow one's price.
  Pointing at a block gives its own join price.
- A scroll or a pinch that starts on the charts or the price's slider stops "Watch it rise".
- A crash can lose the latest price and hold, so another pit may then be held. A link that's opened
  straight after one can be dropped, though its price and hold are used.
- With forced colors, the swatches, the brush sizes, the key and the chosen tool's name can't be
  read.

## What's proved

The working out is proved: given a slice, its terms and a price, the answers below are right. That
holds for any terms and price that the fields allow, and any slice of up to 1,000 blocks each way.

- **Money.** A block is milled just when its copper sells for more than the milling, and is worth
  that gain, if any, less its digging. It's never worth less than waste, more for lying deeper, or
  less at a higher price. A pit's value, sales, costs, copper, ore and waste are each the sum over
  its blocks.
- **The best pit** keeps rules 1 and 2, and digs nothing under protected ground. No pit that keeps
  them is worth more, and any that's worth as much contains it. It makes money and has ore in it, or
  else it's empty, as it is at $0. The schedule's terms never change it.
- **The pits nest.** The pit at a higher price contains the pit at a lower one, and has a block just
  when the price has reached that block's join price. The nested pits are the best pits at each
  multiple of $2,000 where the pit has changed, and no others.
- **The years** of a best or held pit keep rules 5, 6 and 7. None is empty, and they take blocks in
  the order given above, leaving one only for the reasons given there. Each year's ore, cash, "So
  far", discounted cash and outline are right, and so are the totals. Discounting never makes a gain
  or a loss larger, or turns one into the other.
- **"Pit by pit"** has a row for just those prices at which the best pit changes, each with more
  rock than the one before and the totals of its own years. The right row is marked, and a held pit
  is given its row's number. The row that's found for a chosen pit is the nearest, with ties as
  above, and has just the chosen blocks if any row does.
- **A wedge** is just the rock in the slice that the slope requires. No pit digs a block and leaves
  any of its wedge, and a wedge with no protected ground is a pit by itself. A block is called
  locked just when its wedge has protected ground in it.
- **Pockets** hang together and have all the ore that touches them, and each block of ore is in just
  one. Their letters, prices and mean grades are right, as is the rounding of the percent dug. One
  is called locked just when no allowed pit could dig any of it, so "Not by $20,000" means that some
  pit could.
- **The ground** never has rock in the air, or unprotected rock in an end column. A stroke keeps the
  slice's size. Inspecting changes nothing, paint only turns rock into the rock that's in hand, and
  Surface only takes rock away, puts it back or fills the sky. Every slice of 64 by 30 can be packed
  for a save or a link, and unpacks to the same slice and terms.
- **The search** for the best pits always ends. It never overflows or panics, and nor does finding a
  pit, its sums, a join price, the nested pits or the pockets, unless memory or the stack runs out.
  All answers are proved right whenever they're given, but only that search is proved to end.

"Right" is spelled out in definitions that never run, and are written apart from the code. Most are
in [spec.stet](site/src/rules/spec.stet), [economics.stet](site/src/rules/economics.stet) and the
files named `_spec.stet`, and two orders of blocks are in [ground.stet](site/src/rules/ground.stet).
They share a few one-line functions with the code, such as `Ground.at`, `Ground.has` and `Pit.has`,
and the ranges of the terms, so read those as part of the claims.

Some things are checked as the page runs instead. A save, a link or a typed number is refused unless
it's in range. Each index, sum and `require` that isn't proved is checked too, and one that failed
would end that event.

## What's only tested

- It's only tested that the definitions say what the brief means. Tests compare the code with
  figures worked by hand, and with slow, separate models of the pit, the pockets and the years.
- It's only tested that the page works from the slice, terms, price and hold that are on show, which
  includes rule 8, and that it always gets to an answer. Tests read back its drawings, tables and
  CSV, with the small sums that views make, such as a wedge's total and the strip ratio.
- Tests cover which blocks a stroke changes, that Surface is told the ground that its stroke began
  on, and that a typed number counts first.
- Tests cover holding, including the page's part of rule 9, which is to remember the chosen pit and
  show the row that's found. They also cover saving, links and Undo. Holds and Undo are compared
  with plain models, through random changes in two tabs.
- Touches are tested in emulation, and [a script](test/pinch_zooms) checks the zoom on the built
  site. No real phone has been tried.
- Painting's speed was only timed by hand. That the slice and its terms outlast a killed browser was
  also tried by hand, and a test only checks where they're stored. Work that's recovered should come
  in as another tab's would, as a step to undo.

## The code

[site/src/rules](site/src/rules) has the working out, with no vars or views. `search.stet` finds the
best pit by dynamic programming, over the depths that `floors.stet` describes, and `nest.stet` finds
every price at which it changes. `schedule.stet` plans a pit's years, `candidates.stet` compares the
pits, and `choice.stet` finds the nearest to a held one. Files named `_proofs.stet` have lemmas, and
those with `promises` in their names state the harms that must never happen.

The page's state is in [site/src](site/src). `project.stet` has the ground, the terms and Undo, and
`save.stet` keeps them in the browser. `market.stet` has the price, and `hold.stet` has the hold.
`on_show.stet` puts those together as the pit on show, for [the views](site/src/views) to read.
`drag.stet` keeps or takes back every drag.

The page uses Stet's look, icons, data table, undo, dialog, menus, toasts, tooltips and shortcuts.
It leaves out these parts:

- extra/zoomable and extra/gestures take a drag to mean panning, and here a drag paints.
- widgets/tabs switches between panels, and "This pit", "Nested pits" and "By year" only restyle
  one picture.
- extra/panes fills a box of fixed size, and this page scrolls, with a slice of fixed shape.
