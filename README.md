# Ore Pit Outline

Paint a vertical slice of ground with waste rock, copper ore and protected land, and the page finds
the most profitable open pit, allowing for all the rock that must come off first. It draws the
nested pits for rising prices, and gives the price at which each pocket of ore joins. You can
compare those pits, hold one while the price moves, and plan it year by year.

It's written in Stet, and runs in the browser with no server. Stet's pages are experimental, and
this one has only been tried in Chromium.

    stet run --watch                  # serves it at http://127.0.0.1:8080
    stet prove --thorough             # proves the claims
    stet test --thorough --scripts    # runs the tests, some of them in Chromium
    stet release                      # writes the site to site/dist

## Using it

- **Paint** with a rock from the toolbar, or draw hills with Surface. Deposits has examples.
- **Set** the price, the wall angle, the costs and the grades. The pit follows at once.
- **Pinch** to zoom in on a phone. One finger paints, and two change nothing.
- **Point** at a block to see its value, its wedge and the price that brings it in.
- **Watch it rise** runs through the prices, and **Nested pits** colors the rock by price.
- **Pit by pit** compares the pits by present value. **Hold** one to see it at other prices.
- **Year by year** says when the money comes, and **By year** colors the pit to match.
- **Keep digging when the mill is full** has each year strip waste with the time that's left.
- Your work is kept in the browser. You can undo, copy a link, or download the blocks as CSV.
  Press `?` for the keys.

## The rules

1. A block is mined only if every block that its slope requires is mined too.
2. Protected ground is never disturbed.
3. The pit's value is the exact sum of its blocks.
4. Digging nothing wins when every pit would lose money. Only a pit that's held can lose any.
5. At every year's end, what has been dug keeps rules 1 and 2.
6. Each block of the pit is dug in exactly one year, no year breaks a limit, and the years' cash
   adds up exactly to the pit's value.
7. Turning on "Keep digging when the mill is full" never puts a block in a later year, and never
   changes a pit's ore, waste or value.
8. Once a stroke or a drag has ended, every figure, the CSV and the save are of the ground, terms
   and price that were last chosen.
9. A held pit keeps exactly the blocks that were chosen whenever "Pit by pit" has a row with just
   those blocks.

The brief leaves these open, so they were decided here, or by the owner since.

- The slice is 64 blocks by 30. A block is 10 m square and weighs 10,000 tonnes.
- A block requires each block whose center is in its wedge, or on the wedge's edge. A wall may drop
  from 4 to 28 whole meters for each 10 m across, which is 22° to 70°.
- The two end columns are always protected, so a pit can't run off the slice.
- Protected ground only binds the pit, so paint may cover it and Surface may cut it away.
- Rock never hangs in the air. Air takes away what's above it, and rock in the sky stands on waste.
- Ore is milled only if its copper pays for the milling. Otherwise it counts as waste. Digging
  costs more for each row below the 0 m line.
- Of pits that are worth the same, the smallest wins. So rock that only breaks even isn't dug.
- Prices are whole dollars from $0 to $20,000 a tonne. Money is counted in cents, and only
  discounting rounds it.
- A pocket is ore of any grade that touches, at an edge or a corner. It joins at the lowest price
  that digs any of it, even as waste. That may be a mere corner, so the table also says when half of
  it is dug.
- Pockets are lettered from the left, so painting can change their letters. Where two tags would
  overlap, only the larger pocket gets one. The table lists them all.
- The nested pits are outlined at steps of $2,000, whatever the deposit.
- The value chart is worked out at each $250, and drawn straight in between.
- Undo covers the last 200 changes to the ground and the terms, but not the price. Another tab's
  change is one more step, even if it's that tab's Undo, and like any new step it leaves nothing to
  redo. Changes that a tab missed while it was frozen are one step together. A reload clears Undo.
- The browser keeps one slice, which all its tabs share. So an example or a link asks before it
  replaces painted ground. A tab that has missed another's save shows that, in place of its own
  change, and says so. It also says when a save can't be read.
- Within one stroke, Surface puts back the rock that it cut away. A later stroke fills with waste.
- A touch that's interrupted, that turns into a scroll, or that a second finger joins, changes no
  ground, terms or price, wherever on the page the fingers are. One that began on the charts or the
  price's slider does stop "Watch it rise".
- A pinch zooms the page, unless a finger is on a slider. On the slice one finger paints, zoomed or
  not, so it takes two to move the page from there.
- A number may be typed with its own $, % or Mt at one end. Any other sign is refused.
- A typed number counts at Enter, when the focus leaves, or just before a press anywhere else, by
  mouse or by finger. That press takes the focus from the field, even if it goes on to scroll.

### Years

- Rock dug a year and ore milled a year each take 0.10 to 20.00 Mt, in hundredths, and the discount
  rate takes 0 to 30%, in whole numbers. They're terms, as the costs are, but they change no pit. A
  save or a link that lacks them gets 0.50 Mt, 0.15 Mt and 10%.
- A pit's blocks are taken in order of join price, then from the top row down, then from the left.
  All rock counts toward the first limit, and only ore that's milled at the present price toward the
  second. Any other ore is waste here.
- "Keep digging when the mill is full" is a term too. It's off at first, and in a save or a link
  that lacks it. While it's off, a year ends when the next block would break either limit.
- While that switch is on, a year passes over ore that the mill has no room for, and goes on with
  the pit's waste, in the same order. Rule 5 still holds, so it also passes over waste that has
  undug rock in its wedge. It ends at the digging limit, or when it has nothing more to take.
- Blocks that are passed over keep their places in the order, for the next year. There's no
  stockpile: ore is milled in the year that it's dug.
- A year's cash is the sum of its blocks at the present price. Year n's is discounted by (1 + rate)
  to the power n, to the nearest cent, with halves away from zero. Those add up to the present
  value.
- Choosing a year shows "By year", and outlines what has been dug by its end. The choice isn't
  saved, and another view drops it. Nothing is outlined while the pit has fewer years than that.
- The CSV's last column is each block's year, and is empty outside the pit.

### Comparing and holding pits

- "Pit by pit" lists every different nonempty pit that's best at some price, from the smallest, with
  its figures at the present price. Each is planned from its own blocks alone. The highest present
  value is marked if it's above $0, and the smaller pit wins a tie.
- The tables of pits and years catch up when a stroke ends, or a drag of the wall's slider, so that
  painting stays quick. The picture and the ledger follow at once.
- A held pit stays on show while the price moves. The drawing, the ledger, "Dug now", the schedule
  and the CSV are of that pit, at the present price. So are the pockets' filled letters, except on
  the charts, which a hold doesn't change.
- After any change to the ground or the terms, the held pit is the row of "Pit by pit" that differs
  least from the pit that was chosen. That counts the blocks of rock that are in one and not in the
  other, and the smaller pit wins a tie. If there's no row, the held pit is empty.
- It's always compared with the pit as it was chosen, so going back brings that back.
- A reload, a link or another tab shows the pit that's on show here, which from then on counts there
  as the chosen one. So when another tab changes the ground, the terms or the hold, this one takes
  the pit that it's then shown as chosen.
- A save or a link has a price at which the held pit is best, so an old one opens with the pit that
  it always did. That may be empty though there are rows. The next change then holds pit 1, and
  going back empties it again.
- A hold is saved and linked, and isn't undone. Opening an example lets go, as does a link without
  a hold, or choosing a price in the pocket table. The key's prices under the slice don't.

## What's proved

What's proved is the working out: given a slice, its terms and a price, the answers below are right.
That holds for any terms and price that the fields allow, and any slice of up to 1,000 blocks each
way. It's only tested that the page works from the slice, terms, price and hold that are on show,
and that it draws, lists and downloads the answers faithfully. [REVIEWS.md](REVIEWS.md) has what
reviews found in earlier versions.

"Right" is spelled out in definitions that never run, and are written apart from the code:
[spec.stet](site/src/rules/spec.stet) for pits, [economics.stet](site/src/rules/economics.stet) for
a block's worth, [ledger_spec.stet](site/src/rules/ledger_spec.stet),
[pocket_spec.stet](site/src/rules/pocket_spec.stet),
[schedule_spec.stet](site/src/rules/schedule_spec.stet), and `blocks_apart` in
[choice.stet](site/src/rules/choice.stet).

**Blocks and money**

- A block is worth its copper less its milling and digging, or just the loss of digging it if it
  isn't milled. It's milled exactly when it's ore whose copper sells for more than the milling.
- No block is worth less than waste would be, more for lying deeper, or less at a higher price.
- The ledger's sales, digging, milling, copper, ore and waste are each the sum over the pit's
  blocks. Its value is the sum of their values, and each block of rock is counted once.

**The best pit**

- It digs a block only with all the rock in its wedge, and digs nothing that's protected or under
  protected ground. Those are rules 1 and 2.
- No pit that keeps those rules is worth more, and any that's worth as much contains this one.
- It makes money and has ore in it, or else it's empty. At $0 it's empty.
- The pit at a higher price contains the pit at a lower one.
- A block is in the pit at its join price and above, and at no other price.
- The nested pits are the best pits at their prices, largest first. There's one for each multiple
  of $2,000 whose pit differs from the one before, and no others.
- The yearly limits, the discount rate and "Keep digging when the mill is full" never change it.

**Years,** for the best pit or a held one, with "Keep digging when the mill is full" on or off

- At every year's end, each block that's dug has had all the rock in its wedge dug too, and none is
  protected. The shape that's outlined for that year has just the rock that's dug by then.
- Each block of the pit is dug in exactly one year, which is the year that's given for it, and no
  other block is dug. No year is empty or breaks a limit.
- Each year goes through the blocks that are left in order of join price, then from the top row
  down, then from the left.
- With the switch off, no block is passed over, and each year but the last ends only because its
  next block would break a limit.
- With it on, a year leaves a block only if taking it too would break a limit, or if rock in its
  wedge is left as well.
- Turning it on never puts a block in a later year, or changes the totals of ore, waste and cash.
- A year's ore and cash are the sums over its blocks, and "So far" adds the earlier years' cash. All
  the years' cash adds up to the pit's value, and the totals of ore and waste are the ledger's.
- Discounted cash is right to the nearest cent, with halves away from zero, however late the year.
  Discounting never makes a gain or a loss larger, or turns one into the other. The present value is
  the sum of the years' discounted cash.

**Pit by pit**

- There's a row for each price at which the best pit differs from that at a dollar less, from the
  lowest, and no other. Each has more rock than the one before.
- A row's figures are the totals of that pit's own schedule.
- The marked row has the highest present value, and is the first of any that tie. None is marked
  exactly when none is above $0.
- A held pit is given the number of its row, unless it's empty and so has none.
- The row that's found for a chosen pit differs from it by no more blocks of rock than any other
  row, and is the smallest of any that tie. A row is found whenever there is one.
- If any row has just the chosen blocks, so does the one that's found. That's rule 9. That the page
  remembers which pit was chosen, and shows the row that's found, is only tested.

**Wedges**

- A block's wedge is just the rock that the slope rule requires of it, with no block twice. No pit
  digs the block and leaves any of that, and a wedge with no protected ground is a pit by itself.
- A block is called locked exactly when its wedge has protected ground in it.
- A wedge counts only rock that's in the slice. That a pit can't run off the slice is proved only so
  far as it never digs an end column. Where Surface has cut one down, a wedge can run out over it.

**Pockets**

- Each block of ore is in just one pocket, and no other block is in any. A pocket hangs together,
  and has all the ore that touches it. They're lettered from the left, and no two are lettered
  alike.
- A pocket joins at the lowest price that digs any of its own blocks, and is half dug at the lowest
  that digs at least half of them.
- It's called locked exactly when no pit that keeps the rules could dig any of it. So "Not by
  $20,000" means that some pit could, but that no price up to there pays for one.
- Its mean grade is right to the nearest hundredth. The percent dug is rounded so that it's 0 only
  for none, 100 only for all, and 50 or more from exactly half.

**The ground**

- In every slice, rock never hangs in the air, and any rock in the two end columns is protected.
- No stroke changes the slice's size, and inspecting changes nothing. Paint only turns rock into the
  rock that's in hand.
- Surface only takes rock away, puts back what the same stroke took, or fills sky with waste. In the
  end columns it fills with protected ground.
- That says what a stroke may turn a block into. Which blocks it changes is only tested.
- Every slice of 64 by 30 can be packed for a save or a link, and unpacks to the same slice and
  terms. Storing it or sending it is only tested.

**Where the proofs stop**

- The search for the best pits always ends. It never overflows or panics, and nor does finding a
  pit, a join price, the nested pits, the pockets or the ledger's lines. That supposes that memory
  and the stack don't run out. The other answers above, such as the years and "Pit by pit", are
  proved right whenever they're given. That the page always gets to one is only tested.
- The claims share a few one-line definitions with the code, such as `Ground.at`, `Ground.has` and
  `Pit.has`, and the ranges of the terms. Read those as part of the claims.

## What's checked as it runs

- A save or a link is tested as it's read: that its rows are a slice of 64 by 30, and that its
  terms, price and hold are in range. So is each number that's typed.
- Each `require` that its caller doesn't prove, such as the size of the slice that's searched or
  saved, and the indexes and sums in the schedule and the rest of the page. One that failed would
  end that event.

## What's only tested

- That the definitions say what the brief means. Tests compare the code with figures worked by
  hand, and with separate models. One tries every allowed set of blocks in small slices, one finds
  a minimum cut in large ones, one finds pockets by spreading numbers through the ore, and one plans
  each pit's years by itself, a whole year at a time.
- That the switch is undone, reset, saved and linked, and that each view of the years follows it.
- Holding: what follows the held pit and what doesn't, what lets go, and that it's saved and linked.
  Random changes in two tabs are compared with a model that counts each row's blocks.
- Rule 8, for drags and strokes that keys or another tab interrupt. That painting is as quick as
  before, with a pit held or not, was timed by hand.
- That a typed number counts first. Gestures by mouse and by finger are made with and without Enter.
- That two fingers change nothing, on any pair of the slice, the charts, the sliders and the ledger.
  [A script](test/pinch_zooms) checks the zoom on the built site. All touches were emulated, and no
  real phone has been tried.
- That grouping ore into pockets ends, since it uses a library's search.
- Which blocks a stroke covers, that it paints them, and that the surface follows the pointer.
- That the page tells a stroke the ground that it began on.
- A slice's way through JSON, the browser's storage and a link. Undo, redo and reloads are compared
  with a plain list, in one tab and in two, and one link is written out in full. That the slice and
  its terms outlast a killed browser was tried by hand, and a test only checks where they're stored.
  The latest price and hold may not outlast it, so another pit may then be held. Work that's
  recovered comes in as another tab's would, as a step to undo.
- The sums that views make: a wedge's total, a pocket's top and tonnes, the count behind its percent
  dug, the strip ratio, a year's waste, and blocks as tonnes.
- All that the page draws, including the paths, the charts and the tags, and the CSV. Tests read
  the drawings and figures back.

## The code

[site/src/rules](site/src/rules) has no vars or views. `floors.stet` treats a pit as a depth in
meters for each column, which turns the wedges into a rule about neighbors. `search.stet` finds the
best floor by dynamic programming, and `nest.stet` halves the range of prices until it has found
every price at which the pit changes. `pushbacks.stet` lists the rock that joins at each of those,
and `schedule.stet` plans it, by having `years.stet` put each block in the first year that can take
it. A block's year depends only on those before it in the order, even when some are passed over, so
`candidates.stet` can grow one schedule through all the pits. `choice.stet` finds the one that's
nearest to a chosen pit. The page's state is in `project.stet`, `hold.stet`, `market.stet`,
`painter.stet`, `pinch.stet` and `picture.stet`, and its views are in
[site/src/views](site/src/views).

It uses Stet's look, icons, data table, undo, dialog, menus, toasts, tooltips and shortcuts. These
parts were left out:

- extra/zoomable and extra/gestures take a drag to mean panning, and here a drag paints.
- widgets/tabs switches between panels, and "This pit", "Nested pits" and "By year" only restyle
  one picture.
- extra/panes fills a box of fixed size, and this page scrolls, with a slice of fixed shape.
