# Ore Pit Outline

Paint a vertical slice of ground with waste rock, copper ore and protected land, and the page finds
the most profitable open pit, allowing for all the rock that must come off first. It draws the
nested pits for rising prices, and gives the price at which each pocket of ore joins.

It's written in Stet, and runs in the browser with no server. Stet's pages are experimental, and
this one has only been tried in Chromium.

    stet run --watch                  # serves it at http://127.0.0.1:8080
    stet prove --thorough             # proves the claims
    stet test --thorough --scripts    # runs the tests, some of them in Chromium
    stet release                      # writes the site to site/dist

## Using it

- **Paint** with a rock from the toolbar, or draw hills with Surface. Deposits has examples.
- **Set** the price, the wall angle, the costs and the grades. The pit follows at once.
- **Point** at a block to see its value, its wedge and the price that brings it in.
- **Watch it rise** runs through the prices, and **Nested pits** colors the rock by price.
- Your work is kept in the browser. You can undo, copy a link, or download the blocks as CSV.
  Press `?` for the keys.

## The rules

1. A block is mined only if every block that its slope requires is mined too.
2. Protected ground is never disturbed.
3. The pit's value is the exact sum of its blocks.
4. Digging nothing wins when every pit would lose money.

The brief leaves these open, so they were decided here.

- The slice is 64 blocks by 30. A block is 10 m square and weighs 10,000 tonnes.
- A block requires each block whose center is in its wedge, or on the wedge's edge. A wall may drop
  from 4 to 28 whole meters for each 10 m across, which is 22° to 70°.
- The two end columns are always protected, so a pit can't run off the slice.
- Ore is milled only if its copper pays for the milling. Otherwise it counts as waste. Digging
  costs more for each row below the 0 m line.
- Of pits that are worth the same, the smallest wins. So rock that only breaks even isn't dug.
- Prices are whole dollars from $0 to $20,000 a tonne. Money is counted in cents, with no rounding.
- A pocket is ore of any grade that touches, at an edge or a corner. It joins at the lowest price
  that digs any of it, which may be a mere corner, so the table also says when half of it is dug.
- Pockets are lettered from the left, so painting can change their letters. Where two tags would
  overlap, only the larger pocket gets one. The table lists them all.
- The value chart is worked out at each $250, and drawn straight in between.
- Undo covers the ground and the terms, but not the price. A reload or another tab's change clears
  it.

## What's proved

[spec.stet](site/src/rules/spec.stet) states the rules block by block. For any slice, terms and
price, whenever the code returns an answer:

- The pit keeps rules 1 and 2. Nothing under protected ground is dug either.
- No pit that keeps those rules is worth more, and any that's worth as much contains this one.
- The pit's value, as sales less digging and milling, is the sum of its blocks' values.
- The pit makes money, or else it's empty.
- The pit at a higher price contains the pit at a lower one.
- A block is in the pit at its join price and above, and at no other price. A pocket's join price
  is the lowest at which the pit has any of its blocks.
- No pit that keeps the rules could dig any of a pocket that's called locked.

## What's only tested

- The formulas for one block's value and for its wedge, which the proofs take as given. Tests
  compare them with figures worked by hand, and compare whole pits with two separate models. One
  tries every allowed set of blocks in small slices, and one finds a minimum cut in large ones.
- That the search ends, and doesn't overflow or panic.
- Which blocks make up a pocket, its "half dug" price, the tonnages, and the separate lines for
  sales, digging and milling.
- All that the page draws and does, including painting, undo, saving, links and the CSV. Page tests
  read the drawings and figures back.

## The code

[site/src/rules](site/src/rules) has no vars or views. `floors.stet` treats a pit as a depth in
meters for each column, which turns the wedges into a rule about neighbors. `search.stet` finds the
best floor by dynamic programming, and `nest.stet` halves the range of prices until it has found
every price at which the pit changes. The page's state is in `project.stet`, `market.stet` and
`painter.stet`, and its views are in [site/src/views](site/src/views).

It uses Stet's look, icons, data table, undo, dialog, menus, toasts, tooltips and shortcuts. These
parts were left out:

- extra/zoomable and extra/gestures take a drag to mean panning, and here a drag paints.
- widgets/tabs switches between panels, and "This pit" and "Nested pits" only restyle one picture.
- extra/panes fills a box of fixed size, and this page scrolls, with a slice of fixed shape.
