# Reviews

## 2027-01-09, of 427295f

The built page was driven in Chromium, with its own mouse, key and touch events.

**Tried, and right.** On 120 random slices, with random terms, prices and holds, the CSV, the pit's
value and the tables of pits and years agreed to the cent with a separate minimum cut and planner.
The ticket's first five cases gave their figures, and the switch was undone, redone and kept. Also
tried: odd numbers in the fields, sorting and paging, damaged and repeated links, two tabs,
replacing work and undoing that, a phone's screen, and full slices with up to 238 pits, 157 years or
452 pockets, where a dab or a step of the price took under 0.2 s.

### Bugs, worst first

**1. The tables and the save can be left at another wall angle than the one that's shown.**

- Input: on the first screen, type 5 in Digging, and don't press Enter. With the mouse, press on the
  wall slider's track at 66°, drag back to 45°, and let go. Pressing at 50° does it too.
- Right: the whole page is of 45°, as it is if Enter is pressed first. The pit is worth $12,377,000,
  its years add up to that (rule 6), and its present value is $7,628,390.36. A reload keeps 45°.
  README.md says that the tables catch up when a drag of this slider ends.
- Seen: the slider, the picture and the ledger say 45° and $12,377,000. But "Year by year" adds up
  to $17,710,000, with a present value of $12,125,791.36, and "Pit by pit" marks pit 19. Those are
  the figures for 66°, and nothing says so. They stay at 66° when the price is changed, and "Hold
  pit 19" then shows "Pit 8 is held". A reload brings back a wall of 66°.
- The same start upsets Undo. Type the 5, click once at 66°, and Undo: the cost goes back to 3.50
  along with the wall. Or drag from 66° to 61°, and Undo: the wall goes to 66°, not 45°.

**2. A link that's opened straight after a crash can be dropped without a word.** This one is rare.

- Input: in a browser that has never saved a slice, paint a stroke, and kill the browser within
  3 seconds. Start it again at a link to another slice, whose price is $12,345.
- Right: it asks "Open the shared slice?", since she has painted ground. It does ask if the browser
  also has an older save.
- Seen, four times of four: no question and no message, and the link is gone from the address. The
  page shows her own slice, but with the link's price and hold, and Undo is disabled. No paint is
  lost, and the link's slice isn't opened.

### For the owner to decide

README.md names or allows each of these, but they could hurt.

- **A cent can swap the held pit for a far smaller one.** On Copper Ridge, hold pit 3, which is
  worth $15,490,500, and change Digging from 3.50 to 3.51. Pit 2 is now held, at $5,948,500, though
  pit 3 is still in the table, at $15,467,200. What's held is the lowest price at which the pit is
  best, so the least rise in a cost can tip it. She may read that drop as the effect of the cost.
- **A wedge can run off the slice.** On Barren ground, paint one block of bonanza in the third
  column, 100 m down. It's locked. Cut the first column down with Surface, and it joins at $17,028,
  with nothing charged for the part of its wedge that's beyond the edge. README.md lets Surface cut
  protected ground, but also says that a pit can't run off the slice.
- **A crash can lose the price and the hold.** With pit 3 held and the price at $7,000, killing the
  browser 3 seconds later kept the paint, but came back at $9,000 with nothing held.
- **"Undo brings that back, until you leave the page" isn't always so.** Paint in one tab, open a
  link in a second and agree, and then change a cost in the first. The second tab's Undo is cleared,
  and the painted slice can't be got back.

## 2027-01-09, of 7fd9c0e

A second look, where the review above didn't go. The code is the same, so that review's bugs still
stand. The release build was driven in Chromium, and the touches were made in its phone emulation.

**Tried, and right.** On 60 random slices with hills and cliffs, the drawn rocks, pit, nested pits,
years and outlines, both charts, the pocket table and the readout with its wedge all agreed with
separate sums made from the CSV. Through about 1,000 random clicks, keys, strokes and links, the
years added up to the ledger, and a reload after each 50 brought back what was on show. That left
out the start of bug 1 above. Also tried: Back with and without the browser's page cache, a slow
load, blocked storage, keys in dialogs and during drags, a link pasted over an open question, tables
that shrink while on a late page, slices of all ore, all air and all protected ground, and "Watch it
rise" over 145 pits, which took 12 s on a processor slowed six times.

### Bugs, worst first

Both are small, and need a touch screen. Neither loses any paint.

**1. A typed price undoes a later drag of the price's slider.**

- Input: on the first screen, tap Copper price and type 5000, without Enter. Drag the slider under
  it to $15,000 with a finger. Then tap "By year".
- Right: the price is $15,000, which she chose last, and the pit is worth $49,387,000. That's what
  happens if Enter is pressed first, or if the drag is along the charts. "By year" changes no price.
- Seen, three times of three: after the drag, the field still says 5000, while the slider and the
  ledger say $15,000. The tap then sends the price to $5,000 and the pit to $2,078,000, and a reload
  keeps that.

**2. A scroll that starts on the charts or the price's slider throws away a typed price, or stops
"Watch it rise".**

- Input: tap Copper price and type 5000, without Enter. Scroll the page with a finger that starts on
  the charts or the slider, which are just under the field. Then tap "By year".
- Right: the price is $5,000, as it is if the scroll starts on the next panel. README.md says that a
  touch that turns into a scroll changes nothing.
- Seen, six times of six: the 5000 is gone, with no message, and the price stays at $9,000.
- Or tap "Watch it rise", and scroll in the same way a second later. It should go on rising, as it
  does if the scroll starts on the next panel. It stops, and jumps from about $2,900 to $9,000.

### For the owner to decide

- **A thin vein gives a deep pocket a shallow one's price.** On Copper Ridge, join pockets B and C
  with a line of low grade from the small brush, six blocks from x 250, depth 130 to x 280, depth
  180. The deep ore now joins at $12,796, but no tag or pocket row says so. The tag beside it reads
  "B $4,816", filled in as if reached, and the table says half dug at $9,056. README.md makes all
  ore that touches one pocket, but SPEC.md asks for the price at which each deep pocket joins.
- **A pinch on the slice paints.** On a phone a block is 5 pixels wide, so she may well try to zoom.
  Nothing zooms, and the first finger paints high grade, which is saved. One pinch took Copper Ridge
  from $17,611,000 to $43,490,500. Undo takes it back.
- **High-contrast mode hides the controls' colors.** With forced colors, the unchosen swatches and
  brush sizes are blank, the chosen tool's name is white on pale pink, the nested pits' key is all
  black, and no pocket's letter is filled in.
