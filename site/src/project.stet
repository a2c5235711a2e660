// The slice and the terms that the person is working with, and how a change to them is made, kept
// and undone.
import extra/undo
import ./hold { held_pit }
import ./rules/mine { Mine }
import ./rules/nest { Nest }
import ./rules/terms { Terms }
import ./save { Update, saved_mine }

// A change that's on show but isn't finished, as in a stroke or a drag of the wall. The pits from
// before it are kept, since they're slow to work out again.
data Draft { mine: Mine, nest_before: Nest }

pub type Direction = back | forward

pub live saved = saved_mine(on.update: take_up(value))

var draft: Draft? = none
var history = undo.History<Mine>.new(max_steps: 200)

// The mine that's on show, and its pits.
pub live mine = if @draft is some(draft) { draft.mine } else { @saved.mine }
pub live nest = Nest(@mine)

// The pits of the mine that's saved.
pub live settled_nest = if @draft is some(draft) { draft.nest_before } else { @nest }

pub live hold = held_pit(@settled_nest)

pub live can_undo = @history.can_undo()
pub live can_redo = @history.can_redo()

// Shows a change that isn't finished. However many there are, `commit` makes them one step to undo.
pub fn preview(take changed: Mine) {
  if changed == @mine { return }
  if changed == @saved.mine { return discard() }
  @draft = Draft { mine: changed, nest_before: @settled_nest }
}

pub fn commit() {
  if @draft is none { return }
  (before, changed) = (copy @saved.mine, copy @mine)
  if @saved.write(changed) { @history.record(before) } else { discard() }
}

pub fn discard() { @draft = none }

pub fn change(take changed: Mine) {
  preview(changed)
  commit()
}

pub fn set_terms(terms: Terms) { change(Mine { ..@mine, terms }) }

// Undoes or redoes one step. The history only moves if the step can be saved.
pub fn step(direction: Direction) {
  commit()
  var restored = copy @saved.mine, steps = copy @history
  has_moved = match direction {
    :back => steps.undo(edit restored)
    :forward => steps.redo(edit restored)
  }

  if has_moved and @saved.write(restored) { @history = steps }
}

fn take_up(update: Update) {
  // Another tab's change is one more step to undo.
  if update is :outside(before) { @history.record(before) }

  // If the draft went before it was saved, the pits of the mine before it would be worked out
  // again. If it outlasted another tab's change, it would put back a mine without that.
  discard()
  @hold.follow(update)
}
