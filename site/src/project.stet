// The slice and the terms that the person is working with, and the pits that follow from them.
import storage
import extra/undo
import widgets/toasts
import ./deposits { Deposit }
import ./document { Document }
import ./hold { held_pit }
import ./rules/mine { Mine }
import ./rules/nest { Nest }
import ./rules/terms { Terms }

// Earlier versions of the page saved here, where a crash can take the last minute's work. It's only
// read, and only counts until something is saved in the safer area.
live saved_earlier = storage.slot("ore-pit.mine", first_document())

live saved = storage.slot(
  "ore-pit.mine",
  @saved_earlier.value,
  area: :unsent,
  on.outside_change: take_up_outside_change(),
)

// The mine as it was last saved.
pub live kept = @saved.value.mine()

var history = undo.History<Mine>.new(max_steps: 200)

// The mine that the history leads up to. It's only behind the saved one as another tab's change
// comes in.
var last_step = @kept

// The mine as it stands partway through a stroke, or a slider's drag.
var draft: Mine? = none
var nest_before_draft: Nest? = none

pub live mine = @draft else @kept
pub live nest = Nest(@mine)

// The pits of the mine as it was last saved.
pub live settled_nest = if @draft is not none and @nest_before_draft is some(before) {
  before
} else {
  @nest
}

pub live hold = held_pit(@settled_nest)

pub live has_own_work = @saved.value != first_document()
pub live can_undo = @history.can_undo()
pub live can_redo = @history.can_redo()

task report_unreadable_save {
  run while @saved.is_unreadable or (@saved.found is none and @saved_earlier.is_unreadable)

  toasts.show(
    "The slice that was saved here couldn't be read, so it isn't the one that's shown.",
    kind: :error,
  )
}

// Shows a change that isn't finished. However many there are, `commit` makes them one step to undo.
pub fn preview(take changed: Mine) {
  if changed != @mine {
    if @draft is none { @nest_before_draft = @nest }
    @draft = if changed == @kept { none } else { changed }
  }
}

pub fn commit() {
  changed = copy @draft else return
  before = copy @kept
  if keep(changed) { @history.record(before) }
}

pub fn change(take changed: Mine) {
  preview(changed)
  commit()
}

pub fn set_terms(terms: Terms) { change(Mine { ..@mine, terms }) }

pub fn discard() { @draft = none }

pub fn step_back() {
  commit()
  var restored = copy @kept, steps = copy @history
  if steps.undo(edit restored) and keep(restored) { @history = steps }
}

pub fn step_forward() {
  commit()
  var restored = copy @kept, steps = copy @history
  if steps.redo(edit restored) and keep(restored) { @history = steps }
}

// A tab that was frozen may have missed another's saves, and mustn't write over them. It then takes
// them up in place of `changed`, and this returns false.
fn keep(changed: Mine) -> Bool {
  @hold.catch_up()
  (known, next) = (copy @saved.value, Document.from_mine(changed))
  is_kept = @saved.change(newest => {
    if newest != known { return false }
    newest = copy next
    true
  })

  // If the draft went any sooner, the pits of the mine before it would be worked out again.
  discard()
  if is_kept {
    @last_step = changed
    if not @saved.has_failed { @hold.save() }
  } else {
    take_up_outside_change()
    toasts.show("Another tab had saved newer work, so that's shown in place of your last change.")
  }

  is_kept
}

// Another tab's change is one more step to undo. A draft would put back a mine without it.
fn take_up_outside_change() {
  if @kept == @last_step { return }
  @history.record(replace(edit @last_step, @kept))
  discard()
  @hold.choose_saved()
}

fn first_document() -> Document {
  Document.from_mine(Mine { ground: Deposit.ridge.ground(), terms: Terms {} })
}
