// The mine that the browser keeps, which all its tabs share.
import storage
import widgets/toasts
import ./deposits { Deposit }
import ./document { Document }
import ./rules/mine { Mine }
import ./rules/terms { Terms }

// A change to the saved mine, by this tab or by another. This tab's counts here even if the browser
// couldn't store it.
pub type Update = own(before: Mine, is_stored: Bool) | outside(before: Mine)

pub helper saved_mine(on.update: Update) {
  // Earlier versions of the page saved here, where a crash can take the last minute's work. It's
  // only read, and only counts until something is saved in the safer area.
  live earlier_slot = storage.slot("ore-pit.mine", first_document())

  live slot = storage.slot(
    "ore-pit.mine",
    @earlier_slot.value,
    area: :unsent,
    on.outside_change: report_outside_change(),
  )

  pub live mine = @slot.value.mine()
  pub live has_own_work = @slot.value != first_document()

  // The slot doesn't say what an outside change has replaced.
  var last_seen = @mine

  task report_unreadable {
    run while @slot.is_unreadable or (@slot.found is none and @earlier_slot.is_unreadable)

    toasts.show(
      "The slice that was saved here couldn't be read, so it isn't the one that's shown.",
      kind: :error,
    )
  }

  // A tab that was frozen may have missed another's saves, and mustn't write over them. It then
  // takes them up in place of `changed`, and this returns false.
  pub fn write(changed: Mine) -> Bool {
    (before, known, next) = (copy @mine, copy @slot.value, Document.from_mine(changed))
    is_written = @slot.change(newest => {
      if newest != known { return false }
      newest = copy next
      true
    })

    if is_written {
      @last_seen = changed
      on.update(:own(before, is_stored: not @slot.has_failed))
    } else {
      report_outside_change()
      toasts.show("Another tab had saved newer work, so that's shown in place of your last change.")
    }

    is_written
  }

  fn report_outside_change() {
    if @mine != @last_seen { on.update(:outside(replace(edit @last_seen, @mine))) }
  }
}

fn first_document() -> Document {
  Document.from_mine(Mine { ground: Deposit.ridge.ground(), terms: Terms {} })
}
