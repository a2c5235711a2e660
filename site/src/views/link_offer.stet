// Asks before a shared link replaces the person's own work.
import widgets/dialog
import ../transfer

// A link that's pasted into an open tab arrives as Back and Forward do, and `dialog.confirm` takes
// those for a no. So this draws the question itself.
pub view LinkOffer() {
  if transfer.offered is none { return }
  <dialog.AlertDialog
    class="confirm"
    aria-label="A shared slice"
    on.close={transfer.decline_link()}
  >
    <h2>"Open the shared slice?"</h2>
    <p>{transfer.warning}</p>
    <div class="confirm-buttons">
      <button on.click={transfer.decline_link()}>"Keep mine"</button>
      <button class="primary" on.click={transfer.accept_link()}>"Open"</button>
    </div>
  </dialog.AlertDialog>
}
