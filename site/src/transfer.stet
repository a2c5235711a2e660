// The ways that a slice comes into the page, and goes out of it.
import browser
import router
import widgets/dialog
import widgets/toasts
import ./deposits { Deposit, random_deposit }
import ./document { Document, Link }
import ./market
import ./on_show
import ./project
import ./rules/ground { Ground }
import ./rules/mine { Mine }

pub const warning =
  "It replaces the slice that's saved here. Undo brings that back, until you leave the page."

// The latest example that was opened. A surprise can't be told from painted ground without it.
var example: Ground? = none

pub fn open_deposit(deposit: Deposit) { open_ground(deposit.ground()) }

pub fn open_random_deposit() { open_ground(random_deposit(u64(Random.below(1 << 32)))) }

action open_ground(ground: Ground) {
  skip if running

  if is_painted(project.mine.ground) {
    is_agreed = await dialog.confirm(
      "Open this example?",
      detail: warning,
      accept: "Open",
      decline: "Keep mine",
    )
    if not is_agreed { return }
  }

  @example = ground
  project.hold.let_go()
  project.change(Mine { ground, terms: project.mine.terms })
}

fn is_painted(ground: Ground) -> Bool {
  ground != @example and Deposit.all.all(deposit => deposit.ground() != ground)
}

pub action copy_link() {
  skip if running

  link = Link {
    document: Document.from_mine(project.mine),
    price: market.price,
    best_at: on_show.now.held?.best_at,
  }

  (page, _) = window.location.href.cut('#')
  if await Clipboard.write("{page}#{link.fragment()}") {
    toasts.show("Copied a link to this slice, with its costs and price.", kind: :success)
  } else {
    toasts.show("This browser wouldn't copy the link.", kind: :error)
  }
}

pub fn download_blocks() {
  Files.download(File([on_show.now.to_csv()], "blocks-at-{market.price}.csv"))
}

live fragment = router.fragment()

// A link that would replace the person's own work, while they decide whether to open it.
pub var offered: Link? = none

// The link leaves the address, or a reload would put its slice back over later work.
task follow_link {
  restart on @fragment

  if @fragment.is_empty() { return }
  @offered = Link.from_fragment(@fragment)
  if @offered is some(link) {
    if not project.saved.has_own_work or link.document.mine() == project.mine { accept_link() }
  } else {
    toasts.show("That link is damaged or cut short, so it couldn't be opened.", kind: :error)
  }

  router.replace("#")
}

pub fn accept_link() {
  link = @offered.take() else return
  project.change(link.document.mine())
  market.set_price(link.price)
  project.hold.choose(link.best_at)
}

pub fn decline_link() { @offered = none }
