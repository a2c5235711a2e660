// The ways that a slice comes into the page, and goes out of it.
import browser
import router
import widgets/dialog
import widgets/toasts
import ./block_model
import ./deposits { Deposit, random_deposit }
import ./document { Document, Link }
import ./market
import ./project
import ./rules/ground { Ground }
import ./rules/mine { Mine }

pub fn open_deposit(deposit: Deposit) { open_ground(deposit.ground()) }

pub fn open_random_deposit() { open_ground(random_deposit(u64(Random.below(1 << 32)))) }

fn open_ground(ground: Ground) { project.change(Mine { ground, terms: project.mine.terms }) }

pub action copy_link() {
  skip if running

  link = Link { document: Document.from_mine(project.mine), price: market.price }
  (page, _) = window.location.href.cut('#')
  if await Clipboard.write("{page}#{link.fragment()}") {
    toasts.show("Copied a link to this slice, with its costs and price.", kind: :success)
  } else {
    toasts.show("This browser wouldn't copy the link.", kind: :error)
  }
}

pub fn download_blocks() {
  table = block_model.to_csv(project.nest, market.price)
  Files.download(File([table], "blocks-at-{market.price}.csv"))
}

live fragment = router.fragment()

// The link then leaves the address, or a reload would put its slice back over later work.
task follow_link {
  restart on @fragment

  if @fragment.is_empty() { return }
  if Link.from_fragment(@fragment) is some(link) {
    await open_link(link)
  } else {
    toasts.show("That link is damaged or cut short, so it couldn't be opened.", kind: :error)
  }

  router.replace("#")
}

fn open_link(link: Link) {
  shared = link.document.mine()
  if project.has_own_work and shared != project.mine and not await may_replace() { return }
  project.change(shared)
  market.set_price(link.price)
}

fn may_replace() -> Bool {
  await dialog.confirm(
    "Open the shared slice?",
    detail: "It replaces the one that's saved here. Undo brings that back, until you leave the page.",
    accept: "Open",
    decline: "Keep mine",
  )
}
