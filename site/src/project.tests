import json
import random
import test_tabs { BrowserTab, TabStorageArea, open_blank_tab, open_tab, wait }
import ./helpers {
  click_block, copied_address, enter, open_deposit, paint_middle, pit_value, places_of,
  point_at_block, set_wall, shows_twins,
}
import ./deposits { Deposit }
import ./document { Document }

with test_tabs

test "the slice, the terms and the price are still there after a reload" {
  tab = open_tab("/")
  paint_middle(tab, "Bonanza")
  enter(tab, "Milling", "12.25")
  enter(tab, "Copper price", "7777")
  before = pit_value(tab)
  tab.reload()
  expect places_of(tab, "bonanza").has((32, 15))
  expect tab.value("Milling") == "12.25" and tab.value("Copper price") == "7,777"
  expect pit_value(tab) == before
}

// A test can't kill its browser, but this is the one area that outlasts that.
test "work is kept where a crash can't take it" {
  tab = open_tab("/")
  enter(tab, "Milling", "12.25")
  expect (tab.stored(:unsent, "ore-pit.mine") else "").contains("12.25")
}

test "work that an earlier version saved still opens, and can be built on" {
  tab = open_blank_tab()
  twins = Document.from_mine(Mine { ground: Deposit.twins.ground(), terms: Terms {} })
  tab.store(:local, "ore-pit.mine", json.encode(twins))
  tab.visit("/")
  expect shows_twins(tab)
  enter(tab, "Milling", "12.25")
  tab.reload()
  expect shows_twins(tab) and tab.value("Milling") == "12.25"
}

test "two tabs build on each other's work, and Undo takes back the other's change alone" {
  (first, second) = (open_tab("/"), open_tab("/"))
  paint_middle(first, "Bonanza")
  wait(1s)
  enter(second, "Milling", "20")
  wait(1s)
  expect places_of(second, "bonanza").has((32, 15))
  expect first.value("Milling") == "20.00"
  first.click("Undo")
  expect first.value("Milling") == "14.00" and places_of(first, "bonanza").has((32, 15))
}

test "Undo brings back a slice that a link replaced, after a change in another tab" {
  set_time_limit(2m)

  sender = open_tab("/", browser: "sender")
  open_deposit(sender, "The Village")
  first = open_tab("/")
  first.click("Bonanza")
  first.click("Small brush")
  click_block(first, 33, 5)
  expect pit_value(first) == "$19,091,000"
  second = open_tab(copied_address(sender))
  second.click("Open")
  expect_both_show(first, second, "$5,747,000")
  enter(first, "Digging", "4")
  expect_both_show(first, second, "$5,202,000")
  for (button, value) in [
    ("Undo", "$5,747,000"), ("Undo", "$19,091,000"), ("Redo", "$5,747,000"), ("Redo", "$5,202,000"),
  ] {
    second.click(button)
    expect_both_show(first, second, value)
  }
}

fn expect_both_show(first: BrowserTab, second: BrowserTab, value: Str) {
  wait(1s)
  expect pit_value(first) == value and pit_value(second) == value
}

test "a stroke that's under way doesn't wipe out what another tab saves meanwhile" {
  (first, second) = (open_tab("/"), open_tab("/"))
  point_at_block(first, 5, 25)
  first.pointer_down()
  enter(second, "Milling", "20")
  wait(1s)
  first.pointer_up()
  wait(1s)
  expect first.value("Milling") == "20.00" and second.value("Milling") == "20.00"
}

// Saves the twins as another tab would, while this one is frozen and doesn't hear of it.
fn save_twins_unheard(tab: BrowserTab) {
  twins = Document.from_mine(Mine { ground: Deposit.twins.ground(), terms: Terms {} })
  tab.store(:unsent, "ore-pit.mine", json.encode(twins), is_heard: false)
}

test "a tab that missed another's save doesn't put its old slice back over it" {
  tab = open_tab("/")
  save_twins_unheard(tab)
  enter(tab, "Milling", "20")
  tab.reload()
  expect shows_twins(tab)
}

type Change = paint | cost | slope | reset | undo | redo

test "whatever a tab that's behind does, it takes up the newer work, and says so" {
  set_time_limit(2m)

  tab = open_tab("/")
  for cost in ["11", "12"] { enter(tab, "Milling", cost) }
  tab.click("Undo")
  save_twins_unheard(tab)
  match each(Change.all) {
    :paint => paint_middle(tab, "Bonanza")
    :cost => enter(tab, "Digging", "4")
    :slope => set_wall(tab, 20)
    :reset => tab.click("Reset walls, costs and grades")
    :undo => tab.click("Undo")
    :redo => tab.click("Redo")
  }

  expect shows_twins(tab) and tab.is_disabled("Reset walls, costs and grades")
  expect tab.is_disabled("Redo")
  expect tab.is_visible(
    "Another tab had saved newer work, so that's shown in place of your last change."
  )

  // The newer work is one more step, after those that this tab had.
  for cost in ["11.00", "14.00"] {
    tab.click("Undo")
    expect not shows_twins(tab) and tab.value("Milling") == cost
  }

  expect tab.is_disabled("Undo")
  for _ in 0..2 { tab.click("Redo") }
  enter(tab, "Milling", "20")
  tab.reload()
  expect shows_twins(tab) and tab.value("Milling") == "20.00"
}

test "a damaged save gives the first example" {
  tab = open_tab("/")
  fresh = pit_value(tab)
  tab.store(:unsent, "ore-pit.mine", `{"rows":["x.x"],"terms":{}}`)
  tab.store(:local, "ore-pit.price", "-5")
  tab.reload()
  expect pit_value(tab) == fresh
}

test "the page says so when it can't read what was saved, and keeps that text" {
  notice = "The slice that was saved here couldn't be read, so it isn't the one that's shown."
  tab = open_tab("/")
  expect not tab.is_visible(notice)
  area: TabStorageArea = each(:unsent, :local)
  tab.store(area, "ore-pit.mine", "damaged")
  tab.reload()
  expect tab.is_visible(notice)
  enter(tab, "Milling", "20")
  tab.reload()
  expect not tab.is_visible(notice)
  expect tab.stored_keys(area).any(key => tab.stored(area, key) == "damaged")
}

test "painting and undo go on working when the browser can't save" {
  tab = open_tab("/")
  tab.set_storage_full(true)
  paint_middle(tab, "Bonanza")
  expect places_of(tab, "bonanza").has((32, 15))
  tab.click("Undo")
  expect not places_of(tab, "bonanza").has((32, 15))
}

test "changes that couldn't be saved aren't taken for another tab's, and are saved with the next" {
  tab = open_tab("/")
  enter(tab, "Milling", "11")
  tab.set_storage_full(true)
  paint_middle(tab, "Bonanza")
  enter(tab, "Digging", "4")
  tab.set_storage_full(false)
  enter(tab, "Milling", "12")
  tab.reload()
  expect places_of(tab, "bonanza").has((32, 15))
  expect tab.value("Digging") == "4.00" and tab.value("Milling") == "12.00"
}

test "a stroke that ends by putting the ground back leaves nothing to undo" {
  tab = open_tab("/")
  before = places_of(tab, "protected")
  top = before[0].1
  tab.click("Surface")
  point_at_block(tab, 0, top + 3)
  tab.pointer_down()
  expect places_of(tab, "protected") != before
  point_at_block(tab, 0, top)
  tab.pointer_up()
  expect places_of(tab, "protected") == before and tab.is_disabled("Undo")
}

test "Undo goes back 200 changes, and no further" {
  set_time_limit(10m)

  tab = open_tab("/")
  for cents in 351..=551 {
    enter(tab, "Digging", "{cents / 100}.{(cents % 100).zero_pad(2)}")
  }

  for _ in 0..200 { tab.click("Undo") }
  expect tab.is_disabled("Undo")
  expect tab.value("Digging") == "3.51" and pit_value(tab) == "$17,571,400"
}

type Step = mill(is_cheap: Bool) | paint(is_rich: Bool) | undo | redo | reload
type Steps = List<Step> where it.size <= 8
data Shown { is_cheap: Bool, is_rich: Bool }

// Takes each step on the page, and on a plain list of all that it has shown.
fn follow(steps: [Step]) {
  tab = open_tab("/")
  var shown: List<Shown> = [Shown { is_cheap: false, is_rich: false }], at = 0
  for step in steps {
    var next = copy shown[at]
    match step {
      :mill(is_cheap) => {
        enter(tab, "Milling", if is_cheap { "10" } else { "14" })
        next.is_cheap = is_cheap
      }
      :paint(is_rich) => {
        paint_middle(tab, if is_rich { "Bonanza" } else { "Waste rock" })
        next.is_rich = is_rich
      }
      :undo | :redo | :reload => {}
    }

    if next != shown[at] {
      shown.truncate(at + 1)
      shown.push(next)
      at += 1
    } else if step == :undo and at > 0 {
      tab.click("Undo")
      at -= 1
    } else if step == :redo and at + 1 < shown.size {
      tab.click("Redo")
      at += 1
    } else if step == :reload {
      tab.reload()
      shown = [next]
      at = 0
    }

    expect tab.value("Milling") == if shown[at].is_cheap { "10.00" } else { "14.00" }
    expect places_of(tab, "bonanza").has((32, 15)) == shown[at].is_rich
    expect tab.is_enabled("Undo") == (at > 0) and tab.is_enabled("Redo") == (at + 1 < shown.size)
  }
}

test "undo, redo and reloads agree with a plain list" (steps: Steps) {
  set_time_limit(2m)

  follow(steps)
}

test "what's undone or redone is saved, and a new change leaves nothing to redo" {
  follow([
    :mill(true), :paint(true), :undo, :reload, :paint(true), :mill(false), :undo, :undo, :redo,
    :paint(false), :undo, :redo, :reload,
  ])
}

// All that one tab can undo and redo, as costs of milling, and which of them is on show.
data Trail { costs: List<Int>, at: Int = 0 }

fn Trail.add(edit self, cost: Int) {
  @costs.truncate(@at + 1)
  @costs.push(cost)
  @at += 1
}

test "each change in either of two tabs is one step in both, and only a reload clears any" {
  set_time_limit(2m)

  var rng = random.new(each(1, 2, 3, 4, 5, 6))
  tabs = [open_tab("/"), open_tab("/")]
  var trails = [Trail { costs: [14] }, Trail { costs: [14] }], shown = 14
  for fresh_cost in 15..35 {
    acting = rng.below(2)
    tab = tabs[acting]
    edit trail = trails[acting]
    match rng.below(10) {
      0..=2 => {
        enter(tab, "Milling", "{fresh_cost}")
        trail.add(fresh_cost)
      }
      3..=5 if trail.at > 0 => {
        tab.click("Undo")
        trail.at -= 1
      }
      6..=8 if trail.at + 1 < trail.costs.size => {
        tab.click("Redo")
        trail.at += 1
      }
      9 => {
        tab.reload()
        trail = Trail { costs: [shown] }
      }
      else => enter(tab, "Copper price", "{fresh_cost}00")
    }

    if trail.costs[trail.at] != shown {
      shown = trail.costs[trail.at]
      trails[1 - acting].add(shown)
    }

    wait(1s)
    for at, either in tabs {
      expect either.value("Milling") == "{shown}.00"
      expect either.is_enabled("Undo") == (trails[at].at > 0)
      expect either.is_enabled("Redo") == (trails[at].at + 1 < trails[at].costs.size)
    }
  }
}
