import ./rules/mine { Mine }
import ./rules/nest { Nest }
import ./rules/pockets { Outlook, find_pockets }
import ./rules/terms { Terms }

fn outlooks(ground: Ground, terms: Terms) -> List<Outlook> {
  find_pockets(Nest(Mine { ground, terms })).map(pocket => pocket.outlook)
}

// Whether each pocket is in the pit at some price up to `price`.
fn joined_by(price: Int, ground: Ground, terms: Terms = Terms {}) -> List<Bool> {
  outlooks(ground, terms).map(outlook => outlook is :joins(from) and from <= price)
}

test "Copper Ridge has pockets that join early, late and never" {
  ground = Deposit.ridge.ground()
  expect joined_by(9000, ground) == [true, true, false, true, false]
  expect joined_by(20_000, ground) == [true, true, true, true, false]
  expect outlooks(ground, Terms {}).last() == :locked
}

test "the twins join together, sooner than one would by itself" {
  var ground = Deposit.twins.ground()
  [:joins(left), :joins(right)] = outlooks(ground, Terms {}) else panic("both should join")
  expect left == right
  for block in ground.blocks().filter(block => block.column > 31 and block.row > 10) {
    ground.paint(block, :waste)
  }

  expect joined_by(left + 1000, ground) == [false]
}

test "only steep walls reach the ore under the village" {
  expect joined_by(20_000, Deposit.village.ground()) == [true, false]
  expect joined_by(9000, Deposit.village.ground(), terms: Terms { rise: 20 }) == [true, true]
}

test "barren ground has no ore, and a random deposit always has some" (seed: u64) {
  expect not Deposit.blank.ground().columns.any(column => column.any(rock => rock.is_ore()))
  expect random_deposit(seed).columns.any(column => column.any(rock => rock.is_ore()))
}
