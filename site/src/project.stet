// The slice, the terms and the price that the person is working with, and all that follows from
// them.
import ./deposits { Deposit }
import ./rules/ledger { Ledger }
import ./rules/mine { Mine }
import ./rules/nest { Nest }
import ./rules/terms { Price, Terms }

pub var mine = Mine { ground: Deposit.ridge.ground(), terms: Terms {} }
pub var price: Price = 9000

pub live nest = Nest(@mine)
pub live pit = @nest.pit_at(@price)
pub live ledger = Ledger.of_pit(@mine, @pit, @price)

pub fn set_price(new_price: Price) { @price = new_price }
