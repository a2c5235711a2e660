// A dialog that explains the model, and lists the shortcuts.
import widgets/dialog
import widgets/shortcuts { Command }
import ../keys { Order }
import ../rules/ground { block_size }
import ../rules/terms { block_tonnes }

var is_open = false

pub fn open() { @is_open = true }

pub view Help(commands: [Command<Order>]) {
  if not @is_open { return }
  <dialog.Dialog class="help" aria-label="How it works" on.close={@is_open = false}>
    <header>
      <h2>"How it works"</h2>
      <button on.click={@is_open = false}>"Close"</button>
    </header>
    <p>
      <strong>"Each block has a value. "</strong>
      "It's {block_size} m square and weighs {block_tonnes.with_commas()} tonnes. Any block costs money to dig. "
      "Ore is milled if its copper pays for the milling, and otherwise it's dumped with the waste."
    </p>
    <p>
      <strong>"Each block has a wedge. "</strong>
      "Walls can only be so steep, so digging a block means digging every block whose center is in the wedge above it. "
      "If protected ground is in that wedge, the block is locked. The two ends of the slice are always protected."
    </p>
    <p>
      <strong>"The pit is the best there is, unless you hold one. "</strong>
      "Of all the pits that keep those rules, it's the one whose blocks add up to the most. "
      "Rock that would only break even stays in the ground."
    </p>
    <p>
      <strong>"The pits nest. "</strong>
      "A higher price never makes the best pit smaller. It grows in jumps, as each pocket becomes worth the rock above it."
    </p>
    <p>
      <strong>"A pit takes years. "</strong>
      "Its blocks are dug in the order that they join, then from the top down, then from the left. "
      "A year ends when the next block would break the limit on rock or on ore. "
      "Each year's cash is discounted from that year's end, and those add up to the present value."
    </p>
    <p>
      <strong>"The shovels can keep digging when the mill is full. "</strong>
      "With that switch on, a year passes over ore that the mill has no room for, and goes on with any waste that the walls allow, up to the limit on rock. "
      "That can reach later ore sooner, but it pays for the digging sooner too."
    </p>
    <p>
      <strong>"You can hold a pit. "</strong>
      "It then stays on show, valued at whatever price you set, even if it loses money. "
      "If you change the ground or the terms, it becomes the row of “Pit by pit” that differs least from the pit that you chose."
    </p>
    <p class="muted">
      "This is a sketch in two dimensions. A real pit has walls on every side and ramps for its trucks, so it moves more waste."
    </p>
    <h3>"Keys"</h3>
    <p>
      "On the slice, the arrow keys move the brush and Space paints. Escape takes back a stroke that you're making."
    </p>
    <shortcuts.Sheet class="keys" commands={commands}/>
  </dialog.Dialog>
}
