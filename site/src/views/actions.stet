// The buttons at the top of the page.
import icons { Icon }
import widgets/menus
import ../deposits { Deposit }
import ../project
import ../transfer
import ./help

pub view Actions() {
  <div class="actions">
    <DepositMenu/>
    <IconButton
      label="Undo"
      icon={icons.undo_2}
      disabled={not project.can_undo}
      on.click={project.step(:back)}
    />
    <IconButton
      label="Redo"
      icon={icons.redo_2}
      disabled={not project.can_redo}
      on.click={project.step(:forward)}
    />
    <IconButton
      label="Copy a link to this slice"
      icon={icons.link}
      on.click={transfer.copy_link()}
    />
    <IconButton
      label="Download the blocks as CSV"
      icon={icons.download}
      on.click={transfer.download_blocks()}
    />
    <IconButton label="How it works" icon={icons.circle_question_mark} on.click={help.open()}/>
  </div>
}

view DepositMenu() {
  <menus.Menu>
    view label() { <Icon name={icons.layers}/>"Deposits" }
    for deposit in Deposit.all {
      <menus.MenuItem aria-label={deposit.label} on.click={transfer.open_deposit(deposit)}>
        <span class="choice">{deposit.label}<small>{deposit.hint}</small></span>
      </menus.MenuItem>
    }
    <menus.MenuItem aria-label="Surprise me" on.click={transfer.open_random_deposit()}>
      <span class="choice">"Surprise me"<small>"New ground each time"</small></span>
    </menus.MenuItem>
  </menus.Menu>
}

view IconButton(label: Str, icon: icons.Drawing, ...button) {
  <button class="ghost icon" aria-label={label} data-tip={label} ...><Icon name={icon}/></button>
}
