// The buttons at the top of the page.
import icons { Icon }
import ../project

pub view Actions() {
  <div class="actions">
    <IconButton
      label="Undo"
      icon={icons.undo_2}
      disabled={not project.can_undo}
      on.click={project.step_back()}
    />
    <IconButton
      label="Redo"
      icon={icons.redo_2}
      disabled={not project.can_redo}
      on.click={project.step_forward()}
    />
  </div>
}

view IconButton(label: Str, icon: icons.Drawing, ...button) {
  <button class="ghost icon" aria-label={label} data-tip={label} ...><Icon name={icon}/></button>
}
