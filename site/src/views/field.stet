// A field for a number, beside its name.
import browser
import widgets/toasts
import ../entries { BadEntry }

// Whether the field that has the focus has a number that's typed, but not yet entered.
var is_unentered = false

// `on.enter` hears what was typed, and the field then goes back to showing `text`. It would do so
// after any handler of its own, so the label hears the keys.
pub view Field(label: Str, unit: Str, text: Text, on.enter: Text, children: view()) {
  <label on.input={@is_unentered = true} on.change={@is_unentered = false}>
    <span class="name">children()</span>
    <span class="input">
      <input
        aria-label={label}
        inputmode="decimal"
        autocomplete="off"
        value={text}
        on.change={on.enter(value)}
      />
      <span class="unit">{unit}</span>
    </span>
  </label>
}

pub fn refuse(label: Str, entry: BadEntry) { toasts.show("{label} takes {entry.wanted}.") }

// A number is entered as its field loses the focus. Left to the browser, that's after a mouse has
// begun to move a slider, and a finger's drag doesn't take the focus at all.
pub fn enter_before_each_press(page: HTMLElement) {
  page.on_pointerdown(press => {
    field = page.query_selector("input[inputmode]:focus") else return
    if @is_unentered and not field.is_same_node(press.target_element) { field.blur() }
  }, capture: true)
}
