// A field for a number, beside its name.
import browser
import widgets/toasts
import ../entries { Entry }

// Whether the field that has the focus has a number that's typed, but not yet entered.
var is_unentered = false

// `on.set` hears a number that `entry` takes, and the field then goes back to showing `text`. It
// would do so after any handler of its own, so the label hears the keys.
pub view Field<T: Copy + Owned>(
  label: Str,
  entry: Entry<T>,
  text: Text,
  on.set: T,
  children: view() = view() { {label} },
) {
  fn enter(typed: Str) {
    number = entry.read(typed) else return toasts.show("{label} takes {entry.wanted}.")
    on.set(number)
  }

  <label on.input={@is_unentered = true} on.change={@is_unentered = false}>
    <span class="name">children()</span>
    <span class="input">
      <input
        aria-label={label}
        inputmode="decimal"
        autocomplete="off"
        value={text}
        on.change={enter(value)}
      />
      <span class="unit">{entry.unit}</span>
    </span>
  </label>
}

// A number is entered as its field loses the focus. Left to the browser, that's after a mouse has
// begun to move a slider, and a finger's drag doesn't take the focus at all.
pub fn enter_before_each_press(page: HTMLElement) {
  page.on_pointerdown(press => {
    field = page.query_selector("input[inputmode]:focus") else return
    if @is_unentered and not field.is_same_node(press.target_element) { field.blur() }
  }, capture: true)
}
