// A field for a number, beside its name.
import widgets/toasts
import ../entries { BadEntry }

// `on.enter` hears what was typed, and the field then goes back to showing `text`.
pub view Field(label: Str, unit: Str, text: Text, on.enter: Text, children: view()) {
  <label>
    <span class="name">children()</span>
    <span class="input">
      <input
        aria-label={label}
        inputmode="decimal"
        autocomplete="off"
        value={text}
        on.change={on.enter(value)}
      />
      <span class="unit">{unit}</span>
    </span>
  </label>
}

pub fn refuse(label: Str, entry: BadEntry) { toasts.show("{label} takes {entry.wanted}.") }
