// A slider whose drag can be taken back.
import ../drag { Control }
import ../pinch

// The browser moves a slider that's under a finger even during a pinch, so that's ignored. A drag
// ends as the pointer lifts, since one that ends where it began sends no `change`.
pub view Slider(control: Control, position: Int, on.slide: Int, ...input) {
  <input
    type="range"
    value={position}
    on.pointerdown={drag.begin(control, event.id)}
    on.input={if not pinch.is_on { on.slide(value) }}
    on.pointerup={drag.keep(control)}
    on.pointercancel={drag.take_back(control)}
    ...
  />
}
