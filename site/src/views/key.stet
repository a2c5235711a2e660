// The choice of picture under the slice, and the key to its colors.
import ../picture { Picture }
import ./by_year
import ./nested

pub view Key() {
  <div class="key">
    <div class="segmented" role="group" aria-label="What to show">
      for choice in Picture.all {
        <button
          class="small"
          aria-pressed={picture.shown == choice}
          on.click={picture.show(choice)}
        >
          {choice.label}
        </button>
      }
    </div>
    if picture.shown == :by_year { <by_year.Key/> } else { <nested.Key/> }
  </div>
}
