// The fields for the walls, the costs, the grades and the schedule.
import ../drag
import ../entries
import ../figures
import ../project
import ../rules/ground { Rock, block_size }
import ../rules/mine { Mine }
import ../rules/terms { Grade, Terms, max_rise, min_rise }
import ./field { Field }
import ./slider { Slider }

live current = project.mine.terms

pub view TermsForm() {
  <Walls/>
  <h2>"Costs, for a tonne of rock"</h2>
  <Field
    label="Digging"
    entry={entries.rate}
    text="{@current.mining}"
    on.set={project.set_terms(Terms { ..@current, mining: value })}
  />
  <Field
    label="Extra per {block_size} m of depth"
    entry={entries.rate}
    text="{@current.hauling}"
    on.set={project.set_terms(Terms { ..@current, hauling: value })}
  />
  <Field
    label="Milling"
    entry={entries.rate}
    text="{@current.processing}"
    on.set={project.set_terms(Terms { ..@current, processing: value })}
  />
  <h2>"Copper in the ore"</h2>
  <GradeField rock={:low} on.set={project.set_terms(Terms { ..@current, low: value })}/>
  <GradeField rock={:medium} on.set={project.set_terms(Terms { ..@current, medium: value })}/>
  <GradeField rock={:high} on.set={project.set_terms(Terms { ..@current, high: value })}/>
  <GradeField rock={:bonanza} on.set={project.set_terms(Terms { ..@current, bonanza: value })}/>
  <Field
    label="Recovered by the mill"
    entry={entries.recovery}
    text="{@current.recovery}"
    on.set={project.set_terms(Terms { ..@current, recovery: value })}
  />
  <h2>"The schedule"</h2>
  <Field
    label="Rock dug a year"
    entry={entries.capacity}
    text="{@current.rock_a_year}"
    on.set={project.set_terms(Terms { ..@current, rock_a_year: value })}
  />
  <Field
    label="Ore milled a year"
    entry={entries.capacity}
    text="{@current.ore_a_year}"
    on.set={project.set_terms(Terms { ..@current, ore_a_year: value })}
  />
  <Field
    label="Discount rate"
    entry={entries.discount}
    text="{@current.discount}"
    on.set={project.set_terms(Terms { ..@current, discount: value })}
  />
  <label class="switch">
    "Keep digging when the mill is full"
    <input
      type="checkbox"
      role="switch"
      checked={@current.keeps_digging}
      on.change={project.set_terms(Terms { ..@current, keeps_digging: checked })}
    />
  </label>
  <button class="link" disabled={@current == Terms {}} on.click={project.set_terms(Terms {})}>
    "Reset walls, costs and grades"
  </button>
  <small>"That resets the schedule's terms too."</small>
}

// The keys move the slider with no pointer to lift, so `change` keeps their step.
view Walls() {
  <h2 class="walls">"Steepest wall " <output>{figures.angle(@current.rise)}</output></h2>
  <Slider
    control={:wall}
    class="slider"
    aria-label="Steepest wall"
    aria-valuetext={figures.angle(@current.rise)}
    min={min_rise}
    max={max_rise}
    position={@current.rise}
    on.slide={project.preview(Mine { ..project.mine, terms: Terms { ..@current, rise: value } })}
    on.change={drag.keep(:wall)}
  />
  <small>"{@current.rise} m down for every {block_size} m across"</small>
}

// A grade's field has its rock's name and color.
view GradeField(rock: Rock, on.set: Grade) {
  <Field
    label="Copper in {rock.label}"
    entry={entries.grade}
    text="{@current.grade(rock)}"
    on.set={on.set(value)}
  >
    <span class="swatch" data-rock={rock}></span>
    {rock.label}
  </Field>
}
