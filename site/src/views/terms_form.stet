// The fields for the walls, the costs, the grades and the schedule.
import ../drag
import ../entries
import ../figures
import ../project
import ../rules/ground { Rock, block_size }
import ../rules/mine { Mine }
import ../rules/terms { Capacity, Discount, Grade, Rate, Recovery, Terms, max_rise, min_rise }
import ./field { Field, refuse }
import ./slider { Slider }

live current = project.mine.terms

pub view TermsForm() {
  <Walls/>
  <h2>"Costs, for a tonne of rock"</h2>
  <RateField
    label="Digging"
    rate={@current.mining}
    on.set={project.set_terms(Terms { ..@current, mining: value })}
  />
  <RateField
    label="Extra per {block_size} m of depth"
    rate={@current.hauling}
    on.set={project.set_terms(Terms { ..@current, hauling: value })}
  />
  <RateField
    label="Milling"
    rate={@current.processing}
    on.set={project.set_terms(Terms { ..@current, processing: value })}
  />
  <h2>"Copper in the ore"</h2>
  <GradeField rock={:low} on.set={project.set_terms(Terms { ..@current, low: value })}/>
  <GradeField rock={:medium} on.set={project.set_terms(Terms { ..@current, medium: value })}/>
  <GradeField rock={:high} on.set={project.set_terms(Terms { ..@current, high: value })}/>
  <GradeField rock={:bonanza} on.set={project.set_terms(Terms { ..@current, bonanza: value })}/>
  <RecoveryField on.set={project.set_terms(Terms { ..@current, recovery: value })}/>
  <h2>"The schedule"</h2>
  <CapacityField
    label="Rock dug a year"
    capacity={@current.rock_a_year}
    on.set={project.set_terms(Terms { ..@current, rock_a_year: value })}
  />
  <CapacityField
    label="Ore milled a year"
    capacity={@current.ore_a_year}
    on.set={project.set_terms(Terms { ..@current, ore_a_year: value })}
  />
  <DiscountField on.set={project.set_terms(Terms { ..@current, discount: value })}/>
  <label class="switch">
    "Keep digging when the mill is full"
    <input
      type="checkbox"
      role="switch"
      checked={@current.keeps_digging}
      on.change={project.set_terms(Terms { ..@current, keeps_digging: checked })}
    />
  </label>
  <button class="link" disabled={@current == Terms {}} on.click={project.set_terms(Terms {})}>
    "Reset walls, costs and grades"
  </button>
  <small>"That resets the schedule's terms too."</small>
}

// The keys move the slider with no pointer to lift, so `change` keeps their step.
view Walls() {
  <h2 class="walls">"Steepest wall " <output>{figures.angle(@current.rise)}</output></h2>
  <Slider
    control={:wall}
    class="slider"
    aria-label="Steepest wall"
    aria-valuetext={figures.angle(@current.rise)}
    min={min_rise}
    max={max_rise}
    position={@current.rise}
    on.slide={project.preview(Mine { ..project.mine, terms: Terms { ..@current, rise: value } })}
    on.change={drag.keep(:wall)}
  />
  <small>"{@current.rise} m down for every {block_size} m across"</small>
}

view RateField(label: Str, rate: Rate, on.set: Rate) {
  <Field
    label={label}
    unit="$/t"
    text="{rate}"
    on.enter={on.set(entries.rate(value) catch e { return refuse(label, e) })}
  >
    {label}
  </Field>
}

view GradeField(rock: Rock, on.set: Grade) {
  live label = "Copper in {rock.label}"

  <Field
    label={@label}
    unit="%"
    text="{@current.grade(rock)}"
    on.enter={on.set(entries.grade(value) catch e { return refuse(@label, e) })}
  >
    <span class="swatch" data-rock={rock}></span>
    {rock.label}
  </Field>
}

view RecoveryField(on.set: Recovery) {
  label = "Recovered by the mill"

  <Field
    label={label}
    unit="%"
    text="{@current.recovery}"
    on.enter={on.set(entries.recovery(value) catch e { return refuse(label, e) })}
  >
    {label}
  </Field>
}

view CapacityField(label: Str, capacity: Capacity, on.set: Capacity) {
  <Field
    label={label}
    unit="Mt"
    text="{capacity}"
    on.enter={on.set(entries.capacity(value) catch e { return refuse(label, e) })}
  >
    {label}
  </Field>
}

view DiscountField(on.set: Discount) {
  label = "Discount rate"

  <Field
    label={label}
    unit="%"
    text="{@current.discount}"
    on.enter={on.set(entries.discount(value) catch e { return refuse(label, e) })}
  >
    {label}
  </Field>
}
