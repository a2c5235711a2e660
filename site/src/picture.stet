// How the slice is colored, and the year that's outlined on it.
import ./on_show

pub table Picture | label: Str {
  this_pit        | "This pit"
  nested          | "Nested pits"
  by_year         | "By year"
}

pub var shown = Picture.this_pit

var chosen_year: Int? = none

// It counts from 1. A change of price or of ground may leave the pit without the chosen year.
pub live year = if @chosen_year is some(number) and 1 <= number <= on_show.now.schedule.years.size {
  number
} else {
  none
}

pub fn show(picture: Picture) {
  @shown = picture
  if picture != :by_year { @chosen_year = none }
}

pub fn toggle(picture: Picture) {
  show(if @shown == picture { :this_pit } else { picture })
}

pub fn choose_year(number: Int?) {
  show(:by_year)
  @chosen_year = number
}
