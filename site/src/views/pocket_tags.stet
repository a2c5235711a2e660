// The tags on the slice that say when each pocket joins the pit.
import ../deposits { slice_height, slice_width }
import ../figures
import ../on_show
import ../rules/pockets { Outlook, Pocket }
import ../rules/terms { max_price }
import ../tags

pub view SliceTags() {
  live placed = tags.on_slice(on_show.now.pockets, slice_width, slice_height)

  for (place, pocket) in @placed key pocket.name {
    <div
      class="tag"
      style.left="{(F64(place.column) + 0.5) * 100.0 / F64(slice_width)}%"
      style.top="{F64(place.row) * 100.0 / F64(slice_height)}%"
    >
      <Letter pocket={pocket} is_joined={on_show.now.has_reached(pocket)}/>
      " "{summary(pocket.outlook)}
    </div>
  }
}

// It's filled in if the pocket has joined the pit.
pub view Letter(pocket: Pocket, is_joined: Bool) {
  <span class="letter" class.joined={is_joined}>{pocket.name}</span>
}

fn summary(outlook: Outlook) -> Text {
  match outlook {
    :joins(price) => figures.dollars(price)
    :too_costly => "not by ${max_price / 1000}k"
    :locked => "locked"
  }
}
