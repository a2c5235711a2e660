// The tags on the slice that say when each pocket joins the pit.
import ../deposits { slice_height, slice_width }
import ../figures
import ../project
import ../rules/pockets { Outlook, Pocket }
import ../rules/terms { Price, max_price }
import ../tags

pub view SliceTags() {
  for (place, pocket) in tags.on_slice(project.pockets, slice_width, slice_height) key pocket.name {
    <div
      class="tag"
      style.left="{(F64(place.column) + 0.5) * 100.0 / F64(slice_width)}%"
      style.top="{F64(place.row) * 100.0 / F64(slice_height)}%"
    >
      <Letter pocket={pocket} pit_price={project.pit_price}/>" "{summary(pocket.outlook)}
    </div>
  }
}

// It's filled in if the pit that's best at `pit_price` has reached the pocket.
pub view Letter(pocket: Pocket, pit_price: Price) {
  <span class="letter" class.joined={pocket.outlook is :joins(price) and price <= pit_price}>
    {pocket.name}
  </span>
}

fn summary(outlook: Outlook) -> Text {
  match outlook {
    :joins(price) => figures.dollars(price)
    :too_costly => "not by ${max_price / 1000}k"
    :locked => "locked"
  }
}
