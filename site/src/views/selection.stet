// The mention that the review is asking about.
import ../desk
import ../rules/review { Item }

// Where the mention that was clicked begins.
var picked: Int? = none

// With nothing picked, it's the first that's still open.
pub live current: Item? = desk.reviewed.items.first_where(
  item => item.span.start == @picked and item.mention() is not none
) else desk.reviewed.items.first_where(item => item.is_open())

pub fn pick(start: Int) {
  @picked = start
  Window.focus("question")
}

pub fn clear() { @picked = none }
