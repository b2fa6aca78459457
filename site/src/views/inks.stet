// Each party has a color, which style.css gives to the class "ink-N".
import ../rules/key { Owner }
import ../rules/review { Item }

const inks: List<Literal> = ["ink-0", "ink-1", "ink-2", "ink-3", "ink-4", "ink-5"]

pub fn of_party(id: Int) -> Literal { inks[(id - 1).floor_mod(inks.size)] }

pub fn of_owner(owner: Owner) -> Literal {
  match owner {
    :parties([id]) => of_party(id)
    :date => "date"
    else => "detail"
  }
}

pub fn of_item(item: Item) -> Literal {
  if item.is_open() { "open" } else if item.is_left() { "left" } else { of_owner(item.owner()) }
}
