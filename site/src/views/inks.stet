// Each party has a color, which style.css gives to the class "ink-N".

const ink_count = 6

pub fn of_party(id: Int) -> Int { (id - 1) % ink_count }
