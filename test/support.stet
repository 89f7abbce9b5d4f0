// What the programs in this folder share. It has no main, so it isn't run as a script.

pub fn check(holds: Bool, what: Str) {
  if not holds { panic("expected {what}") }
}

pub fn numbers(order: Size) -> List<Int> { List.filled_by(order, i => i) }
