// Why one check of the hidden cells is enough.

part of hiding

proof fn clues_show_what_can_be_hidden(
  level: Level,
  hidden: [Cell],
  clues: List<List<u32?>>,
  solution: [List<u32>],
) {
  require are_blank(hidden, clues), suits(level, clues, solution)
  claim can_hide(level, hidden, solution)
}

proof fn the_most_clues_decide(
  level: Level,
  hidden: [Cell],
  most: List<List<u32?>>,
  solution: [List<u32>],
) {
  require is_all_but(most, solution, hidden), are_within(hidden, solution.size)
  claim if can_hide(level, hidden, solution) { suits(level, most, solution) }
  claim if hidden.is_empty() { suits(level, most, solution) }

  prove every clues: List<List<u32?>> {
    if are_blank(hidden, clues) and suits(level, clues, solution) { suits(level, most, solution) }
  } by {
    more_clues_still_suit(level, most, clues, solution)
  }
}
