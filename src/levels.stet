// What each level asks of a puzzle's clues.

import ./definitions { is_easy, is_only_solution, is_solution, keeps }

pub type Level =
  | easy  // The clues are easy, and blanking any one more would make them not easy.
  | any   // They need not be easy, and blanking any one more would allow a second solution.

// Whether the clues are easy, or have just this solution, as the level asks.
pub spec fn suits(level: Level, clues: [List<u32?>], solution: [List<u32>]) -> Bool {
  match level {
    :easy => is_easy(clues, solution)
    :any => is_only_solution(solution, clues)
  }
}

pub proof fn more_clues_still_suit(
  level: Level,
  more: [List<u32?>],
  fewer: [List<u32?>],
  solution: [List<u32>],
) {
  require keeps(more, fewer), is_solution(solution, more)
  claim if suits(level, fewer, solution) { suits(level, more, solution) }
}
