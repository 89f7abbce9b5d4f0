import random
import ./plain_puzzles { Clues, clues_of, scattered_clues }

fn expect_ways_are_counted(board: Board) {
  all = List.filled_by(board.order(), i => Size(i))
  for kind in Kind.all {
    tally = board.needs.tally(kind)
    for x in all {
      for y in all {
        ways = all.map(z => Need { kind, x, y }.way(z))
        fitting =
          ways.count(way => plain_puzzles.fits(board.cells, way.row, way.column, u32(way.symbol)))
        is_met = ways.any(way => board.cells[way.row][way.column] == u32(way.symbol))
        expect tally.is_open[x][y] == not is_met
        expect is_met or tally.ways[x][y] == fitting
      }
    }
  }
}

test "the ways stay counted as cells are filled and blanked in any order" (seed: Int) {
  var rng = random.new(seed)
  order = 1 + rng.below(5)
  var board = Board.new(scattered_clues(order, edit rng))
  for _ in 0..20 {
    expect_ways_are_counted(board)
    entry = Entry { row: rng.below(order), column: rng.below(order), symbol: rng.below(order) }
    if board.needs.fits(entry) {
      board.fill(entry, 1)
    } else {
      board.blank(entry.row, entry.column)
    }
  }
}

test "forced blanks are filled as the definition says, and can be taken back" (seed: Int) {
  var rng = random.new(seed)
  for order in 0..7 {
    clues = scattered_clues(order, edit rng)
    var board = Board.new(clues)
    outcome = board.fill_forced(1)
    expect (outcome is :finished) == plain_puzzles.is_easy(clues)
    expect outcome is :dead_end(_) or board.cells == plain_puzzles.with_forced_filled(clues)

    board.rewind(0)
    expect board == Board.new(clues)
  }
}

fn outcome_of(clues: Clues) -> Outcome {
  var board = Board.new(clues)
  board.fill_forced(1)
}

test outcome_of {
  clues_of("A../.B./...")                   => :finished
  clues_of(".A.../..CE./.C..E/...BC/B....") => :finished
  clues_of(".A.D./..C../...AE/..AB./B....") => :stuck
  clues_of("A./.B")                         => :dead_end(Need { kind: :cell, x: 0, y: 1 })
}
