// README.md's example: a program that makes a puzzle, prints it and solves it.
import latin
import random

fn main() {
  var rng = random.new(2027)
  symbols = "ABCDE".char_list()
  square = latin.draw(symbols, edit rng).square

  puzzle = latin.make_puzzle(square, edit rng, :easy, pins: [latin.Cell { row: 0, column: 0 }])
  for row in puzzle.clues { Console.print(row.map(clue => "{clue else '.'}").join(" ")) }

  match latin.solve(symbols, puzzle.clues) {
    :one(only) => Console.print("One solution, which starts {only.square.rows()[0]}")
    :several(_, _) => Console.print("Several solutions")
    :no_solution => Console.print("No solution")
    :undecided => Console.print("It needs more guesses")
  }
}
