// README.md's example: a puzzle that hides a word in its top row.
import latin
import random

fn main() {
  var rng = random.new(2027)
  word = "PLANETS".char_list()
  square = latin.complete(word, [word], edit rng).square

  top_row = List.filled_by(word.size, column => latin.Cell { row: 0, column })
  puzzle = latin.make_puzzle(square, edit rng, :easy, hidden: top_row)
  for row in puzzle.clues { Console.print(row.map(clue => "{clue else '.'}").join(" ")) }
}
