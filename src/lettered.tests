// Reads and writes squares and clues whose symbols are letters. A slash ends a row, and a dot is a
// blank.
import ../latin { Puzzle, Square }
import ./plain_puzzles { clues_of }

pub fn letters(order: Size) -> List<Char> { "ABCDEFGHIJKLMNOPQRSTUVWXYZ"[..order].char_list() }

pub fn rows_of(lines: [Str]) -> List<List<Char>> { lines.map(line => line.char_list()) }

pub fn square_of(text: Str) -> Square<Char> {
  rows = rows_of(text.split('/').list())
  Square.of(letters(rows.size), rows)
}

// The clues that `clues_of` reads, with letters as the symbols.
pub fn letter_clues(text: Str) -> List<List<Char?>> {
  alphabet = letters(26)
  clues_of(text).map(row => row.map(clue => clue.map(number => alphabet[number])))
}

pub fn text_of(square: Square<Char>) -> Text {
  square.rows().map(row => row.map(letter => "{letter}").join("")).join("/")
}

pub fn text_of_clues(puzzle: Puzzle<Char>) -> Text {
  puzzle.clues.map(row => row.map(clue => "{clue else '.'}").join("")).join("/")
}
