#!/bin/sh
# Adds the package to a new program that mustn't panic or hang, and proves that program. This can
# fail where the package's own proofs pass, as it did when a `proved require` called ordinary code,
# and when a loop's end rested on a `decreases` that needed claims.
set -eu
package=$PWD
folder=$(mktemp -d)
trap 'rm -rf "$folder"' EXIT

stet new "$folder/user" tool empty
cd "$folder/user"
stet add "$package" local/latin 2>&1 | tee "$folder/added"
grep -q '^add: passed' "$folder/added"
if grep -E 'unproved|may not terminate' "$folder/added"; then exit 1; fi

cat > src/main.stet <<'END'
must not panic
must terminate

import random
import local/latin

// The package's own proofs are for Int, so these ask for its main promises with other symbols.
fn drawn_rows<T: Key + Copy>(symbols: [T]) -> List<List<T>> fails latin.Refusal {
  claim succeeds == latin.are_distinct(symbols)
  claim if succeeds { latin.is_latin_square(symbols, result) }

  var rng = random.new(1)
  latin.draw(symbols, edit rng).square.rows()
}

fn completed_rows<T: Key + Copy>(symbols: [T], rows: [List<T>]) -> List<List<T>>
    fails latin.Refusal {
  claim succeeds == latin.can_start_square(symbols, rows)
  claim if succeeds { latin.is_latin_square(symbols, result) and result[..rows.size] == rows }
  claim if fails refusal { latin.is_first_refusal(refusal, symbols, rows) }

  var rng = random.new(1)
  latin.complete(symbols, rows, edit rng).square.rows()
}

fn solved_rows<T: Key + Copy>(symbols: [T], clues: [List<T?>]) -> List<List<T>>?
    fails latin.Refusal {
  claim if succeeds and result is some(rows) { latin.is_only_solution(symbols, rows, clues) }
  claim if fails refusal { latin.is_first_clue_refusal(refusal, symbols, clues) }

  if latin.solve(symbols, clues) is :one(only) { only.square.rows() } else { none }
}

fn puzzle_clues<T: Key + Copy>(square: latin.Square<T>, level: latin.Level) -> List<List<T?>>
    fails latin.Refusal {
  claim succeeds and latin.is_only_solution(square.symbols, square.rows(), result)

  var rng = random.new(1)
  latin.make_puzzle(square, edit rng, level).clues
}

fn clues_without<T: Key + Copy>(square: latin.Square<T>, level: latin.Level, hidden: [latin.Cell])
    -> List<List<T?>> fails latin.Refusal {
  claim if succeeds { latin.is_only_solution(square.symbols, square.rows(), result) }
  claim if succeeds {
    every cell in hidden { result[cell.row][cell.column] is none }
  }

  var rng = random.new(1)
  latin.make_puzzle(square, edit rng, level, hidden: hidden).clues
}

fn use_every_call<T: Key + Copy>(symbols: [T]) fails latin.Refusal {
  square = latin.Square.of(symbols, completed_rows(symbols, drawn_rows(symbols).first_items(1)))
  if 1 <= square.order() <= latin.max_counted_order {
    _ = square.at(0, 0)
    _ = square.count_2x2_subsquares()
    _ = square.count_3x3_subsquares()
  }

  for level in latin.Level.all {
    _ = solved_rows(symbols, puzzle_clues(square, level))
    _ = clues_without(square, level, [latin.Cell { row: 0, column: 0 }])
  }
}

fn main() {
  teas: List<Text> = ["Assam", "Ceylon", "Keemun"]
  use_every_call(teas)
  use_every_call(['A', 'B', 'C'])
}
END

stet prove
stet run src/main.stet
