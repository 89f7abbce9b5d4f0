#!/bin/sh
# Adds the package to a new program that mustn't panic or hang, and proves that program. This can
# fail where the package's own proofs pass, as it did when a `proved require` called ordinary code,
# and when a loop's end rested on a `decreases` that needed claims.
set -eu
package=$PWD
folder=$(mktemp -d)
trap 'rm -rf "$folder"' EXIT

stet new "$folder/user" tool empty
cd "$folder/user"
stet add "$package" local/latin 2>&1 | tee "$folder/added"
grep -q '^add: passed' "$folder/added"
if grep -E 'unproved|may not terminate' "$folder/added"; then exit 1; fi

cat > src/main.stet <<'END'
must not panic
must terminate

import random
import local/latin

fn use_every_call<T: Key + Copy>(symbols: [T]) fails latin.Refusal {
  var rng = random.new(1)
  drawn = latin.draw(symbols, edit rng).square
  completed = latin.complete(symbols, drawn.rows().first_items(1), edit rng).square
  square = latin.Square.of(symbols, completed.rows())
  if 1 <= square.order() <= latin.max_counted_order {
    _ = square.at(0, 0)
    _ = square.count_2x2_subsquares()
    _ = square.count_3x3_subsquares()
  }
}

fn main() {
  teas: List<Text> = ["Assam", "Ceylon", "Keemun"]
  use_every_call(teas)
  use_every_call(['A', 'B', 'C'])
}
END

stet prove
stet run src/main.stet
