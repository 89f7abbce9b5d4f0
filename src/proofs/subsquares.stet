// Why following cycles finds as many subsquares as trying every set of rows and columns.

part of subsquares

// How many other columns make a 2 by 2 subsquare with column a, in these two rows.
spec fn partners(rows: [List<u32>], top: Int, bottom: Int, a: Int) -> Int {
  range_list(0, rows.size).count(b => a != b and is_2x2(rows, top, bottom, a, b))
}

// A column's partner can only be the one where the top row has its bottom symbol.
proof fn only_partner(rows: [List<u32>], top: Int, bottom: Int, a: Int, b: Int) {
  require is_latin(rows), 0 <= top < bottom < rows.size, 0 <= a < rows.size, 0 <= b < rows.size
  require rows[top][b] == rows[bottom][a]
  claim partners(rows, top, bottom, a) == Int(rows[bottom][b] == rows[top][a])

  count_of_one(0, rows.size, b, other => a != other and is_2x2(rows, top, bottom, a, other))
}

proof fn each_is_found_twice(rows: [List<u32>], top: Int, bottom: Int) {
  claim range_list(0, rows.size).sum(a => partners(rows, top, bottom, a))
    == 2 * in_rows_2x2(rows, top, bottom)

  pairs_count_twice(rows.size, (a, b) => is_2x2(rows, top, bottom, a, b))
}

// Two rows and a column settle the other row and columns of any 3 by 3 subsquare that has them.
proof fn only_candidate(
  rows: [List<u32>],
  top: Int,
  middle: Int,
  bottom: Int,
  a: Int,
  b: Int,
  c: Int,
) {
  spec order = rows.size

  require is_latin(rows), 0 <= top < middle < order, 0 <= bottom < order
  require 0 <= a < order, 0 <= b < order, 0 <= c < order
  require rows[middle][a] == rows[top][b], rows[middle][b] == rows[top][c]
  require rows[bottom][a] == rows[top][c]

  spec is_closed = rows[middle][c] == rows[top][a]
    and rows[bottom][b] == rows[top][a]
    and rows[bottom][c] == rows[top][b]
  claim with_left_3x3(rows, top, middle, a)
    == Int(is_closed and bottom > middle and a < b and a < c)

  prove every row in middle + 1..order {
    in_rows_3x3(rows, top, middle, row, a) == Int(is_closed and row == bottom and a < b and a < c)
  } by {
    prove every x in a + 1..order {
      range_list(x + 1, order).count(y => is_3x3(rows, top, middle, row, a, x, y))
        == Int(is_closed and row == bottom and x == min(b, c))
    } by {
      // A 3 by 3 Latin square is cyclic, so only the cycle's columns can make one.
      prove every y in x + 1..order {
        is_3x3(rows, top, middle, row, a, x, y)
          == (is_closed and row == bottom and x == min(b, c) and y == max(b, c))
      } by {
        // Only a rotation makes a subsquare.
        subsquare_is_cyclic(rows, top, middle, row, a, x, y)
      }

      count_of_one(x + 1, order, max(b, c), y => is_3x3(rows, top, middle, row, a, x, y))
    }

    sum_of_one(a + 1, order, min(b, c), x => {
      range_list(x + 1, order).count(y => is_3x3(rows, top, middle, row, a, x, y))
    })
  }

  sum_of_one(middle + 1, order, bottom, row => in_rows_3x3(rows, top, middle, row, a))
}

// The prover can do without this, but it's why the count only has to look for rotations.
proof fn subsquare_is_cyclic(
  rows: [List<u32>],
  top: Int,
  middle: Int,
  bottom: Int,
  a: Int,
  b: Int,
  c: Int,
) {
  require is_latin(rows), 0 <= top < middle < bottom < rows.size, 0 <= a < b < c < rows.size

  spec goes_left =
    is_rotated(rows[top], rows[middle], a, b, c) and is_rotated(rows[top], rows[bottom], a, c, b)
  spec goes_right =
    is_rotated(rows[top], rows[middle], a, c, b) and is_rotated(rows[top], rows[bottom], a, b, c)
  claim is_3x3(rows, top, middle, bottom, a, b, c) == (goes_left or goes_right)
}

// Whether one row reads x y z in columns a, b and c, and the other y z x.
spec fn is_rotated(upper: [u32], lower: [u32], a: Int, b: Int, c: Int) -> Bool {
  lower[a] == upper[b] and lower[b] == upper[c] and lower[c] == upper[a]
}

// Whether two cells match in one square exactly when they do in the other.
pub spec fn have_same_pattern<T: Exact>(grid: [List<u32>], rows: [List<T>]) -> Bool {
  grid.size == rows.size
    and every upper in 0..rows.size, lower in 0..rows.size, a in 0..rows.size, b in 0..rows.size {
      (cell_at(grid, upper, a) == cell_at(grid, lower, b))
        == (cell_at(rows, upper, a) == cell_at(rows, lower, b))
    }
}

pub proof fn naming_keeps_2x2<T: Exact>(grid: [List<u32>], rows: [List<T>]) {
  require have_same_pattern(grid, rows)
  claim number_of_2x2(grid) == number_of_2x2(rows)

  spec order = rows.size
  prove every top in 0..order { with_top_2x2(grid, top) == with_top_2x2(rows, top) } by {
    prove every bottom in top + 1..order {
      in_rows_2x2(grid, top, bottom) == in_rows_2x2(rows, top, bottom)
    } by {
      prove every a in 0..order, b in 0..order {
        is_2x2(grid, top, bottom, a, b) == is_2x2(rows, top, bottom, a, b)
      }
    }
  }
}

pub proof fn naming_keeps_3x3<T: Exact>(grid: [List<u32>], rows: [List<T>]) {
  require have_same_pattern(grid, rows)
  claim number_of_3x3(grid) == number_of_3x3(rows)

  spec order = rows.size
  prove every top in 0..order { with_top_3x3(grid, top) == with_top_3x3(rows, top) } by {
    prove every middle in top + 1..order {
      with_top_two_3x3(grid, top, middle) == with_top_two_3x3(rows, top, middle)
    } by {
      prove every a in 0..order {
        with_left_3x3(grid, top, middle, a) == with_left_3x3(rows, top, middle, a)
      } by {
        naming_keeps_corner(grid, rows, top, middle, a)
      }
    }
  }
}

proof fn naming_keeps_corner<T: Exact>(
  grid: [List<u32>],
  rows: [List<T>],
  top: Int,
  middle: Int,
  a: Int,
) {
  spec order = rows.size

  require have_same_pattern(grid, rows), 0 <= top < middle < order, 0 <= a < order

  claim with_left_3x3(grid, top, middle, a) == with_left_3x3(rows, top, middle, a)

  prove every bottom in middle + 1..order {
    in_rows_3x3(grid, top, middle, bottom, a) == in_rows_3x3(rows, top, middle, bottom, a)
  } by {
    prove every b in 0..order, c in 0..order {
      is_3x3(grid, top, middle, bottom, a, b, c) == is_3x3(rows, top, middle, bottom, a, b, c)
    }
  }
}

// If `goes_with` is symmetric, there are twice as many ordered pairs as unordered ones.
proof fn pairs_count_twice(size: Int, goes_with: fn(Int, Int) -> Bool) {
  require size >= 0
  require every a in 0..size {
    every b in 0..size { goes_with(a, b) == goes_with(b, a) }
  }

  decreases size
  claim range_list(0, size).sum(a => range_list(0, size).count(b => a != b and goes_with(a, b)))
    == 2 * range_list(0, size).sum(b => range_list(0, b).count(a => goes_with(a, b)))

  if size == 0 { return }
  spec last = size - 1
  pairs_count_twice(last, goes_with)
  sum_plus_count(
    last,
    a => range_list(0, size).count(b => a != b and goes_with(a, b)),
    a => range_list(0, last).count(b => a != b and goes_with(a, b)),
    a => goes_with(a, last),
  )
  count_same(range_list(0, last), b => last != b and goes_with(last, b), a => goes_with(a, last))
}

proof fn count_of_one(from: Int, to: Int, only: Int, passes: fn(Int) -> Bool) {
  require every i in from..to { i == only or not passes(i) }
  decreases to - from
  claim range_list(from, to).count(passes) == Int(from <= only < to and passes(only))

  if from < to { count_of_one(from, to - 1, only, passes) }
}

proof fn sum_of_one(from: Int, to: Int, only: Int, term: fn(Int) -> Int) {
  require every i in from..to { i == only or term(i) == 0 }
  decreases to - from
  claim range_list(from, to).sum(term) == if from <= only < to { term(only) } else { 0 }

  if from < to { sum_of_one(from, to - 1, only, term) }
}

proof fn sum_plus_count(
  size: Int,
  whole: fn(Int) -> Int,
  rest: fn(Int) -> Int,
  passes: fn(Int) -> Bool,
) {
  require every i in 0..size { whole(i) == rest(i) + Int(passes(i)) }
  decreases size
  claim range_list(0, size).sum(whole)
    == range_list(0, size).sum(rest) + range_list(0, size).count(passes)

  if size > 0 { sum_plus_count(size - 1, whole, rest, passes) }
}
