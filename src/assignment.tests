import random

// Tries every assignment of the rows that are left.
fn least_total(costs: [List<Int>], taken: [Int]) -> Int {
  row = costs.first() else return 0
  var totals = List<Int>()
  for column, cost in row {
    if not taken.has(column) {
      totals.push(cost + least_total(costs[1..], copy taken + [column]))
    }
  }

  totals.min() else panic("there's a column for each row")
}

test "a row gives up its best column to one that needs it more" {
  expect cheapest([[0, 1], [0, 9]], 2) == [1, 0]
  expect cheapest([[0, 1, 9], [9, 0, 1], [0, 9, 9]], 3) == [1, 2, 0]
  expect cheapest([], 0).is_empty()
}

type RowCount = Int where 0 <= it <= 5

// Costs are taken modulo `spread`, so that ties are common.
test "agrees with trying every assignment" (cells: [[u8; 5]; 5], rows: RowCount, spread: u8) {
  costs = cells[..rows].map(row => row.map(cell => Int(cell) % (Int(spread) + 1)))
  chosen = cheapest(costs, 5)
  expect Set.of(chosen).size == rows
  expect List.filled_by(rows, row => costs[row][chosen[row]]).sum() == least_total(costs, [])
}

type ColorCount = Int where 1 <= it <= 24

// This is too large to try every assignment, but the check shows that the answer is the cheapest.
test "the solver passes its check with up to 24 rows" (seed: Int, rows: ColorCount, spread: u16) {
  var rng = random.new(seed)
  width = rows + rng.below(30)

  // The rows mostly agree on the best columns, which makes for long chains of moves.
  common = List.filled_by(width, _ => rng.below(Int(spread) + 1))
  costs = List.filled_by(rows, _ => common.map(cost => cost + rng.below(Int(spread) / 4 + 2)))
  (chosen, prices) = solve(costs, width)
  expect prices.size == width and is_settled(costs, chosen, prices)
}

test "solves the largest problem, with every row wanting the same columns" {
  costs = List.filled_by(24, row => List.filled_by(524, column => (row + 1) * column))
  expect cheapest(costs, 524) == List.filled_by(24, row => 23 - row)
}

test "the check refuses a dearer assignment, a shared column and a price on a free one" {
  costs: List<List<Int>> = [[0, 1, 5], [0, 9, 5]]
  expect is_settled(costs, [1, 0], [1, 0, 0])
  expect not is_settled(costs, [0, 2], [1, 0, 0])
  expect not is_settled(costs, [0, 0], [0, 0, 0])
  expect not is_settled(costs, [0, 2], [5, 4, 0])
}
