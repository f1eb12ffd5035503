// The assignment problem: give each row a column of its own, for the least total cost. Handing out
// the best yarn color by color can leave a later color short when another order would have worked.
//
// This is the Hungarian method, which takes about rows² × columns steps. It puts a price on each
// column that several rows want, until every row is content with its own.

// Whether this gives each of `height` rows a different one of `width` columns.
pub spec fn is_assignment(columns: [Size], height: Int, width: Int) -> Bool {
  columns.size == height
    and (every column in columns { column < width })
    and every a in 0..columns.size {
      every b in 0..a { columns[a] != columns[b] }
    }
}

// What the first `rows` rows cost.
pub spec fn total(costs: [List<Int>], columns: [Size], rows: Int) -> Int {
  if rows <= 0 { return 0 }
  total(costs, columns, rows - 1) + (costs.get(rows - 1)?.get(columns.get(rows - 1) else 0) else 0)
}

// Returns a column for each row. `costs[row][column]` is what that pair costs.
pub fn cheapest(costs: [List<Int>], width: Size) -> List<Size> {
  require costs.size <= width, every row in costs { row.size == width }
  claim is_assignment(result, costs.size, width)
  claim every other: List<Size> {
    if is_assignment(other, costs.size, width) {
      total(costs, result, costs.size) <= total(costs, other, costs.size)
    }
  }

  (chosen, prices) = solve(costs, width)
  if prices.size != width or not is_settled(costs, chosen, prices) {
    panic("the assignment failed its check")
  }

  prove every other: List<Size> {
    if is_assignment(other, costs.size, width) {
      total(costs, chosen, costs.size) <= total(costs, other, costs.size)
    }
  } by {
    if is_assignment(other, costs.size, width) {
      content_rows_pay_least(costs, chosen, other, prices, costs.size)
      no_price_is_paid_twice(other, prices)
    }
  }

  chosen
}

// Returns each row's column, and each column's price.
fn solve(costs: [List<Int>], width: Size) -> (List<Size>, List<Int>) {
  var market = Market { prices: List.filled(width, 0), holders: List.filled_by(width, _ => none) }
  for row in 0..costs.size { market.add_row(costs, row) }

  var chosen: List<Size> = List.filled(costs.size, 0)
  for column, holder in market.holders {
    if holder is some(row) { chosen[row] = column }
  }

  (chosen, market.prices)
}

// Whether these prices show that no assignment is cheaper than `chosen`. They do if no row would
// rather pay for another column, and only the chosen columns have a price.
fn is_settled(costs: [List<Int>], chosen: [Size], prices: [Int]) -> Bool {
  require every row in costs { row.size == prices.size }
  claim if result { is_assignment(chosen, costs.size, prices.size) }
  claim if result {
    every row in 0..costs.size {
      every column in 0..prices.size {
        costs[row][chosen[row]] + prices[chosen[row]] <= costs[row][column] + prices[column]
      }
    }
  }

  chosen.size == costs.size
    and chosen.all(column => column < prices.size)
    and (every a in 0..chosen.size {
      every b in 0..a { chosen[a] != chosen[b] }
    })
    and prices.all(price => price >= 0)
    and chosen.sum(column => prices[column]) == prices.sum()
    and every row in 0..costs.size { is_content(costs[row], chosen[row], prices) }
}

fn is_content(costs: [Int], own: Size, prices: [Int]) -> Bool {
  paid = costs[own] + prices[own]
  every column in 0..prices.size { paid <= costs[column] + prices[column] }
}

// Each column's price, and the row that holds it.
type Market { prices: List<Int>, holders: List<Size?> }

// The cheapest known way to free a column for the new row. The row that would move into it comes
// from the column `via`, or is the new row if that's none.
type Route { cost: Int, via: Size? = none, is_final: Bool = false }

// Gives `row` a column, by the cheapest chain of moves that ends in a free one. That's found as in
// Dijkstra's algorithm.
fn Market.add_row(edit self, costs: [List<Int>], row: Size) {
  var routes =
    List.filled_by(@prices.size, column => Route { cost: costs[row][column] + @prices[column] })
  var end = nearest_column(routes)
  while @holders[end] is some(holder) {
    routes[end].is_final = true
    to_leave = routes[end].cost - costs[holder][end] - @prices[end]
    for column in 0..routes.size {
      cost = to_leave + costs[holder][column] + @prices[column]
      if cost < routes[column].cost { routes[column] = Route { cost, via: end } }
    }

    end = nearest_column(routes)
  }

  for column, route in routes {
    if route.is_final { @prices[column] += routes[end].cost - route.cost }
  }

  while routes[end].via is some(vacated) {
    @holders[end] = @holders[vacated]
    end = vacated
  }

  @holders[end] = row
}

fn nearest_column(routes: [Route]) -> Size {
  routes.find_min_by(route => (route.is_final, route.cost))
    else panic("there's a column for each row")
}

// ## Why a settled assignment is the cheapest
// With prices added it costs no more than any other, and it pays all of the prices that there are.

proof fn content_rows_pay_least(
  costs: [List<Int>],
  chosen: [Size],
  other: [Size],
  prices: [Int],
  rows: Int,
) {
  require 0 <= rows <= costs.size, every row in costs { row.size == prices.size }
  require is_assignment(chosen, costs.size, prices.size),
    is_assignment(other, costs.size, prices.size)
  require every row in 0..costs.size {
    costs[row][chosen[row]] + prices[chosen[row]] <= costs[row][other[row]] + prices[other[row]]
  }

  claim total(costs, chosen, rows) + chosen[..rows].sum(column => prices[column])
    <= total(costs, other, rows) + other[..rows].sum(column => prices[column])

  if rows > 0 {
    content_rows_pay_least(costs, chosen, other, prices, rows - 1)
  }
}

proof fn no_price_is_paid_twice(columns: [Size], prices: [Int]) {
  require is_assignment(columns, columns.size, prices.size), every price in prices { price >= 0 }
  claim columns.sum(column => prices[column]) <= prices.sum()

  if columns.last() is some(last) {
    before = columns[..columns.size - 1]
    unpaid = prices.with_item_at(last, 0)
    no_price_is_paid_twice(before, unpaid)
  }
}
