// The assignment problem: give each row a column of its own, for the least total cost. Handing out
// the best yarn color by color can leave a later color short when another order would have worked.
//
// This is the Hungarian method, which takes about rows² × columns steps. It puts a price on each
// column that several rows want, until every row is content with its own.

// Returns a column for each row. `costs[row][column]` is what that pair costs.
pub fn cheapest(costs: [List<Int>], width: Size) -> List<Size> {
  require costs.size <= width, every row in costs { row.size == width }

  var market = Market { prices: List.filled(width, 0), holders: List.filled_by(width, _ => none) }
  for row in 0..costs.size { market.add_row(costs, row) }

  var chosen: List<Size> = List.filled(costs.size, 0)
  for column, holder in market.holders {
    if holder is some(row) { chosen[row] = column }
  }

  if not is_settled(costs, chosen, market.prices) { panic("the assignment failed its check") }
  chosen
}

// Whether these prices show that no assignment is cheaper than `chosen`. They do if no row would
// rather pay for another column, and only the chosen columns have a price.
fn is_settled(costs: [List<Int>], chosen: [Size], prices: [Int]) -> Bool {
  chosen.size == costs.size
    and chosen.all(column => column < prices.size)
    and (every a in 0..chosen.size {
      every b in 0..a { chosen[a] != chosen[b] }
    })
    and prices.all(price => price >= 0)
    and chosen.sum(column => prices[column]) == prices.sum()
    and every row in 0..costs.size { is_content(costs[row], chosen[row], prices) }
}

fn is_content(costs: [Int], own: Size, prices: [Int]) -> Bool {
  paid = costs[own] + prices[own]
  every column in 0..prices.size { paid <= costs[column] + prices[column] }
}

// Each column's price, and the row that holds it.
type Market { prices: List<Int>, holders: List<Size?> }

// The cheapest known way to free a column for the new row. The row that would move into it comes
// from the column `via`, or is the new row if that's none.
type Route { cost: Int, via: Size? = none, is_final: Bool = false }

// Gives `row` a column, by the cheapest chain of moves that ends in a free one. That's found as in
// Dijkstra's algorithm.
fn Market.add_row(edit self, costs: [List<Int>], row: Size) {
  var routes =
    List.filled_by(@prices.size, column => Route { cost: costs[row][column] + @prices[column] })
  var end = nearest_column(routes)
  while @holders[end] is some(holder) {
    routes[end].is_final = true
    to_leave = routes[end].cost - costs[holder][end] - @prices[end]
    for column in 0..routes.size {
      cost = to_leave + costs[holder][column] + @prices[column]
      if cost < routes[column].cost { routes[column] = Route { cost, via: end } }
    }

    end = nearest_column(routes)
  }

  for column, route in routes {
    if route.is_final { @prices[column] += routes[end].cost - route.cost }
  }

  while routes[end].via is some(vacated) {
    @holders[end] = @holders[vacated]
    end = vacated
  }

  @holders[end] = row
}

fn nearest_column(routes: [Route]) -> Size {
  routes.find_min_by(route => (route.is_final, route.cost))
    else panic("there's a column for each row")
}
