fn column(take entries: List<Int>, cost: Size = 0) -> Column { Column { entries, cost } }

test "a mix can be in fractions" {
  expect solve([column([2, 1]), column([1, 2])], [1, 1]) == :mix([1, 1], 3)
}

test "the cheapest mix is chosen" {
  ends = [column([2, 0], cost: 1), column([0, 2], cost: 1)]
  expect solve(ends + [column([1, 1])], [5, 3]) == :mix([1, 0, 3], 1)
  expect solve(ends + [column([1, 1], cost: 2)], [4, 2]) == :mix([2, 1, 0], 1)
}

test "there may be no columns, or no rows" {
  expect solve([], []) == :mix([], 1)
  expect solve([], [3]) == :out_of_reach([1])
}

type Entry = Int where -4 <= it <= 4
type Amount = Int where 0 <= it <= 9

test "every answer bears itself out" (entries: List<[Entry; 3]>, target: [Amount; 3]) {
  columns = entries.map(three => column([three[0], three[1], three[2]], cost: three[0].abs()))
  match solve(columns, [target[0], target[1], target[2]]) {
    :mix(amounts, scale) => {
      expect scale > 0 and amounts.all(amount => amount >= 0)
      for row in 0..3 {
        var total = 0
        for index, amount in amounts { total += amount * entries[index][row] }
        expect total == scale * target[row]
      }
    }
    :out_of_reach(prices) => {
      expect prices[0] * target[0] + prices[1] * target[1] + prices[2] * target[2] > 0
      for three in entries {
        expect prices[0] * three[0] + prices[1] * three[1] + prices[2] * three[2] <= 0
      }
    }
  }
}
