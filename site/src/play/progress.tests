import json
import ../rules/samples { at, walked }
import ../rules/stack { Stack }

fn win_at_the_brook(spares: [Placement]) -> Win {
  built =
    Stack.rebuild(village.fords[0].site, village.fords[0].plan + spares) else panic("it stands")
  Win.of(village.fords[0], walked(built)) else panic("it's crossed")
}

test "a better crossing adds a star at its own ford, and a worse one takes none away" {
  (thrifty, wasteful) = (win_at_the_brook([]), win_at_the_brook([at(4, 17, 0)]))
  var kept = Progress()
  for (won, stars) in [(wasteful, 2), (thrifty, 3), (wasteful, 3)] {
    kept.record_win(won)
    expect village.fords.map(ford => kept.at(ford).stars()) == [stars, 0, 0, 0, 0, 0, 0, 0]
  }
}

test "a save from an earlier visit is read" {
  laid = `{"Mill Race":[{"slab":4,"left":2,"bottom":0,"is_turned":true}]}`
  kept = json.decode<Progress>(
    `{"last_visited":"Mill Race","fewest":{"The Brook":5},"laid":` + laid + "}"
  )
  expect kept.last_ford() == village.fords[1] and kept.at(village.fords[0]).stars() == 2
  expect kept.at(village.fords[1]).stack().layout.laid
    == [Placement { ..at(4, 2, 0), is_turned: true }]
}
