import ./divider { Half }
import ./samples { circuit_of, drawer_of, ohms, pair }

// Rank 1 is 10 kΩ over 10 kΩ, and rank 2 is 47 kΩ + 22 kΩ over 22 kΩ ∥ 10 kΩ.
fn two_ranked() -> Shortlist {
  drawer = drawer_of([
    (ohms(1000), 2),
    (ohms(10_000), 2),
    (ohms(10_000, tolerance: :five_percent), 1),
    (ohms(22_000), 2),
    (ohms(47_000), 2),
  ])

  var list = Shortlist(drawer, circuit_of(4200, 3300))
  list.offer(pair(10_000, 10_000))
  list.offer(Divider { top: series(47_000, 22_000), bottom: parallel(22_000, 10_000) })
  list
}

fn series(first: Int, second: Int) -> Half { :series(ohms(first), ohms(second)) }

fn parallel(first: Int, second: Int) -> Half { :parallel(ohms(first), ohms(second)) }

// Each row's rank, and its star.
fn marks(star: Divider?) -> List<Text> {
  rows(two_ranked(), star)
    .map(row => (row.rank.map(rank => "{rank}") else "") + (if row.is_starred { "*" } else { "" }))
}

expect marks(none) == ["1", "2"]
expect marks(pair(10_000, 10_000)) == ["1*", "2"]

test "a ranked divider is known with either pair either way round" {
  top = each(series(47_000, 22_000), series(22_000, 47_000))
  bottom = each(parallel(22_000, 10_000), parallel(10_000, 22_000))
  expect marks(Divider { top, bottom }) == ["1", "2*"]
}

test "other wiring, a resistor in the other half or another tolerance makes a different divider" {
  star = each(
    Divider { top: parallel(47_000, 22_000), bottom: parallel(22_000, 10_000) },
    Divider { top: series(47_000, 22_000), bottom: series(22_000, 10_000) },
    Divider { top: series(47_000, 10_000), bottom: parallel(22_000, 22_000) },
    Divider { top: :single(ohms(10_000)), bottom: :single(ohms(10_000, tolerance: :five_percent)) },
  )

  expect marks(star) == ["1", "2", "*"]
}

test "a star that's unsafe, drains too much or isn't in the drawer has no row" {
  star = each(pair(10_000, 47_000), pair(1000, 1000), Divider {
    top: series(10_000, 10_000),
    bottom: :single(ohms(10_000)),
  })

  expect marks(star) == ["1", "2"]
}
