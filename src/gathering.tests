import ./measures { has_good_order }

// A fork takes six bundles, which is more than a cable of a sample lab can have.
type GroupNumber = Int where 0 <= it < 5
type Lanes = List<(GroupNumber, GroupNumber)> where it.size <= 7

fn bundles_of(lanes: Lanes) -> List<Bundle> {
  lanes.map(((near, far)) => {
    [EndGroup { end: 0, group: :going_on(near) }, EndGroup { end: 1, group: :going_on(far) }]
  })
}

fn keeps_groups_together(lanes: [Bundle]) -> Bool {
  [0, 1].all(end => {
    groups = lanes.map(bundle => bundle[end])
    groups.chunks_by(group => group).size == Set.of(groups).size
  })
}

test "a chain is followed from its end, wherever that starts out" {
  order = line_up(bundles_of([(1, 2), (1, 0), (2, 1), (0, 0), (1, 1)]))
  expect order?.keys() == bundles_of([(2, 1), (1, 1), (1, 2), (1, 0), (0, 0)])
}

test "a ring or a fork has no order" {
  expect line_up(bundles_of([(0, 0), (0, 1), (1, 1), (1, 0)])) is none
  expect line_up(bundles_of([(0, 0), (0, 1), (0, 2), (1, 0), (2, 1), (3, 2)])) is none
}

test "an order is found whenever there is one, and a good one is kept" (lanes: Lanes) {
  bundles = Set.of(bundles_of(lanes))
  if line_up(bundles_of(lanes)) is some(order) {
    expect order == bundles and keeps_groups_together(order.keys())
    if keeps_groups_together(bundles.keys()) { expect order.keys() == bundles.keys() }
  } else {
    expect not has_good_order(bundles.keys(), keeps_groups_together)
  }
}
