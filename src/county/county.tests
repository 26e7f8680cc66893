import /src/kinds { Kind }

test "a seed always gives the same county, and another gives another" {
  expect make_up(7).features == make_up(7).features
  expect make_up(7).features != make_up(8).features
}

test "a county fills its bounds, and has water, woods and hills" {
  atlas = make_up(each(Int.min_value(), -1, 0, 1, 2, 3, Int.max_value()))
  expect atlas.bounds == draft.bounds
  kinds: [Kind; 7] = [:water, :island, :river, :stream, :marsh, :wood, :peak]
  for kind in kinds { expect atlas.features.any(feature => feature.kind == kind) }
}
