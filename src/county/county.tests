import /src/kinds { Kind }

test "a seed always gives the same county, and another gives another" {
  expect make_up(7).features == make_up(7).features
  expect make_up(7).features != make_up(8).features
}

test "a county fills its bounds, and has every kind of feature" {
  atlas = make_up(each(Int.min_value(), -1, 0, 1, 2, 3, Int.max_value()))
  expect atlas.bounds == draft.bounds
  for kind in Kind.all { expect atlas.features.any(feature => feature.kind == kind) }
}

test "every road and every settlement can be reached from the city" {
  features = make_up(each(1..=4)).features
  kinds: [Kind; 9] = [:city, :town, :village, :hamlet, :motorway, :highway, :road, :street, :path]
  var waiting = features.filter(feature => kinds.has(feature.kind))
  var reached = Set.of(features[0].points)
  while not waiting.is_empty() {
    joined = waiting.filter(feature => feature.points.any(point => reached.has(point)))
    expect not joined.is_empty()
    waiting.retain(feature => not feature.points.any(point => reached.has(point)))
    for feature in joined { reached.extend(feature.points) }
  }
}
