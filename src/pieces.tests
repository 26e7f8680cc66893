import ./helpers/generated { Scribble, tangled_atlas }
import ./helpers/maps { atlas_of }

// Returns the names of the roads at each joint.
fn paired(file: Str) -> List<Text> {
  atlas = atlas_of(file)
  atlas.joints
    .map(((one, other)) => [one, other].map(end => atlas.features[end.road].name).sorted().join(""))
    .sorted()
}

test paired {
  "road A: 0,0 90,0 / path B: 90,0 180,90"                          => ["AB"]
  "road A: 0,0 90,0 / path B: 90,0 180,-91"                         => []
  "road A: 0,0 90,0 / path B: 91,0 91,90"                           => []
  "road A: 0,0 90,0 / road B: 90,0 0,9"                             => ["AB"]
  "road A: 0,0 90,0 / road B: 90,0 90,0 90,90 / road C: 190,9 90,0" => ["AC"]
  "road A: 0,0 90,0 / road B: 90,0 90,90 / street C: 90,0 190,0"    => ["AB"]
  "road A: 0,0 9,0 / road B: 9,0 9,9 / road C: 9,0 19,0 / road D: 9,0 9,-9" => ["AC", "BD"]
  "road A: 0,0 90,0 90,90 0,0"                                      => ["AA"]
  "road A: 0,0 90,0 / road B: 91,0 190,0 / road C: 0,1 0,90"        => ["AB", "AC"]
  "road A: 0,0 90,0 / road B: 91,1 190,0 / road C: 50,0 50,90"      => []
  "road A: 0,0 90,0 / river B: 90,0 190,0"                          => []
}

test "no end is in two joints, and those of a joint are at most a metre apart" (
  first: Scribble,
  rest: List<Scribble>,
) {
  atlas = tangled_atlas(first, rest)
  var seen = Set<End>()
  for (one, other) in atlas.joints {
    points =
      [one, other].map(end => atlas.features[end.road].points[if end.is_last { 2 } else { 0 }])
    expect points[0].squared_distance(points[1]) <= 1 and seen.add(one) and seen.add(other)
  }
}
