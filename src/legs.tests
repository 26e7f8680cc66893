import ./geometry { Point }
import ./helpers/generated { Position, Scribble, tangled_atlas }
import ./helpers/maps { atlas_of }
import ./network { Travel }

fn listed(file: Str, a: (Int, Int), b: (Int, Int)) -> List<Text> {
  features = atlas_of(file).features
  way = Way.find(features, :drive, Point { x: a.0, y: a.1 }, Point { x: b.0, y: b.1 })
    else panic("there's a way")
  of(way, features).map(leg => "{leg.name} {leg.extent()}")
}

test "an unnamed line goes by its kind" {
  file = "road Long Road: 0,0 1000,0 / road Cross Road: 500,-400 500,400"
  expect listed("{file} / street: 1000,0 1000,400 500,400", (0, 0), (500, 400))
    == ["Long Road 1,000 m E", "street 900 m NW"]
  expect listed("street: 0,0 9,0 / street: 9,0 20,0 / road: 20,0 20,-5", (0, 0), (20, -5))
    == ["street 20 m E", "road 5 m S"]
}

test "pieces of one name are one leg, and a mark that's off the road has its own" {
  file = "street High Street: 0,0 300,0 / street High Street: 600,0 300,0"
  expect listed("{file} / street Well Lane: 450,500 450,0", (100, -30), (470, 200))
    == ["Off road 30 m N", "High Street 350 m E", "Well Lane 200 m N", "Off road 20 m E"]
}

test "the running total is rounded" {
  file = "road Ash Road: 0,0 100,100 / road Elm Road: 100,100 200,0 / road Oak Road: 200,0 300,100"
  expect listed(file, (0, 0), (300, 100))
    == ["Ash Road 141 m NE", "Elm Road 142 m SE", "Oak Road 141 m NE"]
}

test "a turn at a line's junction with itself starts no leg" {
  expect listed("road Loop: 0,0 1000,0 1000,400 400,400 400,0", (0, 0), (400, 400))
    == ["Loop 800 m NE"]
}

test "a road that's crossed by way of two gaps is no leg" {
  file = "road Lane: 0,0 49,0 / highway A1: 50,-90 50,90 / road Lane: 51,0 100,0"
  expect listed(file, (0, 0), (100, 0)) == ["Lane 100 m E"]
  expect listed(file, (49, 0), (50, 40)) == ["A1 41 m N"]
}

test "a leg of 0 m is left out, and doesn't part two of one name" {
  file = "road Lane: 50,30 50,4 / highway A1: 0,0 100,7 / road Lane: 50,3 50,-30"
  expect listed(file, (50, 30), (50, -30)) == ["Lane 60 m S"]
  expect listed(file, (0, 0), (0, 0)).is_empty()
}

test "a very short leg points to its spot, and not to the nearest whole metre" {
  expect listed("road: -49,50 50,-49", (0, 0), (50, -49))[0] == "Off road 1 m NE"
}

test "on any way the legs add up, none is empty, and each has a new name" (
  lines: [Scribble; 9],
  marks: [(Position, Position); 2],
  travel: Travel,
) {
  features = tangled_atlas(lines[0], lines[1..]).features
  ends = marks.map(((x, y)) => Point { x: 5 * x, y: 3 * y })
  way = Way.find(features, travel, ends[0], ends[1]) else return
  legs = of(way, features)
  along = legs.filter(leg => leg.name != "Off road")
  expect along.sum(leg => leg.metres) == way.metres and legs.all(leg => leg.metres > 0)
  expect legs.sum(leg => leg.metres) == way.metres + way.a.metres + way.b.metres
  for at in 1..along.size { expect along[at - 1].name != along[at].name }
}
