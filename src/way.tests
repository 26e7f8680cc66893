import ./helpers/maps { atlas_of }
import ./kinds { Kind }

// Returns the metres on the road and off it.
fn lengths(file: Str, travel: Travel, a: (Int, Int), b: (Int, Int)) -> (Int, Int)? {
  features = atlas_of(file).features
  way = try Way.find(features, travel, Point { x: a.0, y: a.1 }, Point { x: b.0, y: b.1 })
  (way.metres, way.a.metres + way.b.metres)
}

test "each way of travelling uses just its own kinds of line" {
  kind = each(Kind.all)
  file = "{kind.name}: {["0,0", "90,0", "90,90"][..kind.form.min_points].join(" ")}"
  expect (lengths(file, :drive, (0, 0), (90, 0)) is not none)
    == (kind is :motorway | :highway | :road | :street)
  expect (lengths(file, :walk, (0, 0), (90, 0)) is not none)
    == (kind is :highway | :road | :street | :path)
}

test "a car takes the motorway, a walker takes the path, and neither takes the railway" {
  file = "motorway M5: 0,0 2000,0 / path: 0,0 0,300 2000,300 2000,0 / railway: 0,0 2000,0"
  expect lengths(file, :drive, (0, 0), (2_000, 0)) == (2_000, 0)
  expect lengths(file, :walk, (0, 0), (2_000, 0)) == (2_600, 0)
}

test "two roads aren't joined by the river that both end on" {
  file = "road: 0,0 499,0 / river: 500,-300 500,300 / road: 501,0 1000,0"
  expect lengths(file, each(:drive, :walk), (0, 0), (1_000, 0)) is none
}

const crossing = "road: 0,0 1000,0 / road: 500,-400 500,400"

test "roads that cross are joined only if both list the point" {
  expect lengths(crossing, :drive, (0, 0), (500, 400)) is none
  one = crossing.replace("0,0 1000", "0,0 500,0 1000")
  expect lengths(one, :drive, (0, 0), (500, 400)) is none
  expect lengths(one.replace("-400", "-400 500,0"), :drive, (0, 0), (500, 400)) == (900, 0)
}

test "a path that ends where two roads cross joins them for a walker, and not for a car" {
  file = "{crossing} / path: 500,0 700,-300"
  expect lengths(file, :walk, (0, 0), (500, 400)) == (900, 0)
  expect lengths(file, :drive, (0, 0), (500, 400)) is none
}

test "a gap of 1 m is bridged and counted, and one of 2 m isn't" {
  expect lengths("road: 0,0 100,0 / road: 50,1 50,30", :drive, (0, 0), (50, 30)) == (80, 0)
  expect lengths("road: 0,0 100,0 / road: 50,2 50,30", :drive, (0, 0), (50, 30)) is none
  dots = "road: 0,0 9,0 / road: 10,0 10,0 / road: 11,0 11,0 / road: 12,0 20,0"
  expect lengths(dots, :drive, (0, 0), (20, 0)) == (20, 0)
}

test "side roads that end just off a slanting road don't lengthen it" {
  sides = List.filled_by(999, n => "street: {10 * n + 10},{n + 2} {10 * n + 10},{n + 50}")
  file = "road: 0,0 10000,1000 / {sides.join(" / ")}"
  expect lengths(file, :drive, (0, 0), (10_000, 1_000)) == (10_050, 0)
}

test "a line's own first metre is no gap to cut across" {
  expect lengths("road: 0,0 0,1 70,-69", :drive, (0, 0), (70, -69)) == (100, 0)
}

test "a line has a junction with itself where it ends or lists a point twice, and not otherwise" {
  (points, metres) = each(
    ("0,0 1000,0 1000,400 400,400 400,0", 800),
    ("0,0 1000,0 1000,400 400,400 400,1", 800),
    ("0,0 400,0 1000,0 1000,400 400,400 400,0 400,-90", 800),
    ("0,0 1000,0 1000,400 400,400 400,-90", 2_000),
  )
  expect lengths("road: {points}", :drive, (0, 0), (400, 400)) == (metres, 0)
}

test "of equally near spots, the one with the shortest way is taken" {
  file = "road: 0,0 100,0 100,20 0,20 / road: -20,-50 -20,50"
  expect lengths(file, :drive, (-10, 0), (30, 0)) == (30, 10)
  expect lengths(file, :drive, (10, 10), (30, each(0, 20))) == (20, 10)
}

test "a mark joins the nearest line, even if only a further one leads anywhere" {
  expect lengths("road: 0,0 100,0 / road: 0,21 9,21", :drive, (0, 11), (100, 0)) is none
}

test "each distance off the road is rounded before they're added" {
  expect lengths("road: 0,0 100,100", :drive, (2, 0), (2, 0)) == (0, 2)
}

test "a way may cross the whole grid thousands of times" {
  far = geometry.max_coordinate
  points = List.filled_by(2_001, n => "{if n % 2 == 0 { -far } else { far }},{50_000 * n - far}")
  file = "road: {points.join(" ")}"
  expect lengths(file, :drive, (-far, -far), (-far, far)) == (200_000_025_000, 0)
}
