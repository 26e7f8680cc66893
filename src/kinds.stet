// The kinds of thing that a map can hold.

pub table Form | min_points: Size | needs: LogLine {
  point        | 1                | "exactly one point"
  line         | 2                | "at least two points"
  area         | 3                | "at least three points"
}

// The rows are in order of importance, which decides whose name gets the room. A kind is drawn
// while a cell is at most `drawn_to` metres wide, and named while it's at most `named_to`.
pub table Kind | form: Form | drawn_to: Int | named_to: Int {
  city         | :point     | 5_000_000     | 5_000_000
  town         | :point     | 3_000         | 3_000
  water        | :area      | 5_000_000     | 5_000_000
  island       | :area      | 5_000_000     | 5_000_000
  village      | :point     | 300           | 300
  motorway     | :line      | 5_000         | 800
  river        | :line      | 3_000         | 500
  peak         | :point     | 200           | 200
  wood         | :area      | 2_000         | 200
  hamlet       | :point     | 120           | 120
  highway      | :line      | 1_200         | 200
  station      | :point     | 50            | 50
  railway      | :line      | 300           | 80
  marsh        | :area      | 800           | 200
  park         | :area      | 200           | 50
  landmark     | :point     | 20            | 20
  road         | :line      | 200           | 80
  stream       | :line      | 120           | 50
  urban        | :area      | 2_000         | 50
  field        | :area      | 120           | 30
  street       | :line      | 30            | 12
  path         | :line      | 50            | 20
}

pub fn Kind.is_road(self) -> Bool { self is :motorway | :highway | :road | :street | :path }

// Lower is more important.
pub fn Kind.rank(self) -> Int { Int(self) }
