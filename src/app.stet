// The program's state, and what the user can do to it. This module knows nothing about keys.
import ./atlas { Atlas, FeatureId }
import ./camera { Camera }
import ./flight { Flight }
import ./geometry { Point }
import ./marks { Marks }
import ./naming
import ./network { Travel }
import ./sheet { Sheet }
import ./trail { Trail }
import ./way { Way }

// The event loop copies this for each key, so anything large is Frozen.
pub type App {
  pub readonly atlas: Frozen<Atlas>,
  pub readonly camera: Camera,
  // The feature that was searched for.
  pub readonly found: FeatureId? = none,
  pub readonly sheet: Frozen<Sheet>,
  pub readonly flight: Flight? = none,
  pub readonly marks: Marks = :unset,
  // This is none while the way is turned off.
  pub readonly travel: Travel? = none,
  pub readonly way: Frozen<Way?>,
  pub readonly trail: Frozen<Trail>? = none,
}
  // The sheet depends on nothing else. It's never stale, and coming back to a scale restores it.
  claim identical(@sheet.value, Sheet.new(@atlas.value, @camera.scale, @found))
  claim naming.all_fit(@sheet.labels, @atlas.features, @sheet.scale)

  // The way is never stale either, and doesn't depend on the scale or on what was searched for.
  claim identical(@way.value, way_between(@atlas.value, @marks, @travel))
  claim identical(@trail, trail_of(@atlas.value, @sheet.value, @way.value))

  // Marks stay where they were put, and what was found stays found, whatever else is done.
  claim every method except [measure, mark, clear_marks] { @marks == old @marks }
  claim every method except [show, fly_to, forget_found] { @found == old @found }
  claim every method except [measure, change_travel] { @travel == old @travel }

fn way_between(atlas: Atlas, marks: Marks, travel: Travel?) -> Way? {
  :two(a, b) = marks else return none
  Way.find(atlas.features, try travel, a, b)
}

fn trail_of(atlas: Atlas, sheet: Sheet, way: Way?) -> Frozen<Trail>? {
  Frozen.of(Trail.new(atlas, sheet, try way))
}

// Starts with the whole map on a screen of this size.
pub fn App.new(atlas: Frozen<Atlas>, columns: Size, rows: Size) -> App {
  camera = Camera.showing(atlas.bounds, columns, rows)
  sheet = Frozen.of(Sheet.new(atlas.value, camera.scale, none))
  App { atlas, camera, sheet, way: Frozen.of(way_between(atlas.value, :unset, none)) }
}

fn App.show(edit self, camera: Camera, found: FeatureId?) {
  if camera.scale != @camera.scale or found != @found {
    @sheet = Frozen.of(Sheet.new(@atlas.value, camera.scale, found))
    @trail = trail_of(@atlas.value, @sheet.value, @way.value)
  }

  (@camera, @found) = (camera, found)
}

pub fn App.pan(edit self, columns: Int, rows: Int) {
  // No label moves on the map, or comes or goes.
  claim identical(@sheet, old @sheet) and @camera.scale == old @camera.scale

  @show(@camera.panned(columns, rows, @atlas.bounds), @found)
}

pub fn App.center_on(edit self, point: Point) {
  claim @camera.center == point and @camera.scale == old @camera.scale

  @show(Camera { ..@camera, center: point }, @found)
}

// Zooms out by `levels`, or in if that's negative.
pub fn App.zoom(edit self, levels: Int) {
  claim @found == old @found

  @show(@camera.zoomed(levels, @atlas.bounds), @found)
}

// The name of what was found may stand out past the map's edge, and is shown too.
pub fn App.show_whole_map(edit self, columns: Size, rows: Size) {
  claim @found == old @found

  var camera = Camera.showing(@atlas.bounds, columns, rows)
  if @found is some(id) {
    camera = camera.widened_to_name(@atlas.features[id], columns, rows)
  }

  @show(camera, @found)
}

// Makes this the found feature, and starts a flight to it on a screen of this size.
pub fn App.fly_to(edit self, id: FeatureId, columns: Size, rows: Size, now: Duration) {
  claim @found == id and @flight is some(flight) and flight.to.center == @atlas.features[id].anchor

  @flight = Flight.new(@camera, @atlas.features[id], columns, rows, now)
  @show(@camera, id)
}

pub fn App.fly_on(edit self, now: Duration) {
  claim @found == old @found
  claim if old @flight is some(flight) { @flight == flight or @camera == flight.to }

  if @flight?.camera_at(now) is some(camera) { @show(camera, @found) } else { @land() }
}

// Skips to the end of the flight, if there is one.
pub fn App.land(edit self) {
  claim @found == old @found and @flight is none
  claim if old @flight is some(flight) { @camera == flight.to }

  flight = @flight.take() else return
  @show(flight.to, @found)
}

pub fn App.forget_found(edit self) { @show(@camera, none) }

fn App.measure(edit self, marks: Marks, travel: Travel?) {
  @way = Frozen.of(way_between(@atlas.value, marks, travel))
  @trail = trail_of(@atlas.value, @sheet.value, @way.value)
  (@marks, @travel) = (marks, travel)
}

pub fn App.mark(edit self) { @measure(@marks.with_mark(@camera.center), @travel) }

pub fn App.clear_marks(edit self) { @measure(:unset, @travel) }

// Steps through driving, walking and off, if there are two marks.
pub fn App.change_travel(edit self) {
  if @marks is not :two(_, _) { return }
  @measure(@marks, match @travel {
    none => :drive
    some(:drive) => :walk
    some(:walk) => none
  })
}
