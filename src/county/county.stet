// Makes up a county on the coast, for when there's no map file.
import /src/atlas { Atlas }
import ./draft { Draft }
import ./nature
import ./settlements

// The same seed always gives the same county.
pub fn make_up(seed: Int) -> Atlas {
  var county = Draft.new(seed)
  title = "{county.new_name()} County"
  nature.add_sea(edit county)
  nature.add_rivers(edit county)

  towns = settlements.add_towns(edit county)
  settlements.add_highways(edit county, towns)
  settlements.add_motorway(edit county, towns[0])
  settlements.add_railway(edit county, towns)
  settlements.add_small_places(edit county, :village, 22, 3_000)
  settlements.add_small_places(edit county, :hamlet, 36, 1_700)

  // These go in the room that's left.
  nature.add_peaks(edit county)
  settlements.add_paths(edit county)
  nature.add_woods(edit county)
  nature.add_lakes(edit county)
  Atlas.new(title, county.features)
}
