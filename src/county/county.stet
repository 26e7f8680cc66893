// Makes up a county on the coast, for when there's no map file.
import /src/atlas { Atlas }
import ./draft { Draft }
import ./nature

// The same seed always gives the same county.
pub fn make_up(seed: Int) -> Atlas {
  var county = Draft.new(seed)
  title = "{county.new_name()} County"
  nature.add_sea(edit county)
  nature.add_rivers(edit county)
  nature.add_peaks(edit county)
  nature.add_woods(edit county)
  nature.add_lakes(edit county)
  Atlas.new(title, county.features)
}
