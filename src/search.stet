// Finds features by name, whatever their case and accents.
import text_search
import unicode
import ./atlas { Atlas, Feature, FeatureId }
import ./geometry { Point }

// How well a name matches, from the best.
type Match = whole | start | word_start | inside

// Returns every feature whose name has the query in it. The best matches come first, then the more
// important kinds, and then the nearest. Every name matches an empty query.
pub fn find(atlas: Atlas, query: Str, near: Point) -> List<FeatureId> {
  // No match is left out, however minor it is or however many there are.
  claim every id, feature in atlas.features {
    if is_match(feature, key(query)) { result.has(id) }
  }

  wanted = key(query)
  as_word = " {wanted}"
  var found = List<(Int, Int, Int, FeatureId)>()
  for id, feature in atlas.features {
    invariant every passed in 0..id {
      if is_match(atlas.features[passed], wanted) {
        any entry in found { entry.3 == passed }
      }
    }

    if feature.name_width == 0 or not feature.search_key.contains(wanted) { continue }
    quality: Match = if feature.search_key == wanted {
      :whole
    } else if feature.search_key.starts_with(wanted) {
      :start
    } else if feature.search_key.contains(as_word) {
      :word_start
    } else {
      :inside
    }

    found.push((Int(quality), feature.kind.rank(), near.squared_distance(feature.anchor), id))
  }

  found.sort()
  found.map(entry => entry.3)
}

spec fn is_match(feature: Feature, wanted: Str) -> Bool {
  feature.name_width > 0 and feature.search_key.contains(wanted)
}

// Returns a name or a query in the form in which they're compared.
pub fn key(text: Str) -> Text {
  visible = unicode.split_where(text, unicode.is_default_ignorable).join("")
  unicode.words(text_search.fold(visible)).join(" ")
}
