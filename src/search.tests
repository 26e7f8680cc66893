import ./helpers/maps { atlas_of }

const district = """
  city Welbrook: 0,0
  town Old Brook: 0,100
  hamlet Brookend: 0,200
  stream Brook: 0,300 0,400
  street Mill  Lane: 0,0 100,0
  street Mill Lane: 900,0 1000,0
  landmark Café Ünter: 5,5
  wood: 0,0 9,0 9,9
  """

fn found(query: Str, x: Int = 0) -> List<Text> {
  atlas = atlas_of(district)
  find(atlas, query, Point { x, y: 0 }).map(id => atlas.features[id].name)
}

test "a whole name comes first, however minor, then the start of a name or a word" {
  expect found("brook") == ["Brook", "Brookend", "Old Brook", "Welbrook"]
}

test "of two with one name, the nearer comes first" {
  expect found("mill lane") == ["Mill  Lane", "Mill Lane"]
  expect found("mill lane", 800) == ["Mill Lane", "Mill  Lane"]
}

test "case, accents and spacing don't matter" {
  expect found(each("cafe unter", " CAFÉ  ün", "e\u{301} u")) == ["Café Ünter"]
}

test "a name with a zero-width space is found by what's shown" {
  expect find(atlas_of("town Ash\u{200b}by: 0,0"), "Ashby", Point { x: 0, y: 0 }) == [0]
}

test "no invisible character matters, anywhere in a name or a query" {
  name = "Mill Lane"
  for code in u32(0)..=0x10ffff {
    char = Char.of(code) else continue
    if not unicode.is_default_ignorable(char) { continue }
    for at in 0..=name.size {
      expect (code, key("{name[..at]}{char}{name[at..]}")) == (code, key(name))
    }
  }
}

test "an empty query lists all that has a name, and a wrong one nothing" {
  expect found("").size == 7 and found("")[0] == "Welbrook"
  expect found("castle").is_empty()
}

test "of two that match as well, the more important kind comes first, though it's further" {
  atlas = atlas_of("hamlet Ash: 0,0\ntown Ash: 900,0")
  expect find(atlas, "ash", Point { x: 0, y: 0 }).map(id => atlas.features[id].kind)
    == [:town, :hamlet]
}

test "the last of thousands of matches is listed" {
  atlas = atlas_of("town Mill: 0,0\n".repeat(3_000) + "path Old Mill Way: 0,0 9,9")
  expect find(atlas, "mill", Point { x: 0, y: 0 }) == List.filled_by(3_001, id => id)
}
