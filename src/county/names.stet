// Makes up English place names.
import random { Rng }

const starts = """
  Ash Alder Bar Beck Black Brad Bram Brook Burn Cald Chad Clay Cran Crow Dun East Elm Fair Farn Fox
  Glen Hart Hazel Holm Kes Kings Lang Lark Lind Mar Mel Mill Nether Nor Oak Pen Raven Red Rush Sal
  Sand Shel Stan Stock Thorn Wal Wen West Whit Wil Win Wool Yar
  """

const endings = """
  borough bourne bridge bury by combe cott dale den field ford gate ham hurst ley low mere minster
  stead stow thorpe ton well wick worth
  """

const street_words = """
  Abbey Albert Bakers Bell Bridge Castle Chapel Cherry Church Coopers Cross Duke Forge Garden George
  Glebe Grove Hill Holly King Lime Manor Market Meadow Mill New Orchard Park Priory Queen Rope Rose
  School Silver Spring Tanners Union Vicarage Victoria Water Weavers Well Willow
  """

// A larger settlement has more of these.
pub const landmarks: List<Text> = [
  "Church", "Inn", "School", "Post Office", "Library", "Fire Station", "Clinic", "Hospital",
  "Museum",
]

// Picks one of the words, which are separated by spaces.
pub fn pick(edit rng: Rng, words: Str) -> Text {
  choices = words.words().list()
  choices[rng.below(choices.size)]
}

pub fn short_name(edit rng: Rng) -> Text { pick(edit rng, starts) }

pub fn place_name(edit rng: Rng) -> Text { "{pick(edit rng, starts)}{pick(edit rng, endings)}" }

pub fn street_name(edit rng: Rng) -> Text {
  "{pick(edit rng, street_words)} {pick(edit rng, "Street Lane Row Walk Avenue")}"
}
