// Makes up English place names.
import random { Rng }

const starts = """
  Ash Alder Bar Beck Black Brad Bram Brook Burn Cald Chad Clay Cran Crow Dun East Elm Fair Farn Fox
  Glen Hart Hazel Holm Kes Kings Lang Lark Lind Mar Mel Mill Nether Nor Oak Pen Raven Red Rush Sal
  Sand Shel Stan Stock Thorn Wal Wen West Whit Wil Win Wool Yar
  """

const endings = """
  borough bourne bridge bury by combe cott dale den field ford gate ham hurst ley low mere minster
  stead stow thorpe ton well wick worth
  """

// Picks one of the words, which are separated by spaces.
pub fn pick(edit rng: Rng, words: Str) -> Text {
  choices = words.words().list()
  choices[rng.below(choices.size)]
}

pub fn short_name(edit rng: Rng) -> Text { pick(edit rng, starts) }

pub fn place_name(edit rng: Rng) -> Text { "{pick(edit rng, starts)}{pick(edit rng, endings)}" }
