// What the player can buy, and what they wish for.
import ./fish { Species }

pub const strips_per_pack = 4
pub const pinches_per_tub = 200

pub table Supply | dollars: Int {
  plant          | 3
  starter        | 6
  strips         | 2
  food           | 2
}

pub type Item = fish(Species) | supply(Supply)

pub fn Item.dollars(self) -> Int {
  match self {
    :fish(species) => species.dollars
    :supply(supply) => supply.dollars
  }
}

// How many of each are on the wish list.
pub table wished_for(species: Species) -> Int {
  :glimmerpip => 3
  :mudwhisker => 2
  :emberfin   => 2
  :moonveil   => 1
}

table names(species: Species) -> Str {
  :glimmerpip => "Pip Dot Fizz Blink Zip Speck Wink Tick"
  :mudwhisker => "Barnaby Mabel Grub Humphrey Doris Clod"
  :emberfin   => "Ash Cinder Flint Scorch Tinder Sienna"
  :moonveil   => "Opal Selene Luna Pearl"
}

// No two fish get the same name, so that a warning is never about the wrong one.
pub fn name_for(species: Species, bought_before: Size) -> Text {
  choices = names(species).words().list()
  name = choices[bought_before % choices.size]
  round = bought_before / choices.size + 1
  if round == 1 { name } else { "{name} {round}" }
}

test "names aren't reused" {
  var seen = Set<Text>()
  for species in Species.all {
    for bought in 0..30 { seen.add(name_for(species, bought)) }
  }

  expect seen.size == 30 * Species.all.size
}
