// The numbered packs. The first few are lessons, and the rest are dealt from their numbers, so a
// number means the same pack to everyone.
import random
import ./bags { Bag, Room }
import ./dealer { Recipe }
import ./deals { Deal }
import ./lessons

pub const last_number = 500

pub type Number = Int where 1 <= it <= last_number

// `start` is the bag as the player finds it.
pub data Quest { number: Number, deal: Deal, start: Bag }

const places: List<Text> = [
  "Barrow", "Roost", "Cellar", "Fen", "Mine", "Abbey", "Tower", "Warren", "Glacier", "Labyrinth",
  "Citadel", "Hoard", "Grotto", "Crypt", "Wood", "Bridge", "Lighthouse", "Vault", "Causeway",
  "Library", "Well", "Keep", "Isle",
]

const owners: List<Text> = [
  "Old King", "Griffin", "Goblin", "Witch", "Kobold", "Ghost", "Wizard", "Rat Queen", "Giant",
  "Minotaur", "Usurper", "Dragon", "Siren", "Lich", "Green Knight", "Troll", "Kraken", "Miser",
  "Ogre", "Sphinx", "Frog Prince", "Basilisk",
]

pub fn Quest.new(number: Number) -> Quest {
  claim result.deal.items().has(:crown)

  if lessons.all.get(number - 1) is some(lesson) {
    return Quest { number, deal: lesson.deal(), start: lesson.start() }
  }

  var rng = random.new(number)
  deal = dealer.deal(recipe(number), edit rng)
  Quest { number, deal, start: dealer.pack_hastily(deal, edit rng) }
}

// The two lists' sizes have no common factor, so no title comes up twice.
pub fn title(number: Number) -> Text {
  "The {owners[(number - 1) % owners.size]}’s {places[(number - 1) % places.size]}"
}

pub fn advice(number: Number) -> Text {
  lessons.all.get(number - 1)?.advice
    else "You packed in a hurry, and left out the crown. Find room for everything, and crush nothing."
}

pub fn room(number: Number) -> Room {
  if number <= lessons.all.size { lessons.room } else { recipe(number).room }
}

// The bags grow over the first twelve packs, and then go round their larger sizes.
fn recipe(number: Number) -> Recipe {
  (width, height, spare) = match (if number <= 12 { number } else { 6 + (number - 13) % 7 }) {
    1..=4 => (5, 4, 2)
    5 => (5, 4, 1)
    6 => (5, 5, 2)
    7 => (5, 5, 1)
    8 => (6, 5, 2)
    9 => (6, 5, 1)
    10 => (6, 6, 2)
    11 => (6, 6, 1)
    else => (7, 6, 1)
  }

  Recipe { room: Room { width, height }, spare }
}
