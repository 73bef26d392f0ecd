// What's remembered between visits.
import json { Json }
import ./bags { Bag }
import ./deals { Deal }
import ./outcomes { Stars }
import ./pieces { Piece }
import ./quests { Number, Quest }

// A pack as it was left. `plan` is the solution that hints were following, unless it's the
// dealer's.
pub data Attempt { pieces: List<Piece>, had_hint: Bool, plan: List<Piece> = [] }

Attempt is Json { is_saved = true }

// Earlier versions of the page saved all the packs together, like this.
pub data Progress {
  latest: Number = 1,
  attempts: Map<Int, Attempt> = Map(),
  best_stars: Map<Int, Stars> = Map(),
}

Progress is Json

// Returns none if what was saved isn't a packing of this quest's things in this quest's bag.
pub fn Attempt.bag_for(self, quest: Quest) -> Bag? {
  claim if result is some(bag) {
    every item in bag.items() { quest.deal.solution.has(item) }
  }

  bag = try Bag.holding(quest.start.room, @pieces)
  if bag.items().all(item => quest.deal.solution.has(item)) { bag } else { none }
}

// What was saved is only believed if it's a solution of this quest.
pub fn Attempt.plan_for(self, quest: Quest) -> Deal {
  claim result.is_same_pack(quest.deal)

  quest.deal.rearranged(@plan) else quest.deal
}

// Any packing of a quest's things is taken up again just as it was left.
pub proof fn is_resumed_exactly(quest: Quest, bag: Bag, had_hint: Bool) {
  require bag.room == quest.start.room
  require every item in bag.items() { quest.deal.solution.has(item) }

  spec attempt = Attempt { pieces: bag.pieces, had_hint }
  claim if attempt.bag_for(quest) returns resumed { resumed == bag }
}

pub data BestStars { by_pack: Map<Int, Stars> }

pub fn BestStars.stars(self, number: Int) -> Stars { @by_pack.get(number) else 0 }

// Returns whether it's a new best.
pub fn BestStars.award(edit self, number: Number, stars: Stars) -> Bool {
  // A worse walk never costs a star.
  claim @stars(number) == max(stars, old @stars(number)) and result == (stars > old @stars(number))
  claim every other: Int { other == number or @stars(other) == (old self).stars(other) }

  if stars <= @stars(number) { return false }
  @by_pack[number] = stars
  true
}
