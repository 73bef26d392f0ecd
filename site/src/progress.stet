// What's remembered between visits.
import json { Json }
import ./bags { Bag }
import ./deals { Deal }
import ./outcomes { Stars }
import ./pieces { Piece }
import ./quests { Number, Quest }
import ./timelines { Timeline }

// A pack as it was left. `plan` is the solution that hints were following, unless it's the
// dealer's.
pub data Attempt { pieces: List<Piece>, had_hint: Bool, plan: List<Piece> = [] }

// `own` is the player's own packing, while the bag is as a link left it.
pub data SavedPack { attempt: Attempt, own: List<Piece>? = none }

// Players' browsers already hold it under the other name.
SavedPack is Json {
  is_saved = true
  own as "replaced"
}

pub fn Attempt.of(quest: Quest, timeline: Timeline, plan: Deal) -> Attempt {
  Attempt {
    pieces: timeline.bag.pieces,
    had_hint: timeline.had_hint,
    plan: if plan == quest.deal { [] } else { plan.solution.pieces },
  }
}

// Returns none if the pieces aren't a packing of this quest's things in this quest's bag.
pub fn bag_from(pieces: [Piece], quest: Quest) -> Bag? {
  claim if result is some(bag) {
    every item in bag.items() { quest.deal.solution.has(item) }
  }

  bag = try Bag.holding(quest.start.room, pieces)
  if bag.items().all(item => quest.deal.solution.has(item)) { bag } else { none }
}

// What was saved is only believed if it's a solution of this quest.
pub fn Attempt.plan_for(self, quest: Quest) -> Deal {
  claim result.is_same_pack(quest.deal)

  quest.deal.rearranged(@plan) else quest.deal
}

// Any packing of a quest's things is taken up again just as it was left.
pub proof fn is_resumed_exactly(quest: Quest, bag: Bag) {
  require bag.room == quest.start.room
  require every item in bag.items() { quest.deal.solution.has(item) }
  claim if bag_from(bag.pieces, quest) returns resumed { resumed == bag }
}

pub fn SavedPack.of(quest: Quest, timeline: Timeline, plan: Deal) -> SavedPack {
  SavedPack { attempt: Attempt.of(quest, timeline, plan), own: own_to_save(timeline) }
}

fn own_to_save(timeline: Timeline) -> List<Piece>? {
  own = timeline.own_packing()
  if own == timeline.bag { none } else { own.pieces }
}

// The only step that's remembered is the one back from a link.
pub fn SavedPack.timeline_for(self, quest: Quest) -> Timeline? {
  left = try bag_from(@attempt.pieces, quest)
  own = if @own is some(pieces) { bag_from(pieces, quest) else left } else { left }
  var timeline = Timeline(own)
  timeline.take_up(left, @attempt.had_hint)
  timeline
}

// After a reload, or in another tab, the bag and its hint are the same, and so is the packing
// that's one Undo away from a link's.
pub proof fn keeps_own_packing(quest: Quest, timeline: Timeline, saved: SavedPack) {
  require timeline.bag.room == quest.start.room and timeline.own_packing().room == quest.start.room
  require every item in timeline.bag.items() { quest.deal.solution.has(item) }
  require every item in timeline.own_packing().items() { quest.deal.solution.has(item) }
  require saved.attempt.pieces == timeline.bag.pieces and saved.own == own_to_save(timeline)
  claim if saved.timeline_for(quest) returns resumed {
    resumed is some(it)
      and it.bag.is_same_packing(timeline.bag)
      and it.own_packing() == timeline.own_packing()
      and it.had_hint == saved.attempt.had_hint
  }
}

pub data BestStars { by_pack: Map<Int, Stars> }

pub fn BestStars.stars(self, number: Int) -> Stars { @by_pack.get(number) else 0 }

// Returns whether it's a new best.
pub fn BestStars.award(edit self, number: Number, stars: Stars) -> Bool {
  // A worse walk never costs a star.
  claim @stars(number) == max(stars, old @stars(number)) and result == (stars > old @stars(number))
  claim every other: Int { other == number or @stars(other) == (old self).stars(other) }

  if stars <= @stars(number) { return false }
  @by_pack[number] = stars
  true
}
