// What becomes of each belonging on the walk home, and how well that's judged to have gone.
import ./bags { Bag }
import ./items { Item }
import ./loads { Loads, Pounds }

pub type Fate = intact | crushed | left_behind
pub type Stars = Int where 0 <= it <= 3

pub data Outcome { key item: Item, fate: Fate, load: Pounds }

pub table Ending | stars: Stars | headline: Str                   | remark: Str {
  crownless      | 0            | "Home, without the crown"       | "Nobody believes a word of your story."
  dented         | 0            | "The crown didn’t make it"      | "It will do as a trivet."
  costly         | 1            | "The crown is home, at a price" | "Bring everything home intact for more stars."
  helped         | 2            | "Everything is home"            | "Do it without a hint for the third star."
  flawless       | 3            | "Everything is home"            | "They will sing of this packing for years."
}

pub fn after_walk(items: [Item], bag: Bag) -> List<Outcome> {
  // Every belonging is accounted for, with the load that reached it.
  claim result.size == items.size
  claim every i in 0..items.size {
    result[i].item == items[i] and result[i].load == Loads(bag).reaching(items[i])
  }

  // A thing is lost just if it was left out, or if its load was over its limit.
  claim every outcome in result { (outcome.fate == :left_behind) == not bag.has(outcome.item) }
  claim every outcome in result {
    (outcome.fate == :crushed)
      == (bag.has(outcome.item)
        and outcome.load.parts > outcome.item.limit * outcome.load.parts_per_pound)
  }

  borne = Loads(bag)
  items.map(item => Outcome {
    item,
    fate: fate(bag.has(item), borne.crushes(item)),
    load: borne.reaching(item),
  })
}

table fate(is_packed: Bool, is_overloaded: Bool) -> Fate {
  false | _     => :left_behind
  true  | true  => :crushed
  true  | false => :intact
}

pub fn ending(outcomes: [Outcome], had_hint: Bool) -> Ending {
  // Nobody is told that everything is home when something isn't.
  claim if result.stars >= 2 {
    every outcome in outcomes { outcome.fate == :intact }
  }

  // An intact pack earns two stars, and the third just if there was no hint.
  spec has_crown = any it in outcomes { it.item == :crown and it.fate == :intact }
  spec is_perfect = has_crown and (every it in outcomes { it.fate == :intact })
  claim (result.stars >= 2) == is_perfect
  claim (result.stars == 3) == (is_perfect and not had_hint)

  // Any star needs the crown home intact.
  claim if result.stars >= 1 { has_crown }

  match outcomes.first_where(outcome => outcome.item == :crown)?.fate else :left_behind {
    :left_behind => :crownless
    :crushed => :dented
    :intact if outcomes.any(outcome => outcome.fate != :intact) => :costly
    :intact => if had_hint { :helped } else { :flawless }
  }
}

// The stars for a walk, from the bag that was carried and the belongings that were dealt.
pub proof fn stars_follow_the_bag(items: [Item], bag: Bag, had_hint: Bool) {
  require items.has(:crown) and after_walk(items, bag) returns _

  spec verdict = ending(after_walk(items, bag), had_hint)
  spec is_perfect = every item in items { survives(item, bag) }
  claim (verdict.stars >= 1) == survives(:crown, bag)
  claim (verdict.stars >= 2) == is_perfect
  claim (verdict.stars == 3) == (is_perfect and not had_hint)
  claim (verdict == :crownless) == not bag.has(:crown)

  fates = after_walk(items, bag)
  prove every i in 0..items.size {
    fates[i].item == items[i] and (fates[i].fate == :intact) == survives(items[i], bag)
  }
}

spec fn survives(item: Item, bag: Bag) -> Bool { bag.has(item) and not Loads(bag).crushes(item) }
