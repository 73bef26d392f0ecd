// Sentences about a bag.
import ./bags { Bag }
import ./hints { Verdict }
import ./items { Item }
import ./loads { Loads }

// Names things as in "the eggs, the map and the hat".
pub fn listed(items: [Item]) -> Text {
  names = items.map(item => "the {item.noun()}")
  if names.size <= 1 { return names.join("") }
  "{names[..names.size - 1].join(", ")} and {names[names.size - 1]}"
}

pub fn packed(item: Item, before: Bag, after: Bag) -> Text {
  move = match after.holder_of(item) {
    some(holder) => "You stuff the {item.noun()} into the {holder.item().noun()}."
    none => "You pack the {item.noun()}."
  }

  move + aftermath([item], before, after)
}

pub fn taken_out(items: [Item], before: Bag, after: Bag) -> Text {
  "You take out {listed(items)}." + aftermath(items, before, after)
}

pub fn taken_up(bag: Bag) -> Text { "You take up the packing from the link." + overloads(bag) }

pub fn judged(verdict: Verdict) -> Text {
  match verdict {
    :finishable(_) => "This can be finished."
    :stuck(clearing) => "This can’t be finished as it lies. Take out {listed(clearing.leaving)}."
    :too_early => "It’s too early to tell."
  }
}

// What else has left the bag now that these have been moved, and what's overloaded.
fn aftermath(moved: [Item], before: Bag, after: Bag) -> Text {
  var sentences = ""
  spilled = before.items().filter(it => not moved.has(it) and not after.has(it))
  if not spilled.is_empty() {
    sentences.add(" That leaves {listed(spilled)} on the ground.")
  }

  sentences + overloads(after)
}

fn overloads(bag: Bag) -> Text {
  overloaded = Loads(bag).crushed()
  if overloaded.is_empty() { "" } else { " There’s too much on {listed(overloaded)}!" }
}

expect listed([:eggs]) == "the eggs"
expect listed([:eggs, :map, :hat]) == "the eggs, the map and the hat"

// What has become of an item that was crushed.
pub table ruin(item: Item) -> Str {
  :crown     => "Bent flat"
  :mail      => "Links burst"
  :pot       => "Now a pan"
  :rope      => "Frayed through"
  :cloak     => "In tatters"
  :blanket   => "Pressed to felt"
  :boot      => "Now a sandal"
  :hat       => "Pointless"
  :flail     => "Snapped"
  :sausages  => "Pâté"
  :map       => "All flatlands"
  :gold      => "Gold leaf"
  :books     => "Abridged"
  :cheese    => "Spreadable"
  :bread     => "Crumbs"
  :ingot     => "Foil"
  :lantern   => "Lights out"
  :bottle    => "Shattered"
  :sock      => "Past darning"
  :toadstool => "Soup"
  :eggs      => "Scrambled"
}
