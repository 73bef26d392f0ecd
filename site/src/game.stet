// The pack that's being played: its bag, its moves and the walk home.
import ./address
import ./bags { Bag }
import ./deals { Deal }
import ./holding
import ./items { Item }
import ./loads { Loads }
import ./marks
import ./outcomes
import ./progress { SavedPack }
import ./quests { Number, Quest }
import ./saves
import ./sounds
import ./timelines { Timeline }

pub var quest = Quest(address.pack_number else saves.latest())
pub var timeline = Timeline(@quest.start)
pub live bag = @timeline.bag

// The solution that Check or Hint last found, and at first the dealer's.
pub var plan = @quest.deal

pub var has_set_off = false

// A sentence about what has just happened.
pub var news = ""

pub live overloaded = Loads(@bag).crushed()
pub live fates = outcomes.after_walk(@quest.deal.items(), @bag)
pub live ending = outcomes.ending(@fates, @timeline.had_hint)
pub live is_solved = @fates.all(outcome => outcome.fate == :intact)
pub live can_undo = @timeline.can_undo()
pub live can_redo = @timeline.can_redo()

// The bag is this pack's, and never has a thing that wasn't dealt.
tested claim @bag.room == @quest.deal.solution.room
tested claim @bag.items().all(item => @quest.deal.solution.has(item))

// Only what's packed is ever marked, and the marks have cost the third star.
tested claim marks.marked.all(item => @bag.has(item) and @timeline.had_hint)

// Hints follow a solution of this pack, and never of the one before.
tested claim @plan.solution.room == @bag.room and @plan.items() == @quest.deal.items()

pub fn say(take sentence: Text) { @news = sentence }

// Makes a move, unless the packing is the same. `taken_out` is what the player took out by hand.
pub fn change(take after: Bag, take sentence: Text, taken_out: Item? = none) {
  holding.put_back()
  before = @bag
  if not after.is_same_packing(before) {
    @timeline.move_to(after)
    save()
  }

  marks.update(:stepped(before, @bag, taken_out))
  @news = sentence
  sounds.play(if @overloaded.is_empty() { :thud } else { :creak })
}

pub fn tip_out() { change(Bag(@bag.room), "You tip everything out.") }

pub fn step_back() {
  holding.put_back()
  before = @bag
  if @timeline.undo() { stepped_from(before, "Undone.") }
}

pub fn step_forward() {
  holding.put_back()
  before = @bag
  if @timeline.redo() { stepped_from(before, "Redone.") }
}

fn stepped_from(before: Bag, sentence: Str) {
  marks.update(:stepped(before, @bag, none))
  @news = sentence
  save()
}

pub fn start_over() {
  @timeline.start_over(@quest.start)
  reset()
  save()
}

pub fn set_off() {
  holding.put_back()
  @has_set_off = true
  saves.award(@quest.number, @ending.stars)
}

pub fn come_back() { @has_set_off = false }

pub fn open_as_found(number: Number) {
  if number != @quest.number { @quest = Quest(number) }
  @plan = @quest.deal
  switch_to(Timeline(@quest.start))
}

// The hand and the steps to undo belong to the older bag, so they go with it.
pub fn switch_to(take timeline: Timeline) {
  @timeline = timeline
  reset()
}

// Forgets all that's outside the timeline.
fn reset() {
  holding.reset()
  @news = ""
  marks.update(:reset)
  @has_set_off = false
}

// These three don't save. Their callers do, once, unless they're catching up with a save.
pub fn take_up(take bag: Bag, had_hint: Bool) { @timeline.take_up(bag, had_hint) }

pub fn follow(take plan: Deal) { @plan = plan }

pub fn count_hint() { @timeline.count_hint() }

pub fn save() {
  saves.set_pack(@quest.number, SavedPack.of(@quest, @timeline, @plan))
}
