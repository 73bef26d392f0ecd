// A pack's bag and its hint, with the steps that Undo and Redo go through.
import extra/undo { History }
import ./bags { Bag }

// A bag as it was left, and whether a hint counted then.
data Step { bag: Bag, had_hint: Bool }

// `own` is the player's own packing, from when a link replaces it until the next move.
pub type Timeline {
  pub readonly bag: Bag,
  pub readonly had_hint: Bool,
  history: History<Step>,
  own: Bag? = none,
}
  // There's room to remember a step, and the one before it.
  claim @history.max_steps >= 2
  // All that time, the only step is between that packing and the link's.
  claim if @own is some(own) {
    is_one_step_from(own, @bag, @history) or has_stepped_back_to(own, @bag, @history)
  }

spec fn is_one_step_from(own: Bag, bag: Bag, history: History<Step>) -> Bool {
  var after = history, step = Step { bag, had_hint: false }
  _ = after.undo(edit step)
  bag != own and step.bag == own and not history.can_redo() and not after.can_undo()
}

spec fn has_stepped_back_to(own: Bag, bag: Bag, history: History<Step>) -> Bool {
  var after = history, step = Step { bag, had_hint: false }
  _ = after.redo(edit step)
  bag == own and step.bag != own and not history.can_undo() and not after.can_redo()
}

pub fn Timeline.new(take bag: Bag, had_hint: Bool = false) -> Timeline {
  Timeline { bag, had_hint, history: History<Step>.new() }
}

// The bag, unless that's as a link left it.
pub fn Timeline.own_packing(self) -> Bag {
  claim result == @bag or (@can_undo() and undone(self).bag == result)

  @own else @bag
}

pub fn Timeline.can_undo(self) -> Bool { @history.can_undo() }

pub fn Timeline.can_redo(self) -> Bool { @history.can_redo() }

pub fn Timeline.move_to(edit self, take bag: Bag) {
  claim @bag == bag and @had_hint == old @had_hint and not @can_redo()
  claim undone(self).step() == (old self).step()
  claim @own_packing() == bag

  @own = none
  @history.record(@step())
  @bag = bag
}

pub fn Timeline.count_hint(edit self) { @had_hint = true }

// Moves to a packing that was made elsewhere, whose hint comes with it.
pub fn Timeline.take_up(edit self, take bag: Bag, had_hint: Bool) {
  claim @bag.is_same_packing(bag) and @had_hint == (had_hint or old @had_hint)

  // However many links there have been, the player's own packing is there, or one Undo away.
  spec mine = (old self).own_packing()
  claim @own_packing() == mine
  claim if bag.is_same_packing(old @bag) {
    @bag == old @bag and identical(@history, old @history)
  } else if bag.is_same_packing(mine) {
    @bag == mine and not @can_undo() and not @can_redo()
  } else {
    @bag == bag and undone(self).bag == mine and not @can_redo()
  }

  if had_hint { @count_hint() }
  if bag.is_same_packing(@bag) { return }

  own = @own_packing()
  self = Timeline(own, had_hint: @had_hint)
  if bag.is_same_packing(own) { return }
  @move_to(bag)
  @own = own
}

pub fn Timeline.start_over(edit self, take start: Bag) {
  claim @bag == start and @own_packing() == start and not @had_hint and not @can_redo()

  // One Undo brings back the packing and its hint, and the next goes on to the step before.
  claim undone(self).step() == (old self).step()
  claim undone(undone(self)).step() == undone(old self).step()

  @move_to(start)
  @had_hint = false
}

// These two return false if there's no step to take.
pub fn Timeline.undo(edit self) -> Bool {
  claim result == (old self).can_undo() and (result or @step() == (old self).step())
  claim if old @had_hint { @had_hint }
  claim @own == old @own

  @take_step(:back)
}

pub fn Timeline.redo(edit self) -> Bool {
  claim result == (old self).can_redo() and (result or @step() == (old self).step())
  claim if old @had_hint { @had_hint }
  claim @own == old @own

  @take_step(:forward)
}

type Direction = back | forward

// A step brings back its hint, and never clears one that counts now.
fn Timeline.take_step(edit self, direction: Direction) -> Bool {
  var step = @step()
  has_stepped = match direction {
    :back => @history.undo(edit step)
    :forward => @history.redo(edit step)
  }

  if has_stepped { (@bag, @had_hint) = (step.bag, @had_hint or step.had_hint) }
  has_stepped
}

fn Timeline.step(self) -> Step { Step { bag: @bag, had_hint: @had_hint } }

spec fn undone(timeline: Timeline) -> Timeline {
  var after = timeline
  _ = after.undo()
  after
}
