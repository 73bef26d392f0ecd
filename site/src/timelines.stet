// A pack's bag and its hint, with the steps that Undo and Redo go through.
import extra/undo { History }
import ./bags { Bag }

// A bag as it was left, and whether a hint counted then.
data Step { bag: Bag, had_hint: Bool }

pub type Timeline { pub readonly bag: Bag, pub readonly had_hint: Bool, history: History<Step> }
  // There's room to remember a step, and the one before it.
  claim @history.max_steps >= 2

pub fn Timeline.new(take bag: Bag, had_hint: Bool = false) -> Timeline {
  Timeline { bag, had_hint, history: History<Step>.new() }
}

pub fn Timeline.can_undo(self) -> Bool { @history.can_undo() }

pub fn Timeline.can_redo(self) -> Bool { @history.can_redo() }

pub fn Timeline.move_to(edit self, take bag: Bag) {
  claim @bag == bag and @had_hint == old @had_hint and not @can_redo()
  claim undone(self).step() == (old self).step()

  @history.record(@step())
  @bag = bag
}

pub fn Timeline.count_hint(edit self) { @had_hint = true }

// Moves to a packing that was made elsewhere, whose hint comes with it.
pub fn Timeline.take_up(edit self, take bag: Bag, had_hint: Bool) {
  claim @bag.is_same_packing(bag) and @had_hint == (had_hint or old @had_hint)

  // The player's own packing is still there, or one Undo away.
  claim if bag.is_same_packing(old @bag) {
    @bag == old @bag and identical(@history, old @history)
  } else {
    @bag == bag and undone(self).bag == old @bag and not @can_redo()
  }

  if not bag.is_same_packing(@bag) { @move_to(bag) }
  if had_hint { @count_hint() }
}

// A second link doesn't put the player's own packing any further away.
pub proof fn keeps_own_through_links(own: Bag, first: Bag, second: Bag) {
  spec timeline = taken_up(taken_up(Timeline(own), first), second)
  claim timeline.bag.is_same_packing(own) or undone(timeline).bag == own
}

pub fn Timeline.start_over(edit self, take start: Bag) {
  claim @bag == start and not @had_hint and not @can_redo()

  // One Undo brings back the packing and its hint, and the next goes on to the step before.
  claim undone(self).step() == (old self).step()
  claim undone(undone(self)).step() == undone(old self).step()

  @move_to(start)
  @had_hint = false
}

// These two never clear a hint. They return false if there's no step to take.
pub fn Timeline.undo(edit self) -> Bool {
  claim result == (old self).can_undo() and (result or @step() == (old self).step())
  claim if old @had_hint { @had_hint }

  var step = @step()
  if not @history.undo(edit step) { return false }
  @return_to(step)
  true
}

pub fn Timeline.redo(edit self) -> Bool {
  claim result == (old self).can_redo() and (result or @step() == (old self).step())
  claim if old @had_hint { @had_hint }

  var step = @step()
  if not @history.redo(edit step) { return false }
  @return_to(step)
  true
}

fn Timeline.step(self) -> Step { Step { bag: @bag, had_hint: @had_hint } }

// A step brings back its hint, and never takes away one that counts now.
fn Timeline.return_to(edit self, step: Step) {
  @bag = step.bag
  @had_hint = @had_hint or step.had_hint
}

spec fn undone(timeline: Timeline) -> Timeline {
  var after = timeline
  _ = after.undo()
  after
}

spec fn taken_up(timeline: Timeline, bag: Bag) -> Timeline {
  var after = timeline
  after.take_up(bag, false)
  after
}
