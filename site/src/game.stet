// The pack that's being played, and every move that the player can make.
import browser
import router
import storage
import ./bags { Bag }
import ./copying { Copier }
import ./deals { Deal }
import ./holding
import ./items { Item }
import ./links
import ./loads { Loads }
import ./marks
import ./outcomes
import ./progress { Attempt, SavedPack }
import ./quests { Number, Quest }
import ./saves
import ./sounds
import ./timelines { Timeline }
import ./words

live other_tabs = storage.watch("", on.outside_change: catch_up())

live number_in_address: Number? = Number.of(router.query("pack")?.to_int() else 0)

pub var quest = Quest(@number_in_address else saves.latest())
var timeline = Timeline(@quest.start)
pub live bag = @timeline.bag

// The solution that Check or Hint last found, and at first the dealer's.
pub var plan = @quest.deal

pub var has_set_off = false

// A sentence about what has just happened.
pub var news = ""

pub live overloaded = Loads(@bag).crushed()
pub live fates = outcomes.after_walk(@quest.deal.items(), @bag)
pub live ending = outcomes.ending(@fates, @timeline.had_hint)
pub live is_solved = @fates.all(outcome => outcome.fate == :intact)
pub live can_undo = @timeline.can_undo()
pub live can_redo = @timeline.can_redo()

// The bag is this pack's, and never has a thing that wasn't dealt.
tested claim @bag.room == @quest.deal.solution.room
tested claim @bag.items().all(item => @quest.deal.solution.has(item))

// Only what's packed is ever marked, and the marks have cost the third star.
tested claim marks.marked.all(item => @bag.has(item) and @timeline.had_hint)

// Hints follow a solution of this pack, and never of the one before.
tested claim @plan.solution.room == @bag.room and @plan.items() == @quest.deal.items()

// The address always names the pack, so that it can be shared. A link's code only comes with a new
// page, and is dropped once it's read, so that a reload keeps later moves.
task follow_address {
  restart on @number_in_address

  code = router.query("bag")
  if @number_in_address is some(number) {
    open(number)
    take_up(code else return)
    router.replace("?pack={number}")
  } else if code is none {
    router.replace("?pack={@quest.number}")
  } else {
    // A link that names no pack is damaged, as one with no code is.
    router.replace("?pack={@quest.number}&bag=")
  }
}

// A tab that's frozen, or in the back/forward cache, doesn't hear what other tabs save.
task wake_up {
  loop {
    await Window.wait_for(["visibilitychange"])
    catch_up()
  }
}

fn catch_up() {
  saves.catch_up()
  resume()
}

fn open(number: Number) {
  if number != @quest.number { @quest = Quest(number) }
  @timeline = Timeline(@quest.start)
  @plan = @quest.deal
  reset()
  resume()
  saves.set_latest(number)
}

// There's no sound, since a browser allows none until the player has pressed something.
fn take_up(code: Str) {
  shared = links.read(code, @quest) else {
    @news = "That link is damaged."
    return
  }

  @timeline.take_up(shared.bag, shared.had_hint)
  if shared.plan.finishes(@bag) and not @plan.finishes(@bag) { @plan = shared.plan }
  @news = words.taken_up(@bag)
  save()
}

// Takes up the pack as it was last saved, by this tab or another. The hand and the steps to undo
// belong to the older bag, so they go with it.
fn resume() {
  saved = saves.pack(@quest.number) else return
  left = saved.timeline_for(@quest) else return
  @plan = saved.attempt.plan_for(@quest)

  if (left.bag, left.own_packing()) == (@bag, @timeline.own_packing()) {
    // Another tab's Check brings a hint, but isn't a move.
    if left.had_hint { @timeline.count_hint() }
    if left.had_hint == @timeline.had_hint { return }
  }

  @timeline = left
  reset()
}

fn current_attempt() -> Attempt {
  Attempt {
    pieces: @bag.pieces,
    had_hint: @timeline.had_hint,
    plan: if @plan == @quest.deal { [] } else { @plan.solution.pieces },
  }
}

pub fn save() {
  replaced = progress.replaced_in(@timeline)
  saves.set_pack(@quest.number, SavedPack { attempt: current_attempt(), replaced })
}

// Returns the link if the browser won't copy it.
pub fn share() -> Text? {
  holding.put_back()
  @news = ""
  code = links.code_for(current_attempt())
  link = "{window.origin}{window.location.pathname}?pack={@quest.number}&bag={code}"
  if await Copier.write(link) is not :copied { return link }
  @news = "Link copied."
  none
}

pub fn say(take sentence: Text) { @news = sentence }

pub fn follow(take plan: Deal) { @plan = plan }

pub fn count_hint() { @timeline.count_hint() }

pub fn start_over() {
  @timeline.start_over(@quest.start)
  reset()
  save()
}

// Forgets all that's outside the timeline.
fn reset() {
  holding.reset()
  @news = ""
  marks.update(:reset)
  @has_set_off = false
}

pub fn tip_out() { change(Bag(@bag.room), "You tip everything out.") }

pub fn step_back() {
  holding.put_back()
  before = @bag
  if @timeline.undo() { stepped_from(before, "Undone.") }
}

pub fn step_forward() {
  holding.put_back()
  before = @bag
  if @timeline.redo() { stepped_from(before, "Redone.") }
}

fn stepped_from(before: Bag, sentence: Str) {
  marks.update(:stepped(before, @bag, none))
  @news = sentence
  save()
}

pub fn set_off() {
  holding.put_back()
  @has_set_off = true
  saves.award(@quest.number, @ending.stars)
}

pub fn come_back() { @has_set_off = false }

// Makes a move, unless the packing is the same. `taken_out` is what the player took out by hand.
pub fn change(take after: Bag, take sentence: Text, taken_out: Item? = none) {
  holding.put_back()
  before = @bag
  if not after.is_same_packing(before) {
    @timeline.move_to(after)
    save()
  }

  marks.update(:stepped(before, @bag, taken_out))
  @news = sentence
  sounds.play(if @overloaded.is_empty() { :thud } else { :creak })
}
