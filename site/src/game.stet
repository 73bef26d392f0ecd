// The pack that's being played, and every move that the player can make.
import browser
import router
import storage
import ./bags { Bag }
import ./copying { Copier }
import ./hints
import ./holding
import ./items { Item }
import ./links
import ./loads { Loads }
import ./outcomes
import ./progress { Attempt, SavedPack }
import ./quests { Number, Quest }
import ./saves
import ./sounds
import ./timelines { Timeline }
import ./words

live other_tabs = storage.watch("", on.outside_change: catch_up())

live number_in_address: Number? = Number.of(router.query("pack")?.to_int() else 0)

pub var quest = Quest(@number_in_address else saves.latest())
var timeline = Timeline(@quest.start)
pub live bag = @timeline.bag

// The solution that Check or Hint last found, and at first the dealer's.
var plan = @quest.deal

pub var has_set_off = false

// A sentence about what has just happened.
pub var news = ""

// What Check has said to take out, and is still to go.
pub var marked = List<Item>()

pub live overloaded = Loads(@bag).crushed()
pub live fates = outcomes.after_walk(@quest.deal.items(), @bag)
pub live ending = outcomes.ending(@fates, @timeline.had_hint)
pub live is_solved = @fates.all(outcome => outcome.fate == :intact)
pub live can_undo = @timeline.can_undo()
pub live can_redo = @timeline.can_redo()

// The bag is this pack's, and never has a thing that wasn't dealt.
tested claim @bag.room == @quest.deal.solution.room
tested claim @bag.items().all(item => @quest.deal.solution.has(item))

// Only what's packed is ever marked, and the marks have cost the third star.
tested claim @marked.all(item => @bag.has(item) and @timeline.had_hint)

// Hints follow a solution of this pack, and never of the one before.
tested claim @plan.solution.room == @bag.room and @plan.items() == @quest.deal.items()

// The address always names the pack, so that it can be shared. A link's code only comes with a new
// page, and is dropped once it's read, so that a reload keeps later moves.
task follow_address {
  restart on @number_in_address

  code = router.query("bag")
  if @number_in_address is some(number) {
    open(number)
    take_up(code else return)
    router.replace("?pack={number}")
  } else if code is none {
    router.replace("?pack={@quest.number}")
  } else {
    // A link that names no pack is damaged, as one with no code is.
    router.replace("?pack={@quest.number}&bag=")
  }
}

// A tab that's frozen, or in the back/forward cache, doesn't hear what other tabs save.
task wake_up {
  loop {
    await Window.wait_for(["visibilitychange"])
    catch_up()
  }
}

fn catch_up() {
  saves.catch_up()
  resume()
}

fn open(number: Number) {
  if number != @quest.number { @quest = Quest(number) }
  @timeline = Timeline(@quest.start)
  @plan = @quest.deal
  reset()
  resume()
  saves.set_latest(number)
}

// There's no sound, since a browser allows none until the player has pressed something.
fn take_up(code: Str) {
  shared = links.read(code, @quest) else {
    @news = "That link is damaged."
    return
  }

  @timeline.take_up(shared.bag, shared.had_hint)
  if shared.plan.finishes(@bag) and not @plan.finishes(@bag) { @plan = shared.plan }
  @news = words.taken_up(@bag)
  save()
}

// Takes up the pack as it was last saved, by this tab or another. The hand and the steps to undo
// belong to the older bag, so they go with it.
fn resume() {
  saved = saves.pack(@quest.number) else return
  left = saved.timeline_for(@quest) else return
  @plan = saved.attempt.plan_for(@quest)

  if (left.bag, left.own_packing()) == (@bag, @timeline.own_packing()) {
    // Another tab's Check brings a hint, but isn't a move.
    if left.had_hint { @timeline.count_hint() }
    if left.had_hint == @timeline.had_hint { return }
  }

  @timeline = left
  reset()
}

fn current_attempt() -> Attempt {
  Attempt {
    pieces: @bag.pieces,
    had_hint: @timeline.had_hint,
    plan: if @plan == @quest.deal { [] } else { @plan.solution.pieces },
  }
}

fn save() {
  replaced = progress.replaced_in(@timeline)
  saves.set_pack(@quest.number, SavedPack { attempt: current_attempt(), replaced })
}

// Returns the link if the browser won't copy it.
pub fn share() -> Text? {
  holding.put_back()
  @news = ""
  code = links.code_for(current_attempt())
  link = "{window.origin}{window.location.pathname}?pack={@quest.number}&bag={code}"
  if await Copier.write(link) is not :copied { return link }
  @news = "Link copied."
  none
}

pub fn say(take sentence: Text) { @news = sentence }

pub fn start_over() {
  @timeline.start_over(@quest.start)
  reset()
  save()
}

// Forgets all that's outside the timeline.
fn reset() {
  holding.reset()
  @news = ""
  @marked = []
  @has_set_off = false
}

pub fn tip_out() { change(Bag(@bag.room), "You tip everything out.") }

// This keeps the plan that it finds, so that the page still knows once the player has done as it
// says.
pub fn check() {
  holding.put_back()
  verdict = hints.judge(@bag, @plan)
  @news = words.judged(verdict)
  (@plan, @marked) = match verdict {
    :finishable(found) => (found, [])
    :stuck(clearing) => (clearing.plan, clearing.leaving)
    :too_early => return
  }

  @timeline.count_hint()
  save()
}

pub fn take_hint() {
  hint = hints.next(@bag, @plan) else return
  @plan = hint.plan
  @timeline.count_hint()
  change(hint.bag, match hint.move {
    :add(item) => words.packed(item, @bag, hint.bag)
    :take_out(items) => words.taken_out(items, @bag, hint.bag)
  })
}

pub fn step_back() {
  holding.put_back()
  before = @bag
  if @timeline.undo() { stepped_from(before, "Undone.") }
}

pub fn step_forward() {
  holding.put_back()
  before = @bag
  if @timeline.redo() { stepped_from(before, "Redone.") }
}

// The step of a Start over may leave the bag as it was.
fn stepped_from(before: Bag, sentence: Str) {
  if @bag != before { @marked = [] }
  @news = sentence
  save()
}

pub fn set_off() {
  holding.put_back()
  @has_set_off = true
  saves.award(@quest.number, @ending.stars)
}

pub fn come_back() { @has_set_off = false }

// `marks` replaces Check's, unless the bag stays as it is.
pub fn change(take after: Bag, take sentence: Text, take marks: List<Item> = []) {
  holding.put_back()
  if not after.is_same_packing(@bag) {
    @timeline.move_to(after)
    @marked = marks
    save()
  }

  @news = sentence
  sounds.play(if @overloaded.is_empty() { :thud } else { :creak })
}
