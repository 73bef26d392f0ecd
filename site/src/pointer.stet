// Playing by mouse or finger. A piece can be dragged, or tapped to take it in hand and then placed
// by a second tap.
import browser
import page
import ./game
import ./hands { Point }
import ./items { Item }

// A press becomes a drag once it has moved this many pixels.
const drag_threshold = 7.0

// A browser knows by this many pixels whether a finger is scrolling.
const scroll_threshold = 20.0

// Where a press began, if it might be a swipe. It changes nothing until it turns out not to be.
type Undecided = scenery | card(Item)

data Press {
  id: Int,
  start: Point,
  was_held: Bool,      // Its piece was in the hand already.
  is_placing: Bool,    // It began on the pack, with such a piece.
  has_met_pack: Bool,  // It began on the pack, or has been dragged over it.
  is_drag: Bool = false,
  undecided: Undecided? = none,
}

// Where a dragged piece's middle is in the window, and how large a cell is, in pixels.
pub data Drag { x: F64, y: F64, cell_size: F64 }

var press: Press? = none
pub var drag: Drag? = none

const middle_grip = Point { x: 0.0, y: 0.0 }

// How far the pointer is from the middle of the piece, in cells.
var grip = middle_grip

pub fn press_card(item: Item, event: PointerEvent) {
  if not begin(event, is_on_pack: false, was_held: game.held == item) { return }
  if can_scroll(event) { wait_and_see(:card(item)) } else { game.pick_up(item) }
}

pub fn press_pack(event: PointerEvent) {
  point = in_cells(event) else return
  if not begin(event, is_on_pack: true, was_held: game.hand is not none) { return }

  // A press that misses the drawn backpack lands on the box around it.
  if event.target_is_self { return wait_and_see(:scenery) }
  if game.hand is not none { return aim(point) }

  game.pick_up(game.bag.item_at(point.cell()) else return)
  if game.hand?.aim is some(middle) { @grip = point.minus(middle) }
}

pub fn move(event: PointerEvent) {
  if @press is some(press) {
    if press.id != event.id or not drags(press, event) { return }
  } else if event.touch {
    return
  }

  hand = game.hand else return

  // A turn or a new form may have left the grip outside the piece.
  @grip = @grip.kept_within(hand.piece.shape())
  aim(in_cells(event) else return)
  if @press?.is_drag == true { @drag = dragged_to(event) }
}

pub fn release(event: PointerEvent) {
  ended = @press else return
  if ended.id != event.id { return }
  @press = none
  @drag = none
  if ended.undecided is some(:card(item)) { lift(item) }
  if ended.undecided is some(:scenery) {
    if ended.is_drag { return }
    aim(in_cells(event) else return)
  }

  if not ended.is_drag and not ended.is_placing { return }

  // A stroke from a card that never got to the pack is only an unsteady tap.
  if not ended.has_met_pack { return game.aim_where_it_lies() }

  if in_cells(event)?.is_over(game.bag.room) == true {
    game.let_go()

    // If there was no room, only a drag that picked the piece up puts it back.
    if ended.was_held { return }
  } else if ended.is_drag {
    game.take_out()
  }

  game.put_back()
}

// The browser has taken over the touch, to scroll or because it was interrupted.
pub fn cancel(event: PointerEvent) {
  ended = @press else return
  if ended.id != event.id { return }
  @press = none
  @drag = none
  if ended.undecided is none { game.put_back() }
}

// A right click turns the piece in hand. A long touch sends the same event, and does nothing.
pub fn context_menu(event: PointerEvent) {
  if game.hand is none and @press?.undecided is not some(:card(_)) { return }
  event.prevent_default()
  if not event.touch { game.turn() }
}

// Returns false for any button but the main one, and for a second finger.
fn begin(event: PointerEvent, is_on_pack: Bool, was_held: Bool) -> Bool {
  if event.button != 0 or (@press is some(press) and press.id != event.id) { return false }
  is_placing = is_on_pack and was_held
  @press = Press {
    id: event.id,
    start: in_pixels(event),
    was_held,
    is_placing,
    has_met_pack: is_on_pack,
  }

  // A pointer that hovers has been showing where the piece would land, so it keeps its grip.
  if event.touch or not is_placing { @grip = middle_grip }
  true
}

fn wait_and_see(origin: Undecided) {
  if edit @press is some(press) { press.undecided = origin }
}

// Whether the press has become a drag, which the browser won't take over.
fn drags(press: Press, event: PointerEvent) -> Bool {
  moved = in_pixels(event).minus(press.start)
  is_drag = press.is_drag or moved.length() > drag_threshold
  takes_hold = is_drag and match press.undecided {
    none => true
    some(:scenery) => not can_scroll(event) and is_on_backpack(event)

    // The move that starts a scroll is heard too, so one jump to the pack doesn't count.
    some(:card(_)) => is_across_cards(moved) or (press.is_drag and is_on_backpack(event))
  }

  if takes_hold and press.undecided is some(:card(item)) { lift(item) }
  @press = Press { ..press, is_drag, undecided: if takes_hold { none } else { press.undecided } }
  takes_hold
}

// The width is the one in belongings.css, up to which the cards scroll sideways.
fn is_across_cards(moved: Point) -> Bool {
  (x, y) = (moved.x.abs(), moved.y.abs())
  (across, along) = if Window.matches_media("(max-width: 56rem)") { (y, x) } else { (x, y) }
  across > max(along, scroll_threshold)
}

// Back may have opened another pack since the card was pressed.
fn lift(item: Item) {
  if game.quest.deal.solution.has(item) { game.pick_up(item) }
}

fn aim(point: Point) {
  if point.is_over(game.bag.room) {
    game.aim_at(point.minus(@grip))
    if edit @press is some(press) { press.has_met_pack = true }
  } else if @press is none {
    // The mouse is on its way to the buttons, so the piece waits where it came from.
    game.aim_where_it_lies()
    @grip = middle_grip
  } else {
    game.aim_at(none)
  }
}

fn dragged_to(event: PointerEvent) -> Drag? {
  cell_size = (try page.rect("#pack .cells")).width / F64(game.bag.room.width)
  Drag {
    x: event.client_x - @grip.x * cell_size,
    y: event.client_y - @grip.y * cell_size,
    cell_size,
  }
}

fn can_scroll(event: PointerEvent) -> Bool { event.touch or event.pen }

fn is_on_backpack(event: PointerEvent) -> Bool {
  document.element_from_point(event.client_x, event.client_y)?.closest("#pack .backpack")
    is not none
}

fn in_pixels(event: PointerEvent) -> Point { Point { x: event.client_x, y: event.client_y } }

fn in_cells(event: PointerEvent) -> Point? {
  cells = try page.rect("#pack .cells")
  cell_size = cells.width / F64(game.bag.room.width)
  Point { x: (event.client_x - cells.x) / cell_size, y: (event.client_y - cells.y) / cell_size }
}
