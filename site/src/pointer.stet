// Playing by mouse or finger. A piece can be dragged, or tapped to take it in hand and then placed
// by a second tap.
import browser
import page
import ./game
import ./hands { Point }
import ./holding
import ./items { Item }

// A press becomes a swipe or a drag once it has moved this many pixels.
const drag_threshold = 7.0

// A browser knows by this many pixels whether a finger is scrolling.
const scroll_threshold = 20.0

// A place in the window, or the way from one to another. A Point is in the bag's cells.
pub data Pixels { x: F64, y: F64 }

// What a press has amounted to so far. The first four may yet be a scroll, so they've changed
// nothing.
type Gesture =
  | touching_card(Item)  // A finger or a pen is on a card, and hasn't moved.
  | swiping_cards(Item)  // It has moved from that card, but not across the cards.
  | touching_scenery     // Any pointer is beside the drawn backpack, and hasn't moved.
  | swiping_scenery      // It has moved from there, and isn't a mouse that has reached the pack.
  | pressing_card        // A mouse has picked a card, and hasn't moved.
  | pressing_pack        // Any pointer is on the drawn backpack, and hasn't moved.
  | leaving_card         // A card's thing is being dragged, and has yet to reach the pack.
  | dragging             // The drag began on the pack, or has been over it.

// `was_held` is whether its piece was in the hand before it began, and goes with any gesture.
data Press { id: Int, start: Pixels, was_held: Bool, gesture: Gesture }

// Where a dragged piece's middle is in the window, and how large a cell is, in pixels.
pub data Drag { x: F64, y: F64, cell_size: F64 }

var press: Press? = none
pub var drag: Drag? = none

const middle_grip = Point { x: 0.0, y: 0.0 }

// How far the pointer is from the middle of the piece, in cells.
var grip = middle_grip

pub fn press_card(item: Item, event: PointerEvent) {
  if not can_begin(event) { return }
  gesture: Gesture = if can_scroll(event) { :touching_card(item) } else { :pressing_card }
  @press = Press { id: event.id, start: in_pixels(event), was_held: holding.held == item, gesture }
  @grip = middle_grip
  if gesture == :pressing_card { holding.pick_up(item) }
}

pub fn press_pack(event: PointerEvent) {
  point = in_cells(event) else return
  if not can_begin(event) { return }

  // A press that misses the drawn backpack lands on the box around it.
  gesture: Gesture = if event.target_is_self { :touching_scenery } else { :pressing_pack }
  was_held = holding.hand is not none
  @press = Press { id: event.id, start: in_pixels(event), was_held, gesture }

  // A pointer that hovers has been showing where the piece would land, so it keeps its grip.
  if event.touch or not was_held { @grip = middle_grip }
  if gesture == :touching_scenery { return }
  if was_held { aim(point) } else { grip_at(point) }
}

pub fn move(event: PointerEvent) {
  match @press {
    none => if not event.touch and holding.hand is not none { carry(in_cells(event) else return) }
    some(press) => if press.id == event.id { advance(press, event) }
  }
}

pub fn release(event: PointerEvent) {
  ended = end_press(event) else return
  match ended.gesture {
    :pressing_card | :swiping_scenery => {}
    :touching_card(item) => lift(item)

    // A stroke from a card that never got to the pack is only an unsteady tap.
    :swiping_cards(item) => {
      lift(item)
      holding.aim_where_it_lies()
    }
    :leaving_card => holding.aim_where_it_lies()
    :touching_scenery => {
      aim(in_cells(event) else return)
      if ended.was_held { place(event) }
    }
    :pressing_pack => if ended.was_held { place(event) }
    :dragging if is_over_pack(event) => {
      holding.let_go()

      // If there was no room, only a drag that picked the piece up puts it back.
      if not ended.was_held { holding.put_back() }
    }
    :dragging => holding.take_out()
  }
}

// The browser has taken over the touch, to scroll or because it was interrupted.
pub fn cancel(event: PointerEvent) {
  ended = end_press(event) else return
  match ended.gesture {
    :touching_card(_) | :swiping_cards(_) | :touching_scenery | :swiping_scenery => {}
    :pressing_card | :pressing_pack | :leaving_card | :dragging => holding.put_back()
  }
}

// A right click turns the piece in hand. A long touch sends the same event, and does nothing.
pub fn context_menu(event: PointerEvent) {
  if holding.hand is none and @press?.unpicked_card() is none { return }
  event.prevent_default()
  if not event.touch { holding.turn() }
}

// Only the main button presses, and a second finger doesn't.
fn can_begin(event: PointerEvent) -> Bool {
  event.button == 0 and (@press is none or @press?.id == event.id)
}

// Returns none if the event is about some other pointer.
fn end_press(event: PointerEvent) -> Press? {
  if @press?.id != event.id { return none }
  @drag = none
  @press.take()
}

fn advance(before: Press, event: PointerEvent) {
  gesture = before.gesture_after(event)
  @press = Press { ..before, gesture }
  if gesture is not :leaving_card | :dragging { return }

  if before.unpicked_card() is some(item) { lift(item) }
  if holding.hand is none { return }
  point = in_cells(event) else return
  carry(point)
  @drag = dragged_to(event)
  if point.is_over(game.bag.room) { @press = Press { ..before, gesture: :dragging } }
}

// What the press amounts to once the pointer has moved here.
fn Press.gesture_after(self, event: PointerEvent) -> Gesture {
  moved = Pixels { x: event.client_x - @start.x, y: event.client_y - @start.y }
  is_still = (moved.x * moved.x + moved.y * moved.y).sqrt() <= drag_threshold
  match @gesture {
    :touching_card(_) | :touching_scenery | :pressing_card | :pressing_pack if is_still => @gesture
    :touching_card(_) | :swiping_cards(_) if is_across_cards(moved) => :leaving_card

    // The move that starts a scroll is heard too, so one jump to the pack doesn't count.
    :touching_card(item) => :swiping_cards(item)
    :swiping_cards(_) => if is_on_backpack(event) { :leaving_card } else { @gesture }
    :touching_scenery | :swiping_scenery => if not can_scroll(event) and is_on_backpack(event) {
      :dragging
    } else {
      :swiping_scenery
    }
    :pressing_card | :leaving_card => :leaving_card
    :pressing_pack | :dragging => :dragging
  }
}

// The card that a finger or a pen began on, while it might still be scrolling.
fn Press.unpicked_card(self) -> Item? {
  if @gesture is :touching_card(item) | :swiping_cards(item) { item } else { none }
}

// The width is the one in belongings.css, up to which the cards scroll sideways.
fn is_across_cards(moved: Pixels) -> Bool {
  (x, y) = (moved.x.abs(), moved.y.abs())
  (across, along) = if Window.matches_media("(max-width: 56rem)") { (y, x) } else { (x, y) }
  across > max(along, scroll_threshold)
}

// Back may have opened another pack since the card was pressed.
fn lift(item: Item) {
  if game.quest.deal.solution.has(item) { holding.pick_up(item) }
}

// Picks up whatever is packed at the point, and grips it there.
fn grip_at(point: Point) {
  holding.pick_up(game.bag.item_at(point.cell()) else return)
  if holding.hand?.aim is some(middle) { @grip = point.minus(middle) }
}

// Brings whatever is held along with the pointer.
fn carry(point: Point) {
  hand = holding.hand else return

  // A turn or a new form may have left the grip outside the piece.
  @grip = @grip.kept_within(hand.piece.shape())
  aim(point)
}

fn aim(point: Point) {
  if point.is_over(game.bag.room) {
    holding.aim_at(point.minus(@grip))
  } else if @press is none {
    // The mouse is on its way to the buttons, so the piece waits where it came from.
    holding.aim_where_it_lies()
    @grip = middle_grip
  } else {
    holding.aim_at(none)
  }
}

// The second tap, of the two that move a piece.
fn place(event: PointerEvent) {
  if is_over_pack(event) { holding.let_go() } else { holding.put_back() }
}

fn dragged_to(event: PointerEvent) -> Drag? {
  cell_size = (try page.rect("#pack .cells")).width / F64(game.bag.room.width)
  Drag {
    x: event.client_x - @grip.x * cell_size,
    y: event.client_y - @grip.y * cell_size,
    cell_size,
  }
}

fn can_scroll(event: PointerEvent) -> Bool { event.touch or event.pen }

// Whether a drop here would be aimed at the bag, which takes in some scenery beside it.
fn is_over_pack(event: PointerEvent) -> Bool { in_cells(event)?.is_over(game.bag.room) == true }

// Whether the pointer is on the drawing itself.
fn is_on_backpack(event: PointerEvent) -> Bool {
  document.element_from_point(event.client_x, event.client_y)?.closest("#pack .backpack")
    is not none
}

fn in_pixels(event: PointerEvent) -> Pixels { Pixels { x: event.client_x, y: event.client_y } }

fn in_cells(event: PointerEvent) -> Point? {
  cells = try page.rect("#pack .cells")
  cell_size = cells.width / F64(game.bag.room.width)
  Point { x: (event.client_x - cells.x) / cell_size, y: (event.client_y - cells.y) / cell_size }
}
