// What's in the player's hand, from picking it up to letting it go.
import ./bags { Bag }
import ./game
import ./hands { Hand, Point }
import ./items { Form, Item }
import ./pieces { Piece }
import ./shapes { Cell }
import ./sounds
import ./words

pub var hand: Hand? = none

// How the player last shaped each thing, so that it stays that way on the ground.
var poses = Map<Item, Piece>()

pub live held: Item? = @hand?.piece.item()

// The bag as it would be if the hand let go now. The real one doesn't change until it does.
pub live preview: Bag? = @hand?.dropped_into(game.bag)

// The hand never has a thing that wasn't dealt.
tested claim if @hand is some(hand) {
  hand.piece.fits_contents() and hand.piece.items().all(item => game.quest.deal.solution.has(item))
}

// The item as it's shaped now, whether it's in the hand, in the bag or on the ground.
pub fn piece_of(item: Item) -> Piece {
  if @hand is some(hand) and hand.piece.item() == item { return hand.piece }
  game.bag.piece_of(item) else @poses.get(item) else Piece { form: item.usual_form() }
}

pub fn pick_up(item: Item) {
  if @held == item { return }
  put_back()
  @hand = Hand { piece: piece_of(item) }
  aim_where_it_lies()
  game.say("")
}

pub fn put_back() {
  piece = @hand.take()?.piece else return
  @poses[piece.item()] = Piece { form: piece.form, turns: piece.turns }
}

// Empties the hand, and gives everything on the ground its usual form again.
pub fn reset() {
  @hand = none
  @poses = Map()
}

pub fn aim_at(point: Point?) {
  if edit @hand is some(hand) { hand.aim = point }
}

pub fn aim_where_it_lies() {
  aim_at(game.bag.piece_of(@held else return).map(piece => hands.middle(piece)))
}

pub fn nudge(x: Int, y: Int) { @hand = @hand?.nudged(Cell { x, y }, game.bag.room) }

pub fn turn() {
  if edit @hand is some(hand) { hand.piece = hand.piece.turned() }
}

pub fn reshape(form: Form) {
  // Starting from the packed piece brings back its contents, if an earlier form had no room for
  // them.
  piece = (game.bag.piece_of(form.item) else piece_of(form.item)).reshaped(form)
  if edit @hand is some(hand) { hand.piece = piece }
}

// The piece stays in the hand if there's no room for it.
pub fn let_go() {
  item = @held else return
  if @preview is some(after) {
    game.change(after, words.packed(item, game.bag, after))
  } else {
    game.say("There’s no room for the {item.noun()} there.")
    sounds.play(:refusal)
  }
}

pub fn take_out() {
  item = @held else return
  after = game.bag.without(item)
  sentence = if game.bag.has(item) { words.taken_out([item], game.bag, after) } else { "" }
  game.change(after, sentence, taken_out: item)
}
