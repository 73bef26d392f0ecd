// Everything that an adventurer might own, and the forms that each thing can take.
import ./shapes { Cell, Shape }

// `size` is in cells. `weight` is in pounds, and so is `limit`, the greatest load that it can bear.
pub table Item | label: Str   | size: Int | weight: Int | limit: Int {
  crown        | "Crown"      | 6         | 6           | 3
  mail         | "Mail shirt" | 6         | 9           | 40
  pot          | "Pot"        | 5         | 5           | 25
  rope         | "Rope"       | 5         | 3           | 20
  cloak        | "Cloak"      | 5         | 2           | 10
  blanket      | "Blanket"    | 4         | 2           | 14
  boot         | "Boot"       | 4         | 2           | 8
  hat          | "Hat"        | 4         | 1           | 2
  flail        | "Flail"      | 4         | 5           | 30
  sausages     | "Sausages"   | 4         | 2           | 4
  map          | "Map"        | 4         | 1           | 3
  gold         | "Gold"       | 3         | 8           | 40
  books        | "Books"      | 3         | 5           | 16
  cheese       | "Cheese"     | 3         | 3           | 6
  bread        | "Bread"      | 3         | 1           | 2
  ingot        | "Ingot"      | 2         | 6           | 50
  lantern      | "Lantern"    | 2         | 2           | 5
  bottle       | "Bottle"     | 2         | 2           | 3
  sock         | "Sock"       | 2         | 1           | 12
  toadstool    | "Toadstool"  | 2         | 1           | 1
  eggs         | "Eggs"       | 2         | 1           | 0
}

// In a picture, "o" is a hollow cell. It takes up room like any other, but can hold something.
pub table Form      | item: Item | label: Str     | picture: Str {
  crown_whole       | :crown     | "whole"        | "###/###"
  crown_unhinged    | :crown     | "unhinged"     | "#.../#.../####"
  mail_spread       | :mail      | "spread"       | "####/.##."
  mail_folded       | :mail      | "folded"       | "###/###"
  mail_heaped       | :mail      | "heaped"       | "#../##./###"
  pot_handle_out    | :pot       | "handle out"   | "###/oo."
  pot_handle_up     | :pot       | "handle up"    | ".#/##/oo"
  rope_coiled       | :rope      | "coiled"       | "##./###"
  rope_snaking      | :rope      | "snaking"      | "##./.##/..#"
  rope_bent         | :rope      | "bent"         | "#../#../###"
  cloak_bundled     | :cloak     | "bundled"      | "#./##/##"
  cloak_draped      | :cloak     | "draped"       | ".#../####"
  cloak_twisted     | :cloak     | "twisted"      | "##../.###"
  blanket_folded    | :blanket   | "folded"       | "##/##"
  blanket_rolled    | :blanket   | "rolled"       | "####"
  blanket_bunched   | :blanket   | "bunched"      | ".#./###"
  boot_open         | :boot      | "open"         | "o./o./##"
  boot_folded       | :boot      | "folded"       | "##/##"
  hat_pointed       | :hat       | "pointed"      | ".o./#o#"
  hat_flattened     | :hat       | "flattened"    | "####"
  flail_bent        | :flail     | "bent"         | "###/..#"
  flail_straight    | :flail     | "straight"     | "####"
  flail_kinked      | :flail     | "kinked"       | "##./.##"
  sausages_kinked   | :sausages  | "kinked"       | ".##/##."
  sausages_looped   | :sausages  | "looped"       | "##/##"
  sausages_strung   | :sausages  | "strung out"   | "####"
  map_spread        | :map       | "spread"       | "##/##"
  map_rolled        | :map       | "rolled"       | "####"
  gold_heaped       | :gold      | "heaped"       | "#./##"
  gold_lined_up     | :gold      | "lined up"     | "###"
  books_piled       | :books     | "piled"        | "#./##"
  books_lined_up    | :books     | "lined up"     | "###"
  cheese_wheel      | :cheese    | "wheel"        | "#./##"
  cheese_wedges     | :cheese    | "wedges"       | "###"
  bread_whole       | :bread     | "whole"        | "###"
  bread_torn        | :bread     | "torn"         | "#./##"
  ingot_lying       | :ingot     | "lying"        | "##"
  ingot_upright     | :ingot     | "upright"      | "#/#"
  lantern_upright   | :lantern   | "upright"      | "#/#"
  lantern_lying     | :lantern   | "lying"        | "##"
  bottle_upright    | :bottle    | "upright"      | "#/#"
  bottle_lying      | :bottle    | "lying"        | "##"
  sock_upright      | :sock      | "upright"      | "#/#"
  sock_lying        | :sock      | "lying"        | "##"
  toadstool_upright | :toadstool | "upright"      | "#/#"
  toadstool_lying   | :toadstool | "lying"        | "##"
  eggs_lying        | :eggs      | "side by side" | "##"
  eggs_upright      | :eggs      | "stacked"      | "#/#"
}

// Every hollow is two cells in a line, so anything of that size fits in any of them.
pub const hollow_size = 2

const form_shapes: List<Shape> = Form.all.map(form => Shape.from_picture(form.picture))

pub fn Form.shape(self) -> read Shape {
  // An item covers the same number of cells in every form.
  claim result.cells.size == @item.size
  claim result.is_in_its_box()

  form_shapes[Int(self)]
}

pub fn Form.is_hollow(self) -> Bool { @picture.has('o') }

// The hollow cells, before any turn.
pub fn Form.hollow(self) -> List<Cell> {
  rows = @picture.split('/').list()
  @shape().cells.filter(cell => rows[cell.y][cell.x] == 'o')
}

pub fn Form.can_hold(self, item: Item) -> Bool {
  // The pot, the open boot and the pointed hat each hold a thing of two cells.
  claim result == ((@item == :pot or self is :boot_open | :hat_pointed) and item.size == 2)

  @is_hollow() and item.is_small() and item != @item
}

// The item's next form, which after the last is the first again.
pub fn Form.next(self) -> Form {
  forms = @item.forms()
  forms.first_where(form => Int(form) > Int(self)) else forms[0]
}

pub fn Item.forms(self) -> List<Form> { Form.all.filter(form => form.item == self) }

// The form that it has while it lies on the ground.
pub fn Item.usual_form(self) -> Form { @forms()[0] }

pub fn Item.is_small(self) -> Bool { @size <= hollow_size }

// Its name in the middle of a sentence.
pub fn Item.noun(self) -> Text { @label.lower_ascii() }
