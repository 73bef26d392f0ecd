// A piece is drawn on a tile, which shows exactly which cells it covers.
import ../art/art { Art }
import ../items { Form, Item }
import ../pieces { Piece }
import ./outlines { unit }

table tint(item: Item) -> Literal {
  :crown     => "#74409a"
  :mail      => "#48566b"
  :pot       => "#3e6a6c"
  :rope      => "#756034"
  :cloak     => "#75855a"
  :blanket   => "#8c5a4c"
  :boot      => "#8a7a58"
  :hat       => "#7d78a6"
  :flail     => "#5b5f68"
  :sausages  => "#a17a68"
  :map       => "#4c7290"
  :gold      => "#80642a"
  :books     => "#5f527c"
  :cheese    => "#64763c"
  :bread     => "#83573a"
  :ingot     => "#4d6083"
  :lantern   => "#8c5c2c"
  :bottle    => "#356058"
  :sock      => "#457a86"
  :toadstool => "#55703f"
  :eggs      => "#6a93a0"
}

// The top left corner of the piece's box is drawn at the origin.
pub view Tile(piece: Piece) {
  <path class="tile" d={outlines.path(piece.shape())} fill={tint(piece.item())}/>
  <g class="art" transform={turning(piece)}>
    <Art form={piece.form}/>
    if piece.inside is some(inside) { <Cutaway holder={piece.form} inside={inside}/> }
  </g>
}

// A piece by itself, in a frame that's at least 3 cells by 2, so that small things look small.
pub view Portrait(piece: Piece) {
  shape = piece.shape()
  (width, height) = (max(shape.width, 3) * unit, max(shape.height, 2) * unit)
  (left, top) = ((shape.width * unit - width) / 2, (shape.height * unit - height) / 2)

  <svg class="portrait" viewBox="{left} {top} {width} {height}" aria-hidden="true">
    <Tile piece={piece}/>
  </svg>
}

// A window into the hollow, with the contents showing through it.
view Cutaway(holder: Form, inside: Item) {
  [first, last] = holder.hollow() else panic("a hollow has two cells")
  (width, height) = ((last.x - first.x + 1) * unit, (last.y - first.y + 1) * unit)
  form = inside.forms().first_where(it => it.shape().width * unit == width)
    else panic("contents can be upright or lying")

  <g transform="translate({first.x * unit} {first.y * unit})">
    <rect class="cutaway" x="13" y="13" width={width - 26} height={height - 26} rx="26"/>
    <g transform="translate({width / 8} {height / 8}) scale(0.75)"><Art form={form}/></g>
  </g>
}

fn turning(piece: Piece) -> Text {
  (before, after) = (piece.form.shape(), piece.shape())
  to_origin = "translate({-before.width * unit / 2} {-before.height * unit / 2})"
  "translate({after.width * unit / 2} {after.height * unit / 2}) rotate({piece.turns * 90}) {to_origin}"
}
