// The side view of a bag: the canvas and leather, the pieces, and the weight that passes between
// them.
import ../bags { Bag, Room }
import ../loads { Loads, Pounds, Press }
import ../pieces { Piece }
import ./outlines { unit }
import ./tiles { Tile }
import ../items { Item }

// `held` is highlighted, and `misfit` is drawn over the rest, as a piece that there's no room for.
// `marked` has the things that are to be taken out.
pub view Backpack(bag: Bag, held: Item? = none, misfit: Piece? = none, marked: [Item] = []) {
  // The bag lists its pieces by how it was packed. In the cards' order, a packing is always drawn
  // the same way, and a move or a preview doesn't shuffle the page's elements.
  live pieces = bag.pieces.sorted_by(it => Int(it.item()))
  live borne = Loads(bag)
  live held_piece = if held is some(item) { bag.piece_of(item) } else { none }
  live held_presses = @borne.presses.filter(press => @held_piece is some(it) and press.touches(it))

  <svg
    class="backpack"
    viewBox="-85 -125 {bag.room.width * unit + 170} {bag.room.height * unit + 185}"
  >
    <Canvas room={bag.room}/>
    for piece in @pieces key piece.item() {
      <g
        class="piece"
        class.held={held == piece.item()}
        class.lifted={misfit?.item() == piece.item()}
        class.overloaded={@borne.crushes(piece.item())}
        data-item={piece.item().name}
        style.translate="{piece.at.x * unit}px {piece.at.y * unit}px"
      >
        <Tile piece={piece}/>
      </g>
    }
    for item in marked { <Mark item={item} bag={bag}/> }
    for press in @borne.presses key (press.cell.x, press.cell.y) {
      <Arrow press={press} is_held={@held_presses.has(press)}/>
    }
    for piece in @pieces key piece.item() {
      <Tag
        piece={piece}
        load={@borne.reaching(piece.item())}
        is_over={@borne.crushes(piece.item())}
      />
    }
    if misfit is some(piece) {
      <g class="misfit" transform="translate({piece.at.x * unit} {piece.at.y * unit})">
        <Tile piece={piece}/>
      </g>
    }
    for press in @held_presses key (press.cell.x, press.cell.y) { <LargeArrow press={press}/> }
  </svg>
}

view Canvas(room: Room) {
  (width, height) = (room.width * unit, room.height * unit)

  <g class="canvas">
    <ellipse class="shadow" cx={width / 2} cy={height + 42} rx={width / 2 + 80} ry="18"/>
    <Flap width={width}/>
    <Pocket x={-78} y={height - 200}/>
    <Pocket x={width + 8} y={height - 200}/>
    <rect class="cloth" x="-32" y="-26" width={width + 64} height={height + 66} rx="42"/>
    <path class="leather" d="M-32 {height - 50}h{width + 64}v48q0 44 -42 44H10q-42 0 -42 -44z"/>
    <rect class="stitch" x="-18" y="-14" width={width + 36} height={height + 38} rx="30"/>
    <rect class="lining" x="-4" y="-4" width={width + 8} height={height + 8} rx="18"/>
    <rect class="cells" width={width} height={height}/>
    for i, cell in room.cells() key i {
      <rect
        class="cell"
        x={cell.x * unit + 4}
        y={cell.y * unit + 4}
        width="92"
        height="92"
        rx="13"
      />
    }
  </g>
}

view Flap(width: Int) {
  <path class="leather" d="M-20 0Q-24 -92 60 -96H{width - 60}Q{width + 24} -92 {width + 20} 0z"/>
  <path class="stitch" d="M-4 -24Q0 -80 62 -82H{width - 62}Q{width} -80 {width + 4} -24"/>
  for x in [width / 4, width * 3 / 4] {
    <g transform="translate({x} 0)">
      <path class="strap" d="M-15 -20V-108q15 -22 30 0V-20z"/>
      <rect class="buckle" x="-20" y="-76" width="40" height="30" rx="7"/>
      <path class="buckle" d="M0 -76v18"/>
    </g>
  }
}

view Pocket(x: Int, y: Int) {
  <g transform="translate({x} {y})">
    <rect class="cloth" width="70" height="190" rx="26"/>
    <path class="leather" d="M-2 18q0 -24 24 -24h26q24 0 24 24v34q-37 26 -74 0z"/>
  </g>
}

// Stripes over the cells where the item is seen, and a badge in the first of them.
view Mark(item: Item, bag: Bag) {
  cells = bag.room.cells().filter(cell => bag.item_at(cell) == item)
  first = cells.min_by(it => (it.y, it.x)) else return

  <g class="mark" data-item={item.name} aria-hidden="true">
    for cell in cells key (cell.x, cell.y) {
      <rect
        x={cell.x * unit + 3}
        y={cell.y * unit + 3}
        width="94"
        height="94"
        rx="14"
        fill="url(#stripes)"
      />
    }
    <g transform="translate({first.x * unit + 32} {first.y * unit + 28})">
      <circle r="23"/>
      <path d="M0 13V-12M-11 -2L0 -13L11 -2"/>
    </g>
  </g>
}

view Arrow(press: Press, is_held: Bool) {
  (x, y) = (press.cell.x * unit + 78, press.cell.below().y * unit)

  <g class="arrow" class.held={is_held} transform="translate({x} {y})" aria-hidden="true">
    <path d="M-18 -17h36v19l-18 15l-18 -15z"/>
    <text y="2" class.long={press.amount.figure().size > 3}>{press.amount.figure()}</text>
  </g>
}

// On a phone, this replaces an arrow of the held thing. It's drawn last, so that a misfit can't
// hide it. It keeps to its own column, and to the band between one row's tags and the next's.
view LargeArrow(press: Press) {
  (x, y) = (press.cell.x * unit + unit / 2, press.cell.below().y * unit)

  <g class="arrow large" transform="translate({x} {y})" aria-hidden="true">
    <path d="M-42 -8h84v38l-42 16l-42 -16z"/>
    <text y="26">{press.amount.figure()}</text>
  </g>
}

// The tag is in the lowest cell on the left, where no arrow is drawn.
view Tag(piece: Piece, load: Pounds, is_over: Bool) {
  cell = piece.cells().min_by(it => (-it.y, it.x)) else panic("a piece has cells")
  words = "{load.figure()}/{piece.item().limit}"
  width = words.size * 9 + 12

  <g
    class="tag"
    class.overloaded={is_over}
    data-item={piece.item().name}
    style.translate="{cell.x * unit + 5}px {cell.y * unit + 60}px"
  >
    <rect width={width} height="23" rx="8"/>
    <text x={width / 2} y="17">{words}</text>
  </g>
}
