// A piece is drawn on a tile, which shows exactly which cells it covers.
import ../pieces { Piece }
import ./outlines

pub view Tile(piece: Piece) {
  <path class="tile" d={outlines.path(piece.shape())} fill="tan"/>
}
