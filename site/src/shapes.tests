fn looks_like(shape: Shape, picture: Str) -> Bool {
  other = Shape.from_picture(picture)
  (shape.width, shape.height) == (other.width, other.height)
    and Set.of(shape.cells) == Set.of(other.cells)
}

test "a picture is read row by row" {
  shape = Shape.from_picture(".#/##")
  expect shape.cells == [Cell { x: 1, y: 0 }, Cell { x: 0, y: 1 }, Cell { x: 1, y: 1 }]
}

test "a shape turns clockwise" {
  boot = Shape.from_picture("#./#./##")
  expect looks_like(boot.turned(0), "#./#./##")
  expect looks_like(boot.turned(1), "###/#..")
  expect looks_like(boot.turned(2), "##/.#/.#")
  expect looks_like(boot.turned(3), "..#/###")
}
