import ./shapes { Cell }

test "every item has several forms, and no two look alike" {
  forms = each(Item.all).forms()
  expect forms.size >= 2
  expect Set.of(forms.map(form => form.shape().cells)).size == forms.size
}

test "however a form is turned, it covers as many different cells as its item's size" {
  form = each(Form.all)
  expect Set.of(form.shape().turned(each(0..4)).cells).size == form.item.size
}

// Two shapes like this can't hook round each other, so weight never flows in a circle.
test "however a form is turned, none of its columns has a gap, and each touches the next" {
  shape = each(Form.all).shape().turned(each(0..4))
  for x in 0..shape.width {
    rows = shape.cells.filter(cell => cell.x == x).map(cell => cell.y).sorted()
    expect rows[rows.size - 1] - rows[0] == rows.size - 1
    expect x == 0 or rows.any(y => shape.cells.has(Cell { x: x - 1, y }))
  }
}

test "a hollow has as many cells as whatever it can hold" {
  form = each(Form.all)
  for item in Item.all.filter(item => form.can_hold(item)) {
    expect form.hollow().size == item.size
  }
}

test "a thing of two cells is either upright or lying" {
  item = each(Item.all.filter(it => it.size == 2))
  expect item.forms().map(form => Text(form.picture)).sorted() == ["##", "#/#"]
}

test "a boot holds a bottle, but not bread, and not once it's folded" {
  expect Form.boot_open.can_hold(:bottle)
  expect not Form.boot_open.can_hold(:bread)
  expect not Form.boot_folded.can_hold(:bottle)
}

expect Form.blanket_folded.next() == :blanket_rolled
expect Form.blanket_bunched.next() == :blanket_folded
