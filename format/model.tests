fn parsed(bytes: [u8]) -> Model? {
  var input = cursor.new(bytes)
  Model.parse(edit input)
}

test "a model is read back as it was written" (model: Model) {
  var bytes = List<u8>()
  model.put(edit bytes)
  expect parsed(bytes) == if model.leaders.is_empty() { Model { own: model.own } } else { model }
}

test "numbers that are out of range are refused" {
  expect parsed([0, 0, 1, 5, 3, 2, 24, 0, 0]) is not none
  expect parsed([0, 0, 1, 5, 3, 2, 25, 0, 0]) is none
  expect parsed([0, 0, 1, 5, 3, 0x80, 0x80, 1, 0, 0, 0]) is none
  expect parsed([31, 0, 0]) is none
  expect parsed([0, 9]) is none
  expect parsed([0, 1, 0x80, 8, 0]) is none
  expect parsed([0, 0, 9]) is none
}
