fn Line.pop_all(edit self) -> List<Tag> {
  var tags = List<Tag>()
  while @peek() is some(tag) {
    tags.push(tag)
    @pop()
  }

  tags
}

test "a skipped tag keeps its place" {
  var line = Line.new(3)
  for tag in [Tag(2), 0, 1] { line.push(tag) }
  line.skip()
  expect line.peek() == 0
  line.pop()
  line.rewind()
  expect line.pop_all() == [2, 1]
}

test "skipped tags outlast many trips through the buffer" {
  var line = Line.new(4)
  for tag in [Tag(100), 101, 0] { line.push(tag) }
  line.skip()
  line.skip()
  for tag in Tag(1)..50 {
    line.push(tag)
    expect line.peek() == tag - 1
    line.pop()
  }

  line.rewind()
  expect line.pop_all() == [100, 101, 49]
}

test "a hurry reorders a full line, wherever it lies in the buffer and however much is skipped" {
  var line = Line.new(5)
  for _ in 0..each(0..=10) {
    line.push(9)
    line.pop()
  }

  for tag in [Tag(1), 2, 3, 4, 6] { line.push(tag) }
  for _ in 0..each(0..=5) { line.skip() }
  var whole = copy line
  line.hurry(4, tag => tag % 2 == 0)
  expect line.pop_all() == [2, 4, 1, 3, 6]
  whole.hurry(6, tag => tag == 6)
  expect whole.pop_all() == [6, 1, 2, 3, 4]
}
