fn Line.pop_all(edit self) -> List<Tag> {
  var tags = List<Tag>()
  while @peek() is some(tag) {
    tags.push(tag)
    @pop()
  }

  tags
}

test "a skipped tag keeps its place" {
  var line = Line.new(3)
  for tag in [Tag(2), 0, 1] { line.push(tag) }
  line.skip()
  expect line.peek() == 0
  line.pop()
  line.rewind()
  expect line.pop_all() == [2, 1]
}

test "skipped tags outlast many trips through the buffer" {
  var line = Line.new(4)
  for tag in [Tag(100), 101, 0] { line.push(tag) }
  line.skip()
  line.skip()
  for tag in Tag(1)..50 {
    line.push(tag)
    expect line.peek() == tag - 1
    line.pop()
  }

  line.rewind()
  expect line.pop_all() == [100, 101, 49]
}
