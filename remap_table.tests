// Blocks 0 to 3 hold data, and 4 and 5 are spares.
fn small_table() -> RemapTable {
  RemapTable.new(Geometry { blocks: 4, spares: 2, pages_per_block: 8 }, id: 1)
}

fn RemapTable.replace(edit self, failed: PhysicalBlock) {
  remap = @begin(failed)
  @commit(take remap)
}

test "a block that was never remapped is its own location" {
  var remaps = small_table()
  remaps.replace(2)
  expect remaps.lookup(0) == 0 and remaps.lookup(1) == 1 and remaps.lookup(3) == 3
  expect remaps.lookup(4) is none
}

test "a block moves only when its remap is committed" {
  var remaps = small_table()
  remap = remaps.begin(2)
  expect remaps.lookup(2) == 2 and remaps.free_spares() == 1
  expect remaps.state(2) == :failing(2) and remaps.state(4) == :reserved(2)

  remaps.commit(take remap)
  expect remaps.lookup(2) == 4
  expect remaps.state(2) == :retired and remaps.state(4) == :serving(2)
}

test "a spare that fails is replaced and retired in its turn" {
  var remaps = small_table()
  remaps.replace(2)
  remaps.replace(4)
  expect remaps.lookup(2) == 5 and remaps.state(4) == :retired
  expect remaps.replace(5) fails :no_spare
  expect remaps.state(5) == :serving(2)
}

test "a canceled remap's spare is used again" {
  var remaps = small_table()
  first = remaps.begin(0)
  remaps.replace(1) catch _ { panic("there's a second spare") }
  remaps.cancel(take first)
  expect remaps.state(0) == :serving(0) and remaps.state(4) == :free

  remaps.replace(3)
  expect remaps.lookup(1) == 5 and remaps.lookup(3) == 4
}

test "a failure that's reported twice costs one spare" {
  var remaps = small_table()
  remap = remaps.begin(2)
  expect remaps.replace(2) fails :already_remapping
  remaps.commit(take remap)
  expect remaps.replace(2) fails :already_retired
  expect remaps.free_spares() == 1
}

test "only a block that holds data can be remapped" {
  var remaps = small_table()
  expect remaps.replace(5) fails :free_spare
  expect remaps.replace(6) fails :no_such_block
}
