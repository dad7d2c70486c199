// Blocks 0 to 3 hold data, and 4 and 5 are spares.
fn small_table() -> RemapTable {
  RemapTable.new(Geometry { blocks: 4, spares: 2, pages_per_block: 8 }, controller_number: 1)
}

fn RemapTable.replace(edit self, failed: PhysicalBlock) {
  remap = @begin(failed)
  @commit(take remap)
}

test "a block that was never remapped is its own location" {
  var table = small_table()
  table.replace(2)
  expect table.lookup(0) == 0 and table.lookup(1) == 1 and table.lookup(3) == 3
  expect table.lookup(4) is none
}

test "a block moves only when its remap is committed" {
  var table = small_table()
  remap = table.begin(2)
  expect table.lookup(2) == 2 and table.free_spares() == 1
  expect table.state(2) == :failing(2) and table.state(4) == :reserved(2)

  table.commit(take remap)
  expect table.lookup(2) == 4
  expect table.state(2) == :retired and table.state(4) == :serving(2)
}

test "a spare that fails is replaced and retired in its turn" {
  var table = small_table()
  table.replace(2)
  table.replace(4)
  expect table.lookup(2) == 5 and table.state(4) == :retired
  expect table.replace(5) fails :no_spare
  expect table.state(5) == :serving(2)
}

test "a canceled remap's spare is used again" {
  var table = small_table()
  first = table.begin(0)
  table.replace(1) catch _ { panic("there's a second spare") }
  table.cancel(take first)
  expect table.state(0) == :serving(0) and table.state(4) == :free

  table.replace(3)
  expect table.lookup(1) == 5 and table.lookup(3) == 4
}

test "a failure that's reported twice costs one spare" {
  var table = small_table()
  remap = table.begin(2)
  expect table.replace(2) fails :already_remapping
  table.commit(take remap)
  expect table.replace(2) fails :already_retired
  expect table.free_spares() == 1
}

test "only a block that holds data can be remapped" {
  var table = small_table()
  expect table.replace(5) fails :free_spare
  expect table.replace(6) fails :no_such_block
}
