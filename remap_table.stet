// Says where each logical block is stored, and what has become of each spare.

import ./blocks { Geometry, LogicalBlock, PhysicalBlock }

// What a physical block is being used for. During a remap, the block that still has the data is
// failing, and the spare that will replace it is reserved.
pub type BlockState =
  | serving(LogicalBlock)
  | failing(LogicalBlock)
  | reserved(LogicalBlock)
  | free
  | retired

// A remap that has begun. Its block's commands are held until it's committed or canceled, so it
// can't be dropped.
pub unique type Remap {
  pub readonly block: LogicalBlock,
  pub readonly failed: PhysicalBlock,
  pub readonly spare: PhysicalBlock,
  controller_number: u32,
} must finish

// A report of a retired block is just late, but a spare that's reported would still be put into
// service. A reserved spare's error has the failed block whose remap holds it.
pub type RemapError =
  | no_such_block
  | already_retired
  | reserved_spare(PhysicalBlock)
  | free_spare
  | already_remapping
  | no_spare

RemapError is Shown {
  fn text(self) -> Text {
    match self {
      :no_such_block => "the array has no such block"
      :already_retired => "the block is already retired"
      :reserved_spare(failed) => "the block is the spare that's reserved for block {failed}"
      :free_spare => "the block is a free spare"
      :already_remapping => "the block is already being remapped"
      :no_spare => "there are no free spares left"
    }
  }
}

// As in a RemapError, a reserved spare's error has the failed block whose remap holds it.
pub type RetireError = no_such_block | already_retired | reserved_spare(PhysicalBlock) | holds_data

RetireError is Shown {
  fn text(self) -> Text {
    match self {
      :no_such_block => "the array has no such block"
      :already_retired => "the block is already retired"
      :reserved_spare(failed) => "the block is the spare that's reserved for block {failed}"
      :holds_data => "the block holds data"
    }
  }
}

// Why a first boot's list is refused: its lowest block outside the array, or else how many more
// good spares it would take.
pub type FirstBootError = no_such_block(PhysicalBlock) | too_few_spares(Size)

FirstBootError is Shown {
  fn text(self) -> Text {
    match self {
      :no_such_block(block) => "the array has no block {block}"
      :too_few_spares(missing) => "the array is short of good spares by {missing}"
    }
  }
}

pub type Spare = free | reserved(LogicalBlock) | used(LogicalBlock) | retired

// Whether a table could have these spares: each block that they name is in the array, and is in at
// most one of them, with at most one more reserved for it.
pub spec fn is_valid(spares: [Spare], blocks: u32) -> Bool {
  every i, spare in spares {
    if spare is :reserved(block) | :used(block) {
      u32(block) < blocks and every j in 0..i { spares[j] != spare }
    }
  }
}

// Gives the answer that is_valid specifies, in one pass.
pub fn compute_is_valid(spares: [Spare], blocks: u32) -> Bool {
  require spares.size < 1 << 32
  claim result == is_valid(spares, blocks)

  var seen = Set<Spare>()
  for at, spare in spares {
    invariant every other: Spare {
      seen.has(other) == (other is :reserved(_) | :used(_) and spares[..at].has(other))
    }

    if spare is :reserved(block) | :used(block) {
      if u32(block) >= blocks or seen.has(spare) { return false }
      seen.add(spare)
    }
  }

  true
}

pub type RemapTable {
  // Tells this table's remaps from another's, which may well have the same three blocks.
  pub readonly controller_number: u32,
  // These two are flat lists by logical block, so that a command needs just one load from each.
  locations: List<PhysicalBlock>,
  remapping: List<Bool>,
  // The first of these is the physical block whose number is locations.size.
  pub readonly spares: List<Spare>,
  // The search for a free spare starts here.
  first_free: Size,
}
  claim @remapping.size == @locations.size and @locations.size + @spares.size <= 1 << 32
  claim @first_free <= @spares.size and every i in 0..@first_free { @spares[i] is not :free }
  // A block is at home, or else in a spare that knows it.
  claim every block, location in @locations {
    Int(location) == block
      or (@locations.size <= Int(location) < @locations.size + @spares.size
        and @spares[Int(location) - @locations.size] is :used(user)
        and Int(user) == block)
  }
  claim every i, spare in @spares {
    if spare is :used(user) {
      Int(user) < @locations.size and Int(@locations[Int(user)]) == @locations.size + i
    }
  }
  // A spare is reserved only for a block that's being remapped, and no block has two.
  claim every spare in @spares {
    if spare is :reserved(user) { @is_remapping(user) }
  }
  claim every i, spare in @spares {
    if spare is :reserved(_) {
      every j in 0..i { @spares[j] != spare }
    }
  }
  // So the spares alone say which blocks are being remapped, and an image needs nothing else.
  claim every block: LogicalBlock {
    if @is_remapping(block) { @spares.has(:reserved(block)) }
  }
  // A table never disowns a remap that it began.
  claim every method { @controller_number == old @controller_number }
  // Retirement is for good.
  claim every method {
    every block: PhysicalBlock {
      if (old self).state(block) == :retired { @state(block) == :retired }
    }
  }

pub fn RemapTable.new(geometry: Geometry, controller_number: u32) -> RemapTable {
  claim every block: LogicalBlock {
    result.lookup(block)
      == if u32(block) < geometry.blocks { PhysicalBlock(u32(block)) } else { none }
  }

  RemapTable {
    controller_number,
    locations: List.filled_by(geometry.blocks, block => PhysicalBlock(u32(block))),
    remapping: List.filled(geometry.blocks, false),
    spares: List.filled(geometry.spares, Spare.free),
    first_free: 0,
  }
}

// Whether each spare that's in use has only retired spares and lower blocks below it.
pub spec fn RemapTable.is_filled_in_order(self) -> Bool {
  every i, spare in @spares {
    if spare is :used(block) {
      every j in 0..i {
        @spares[j] is :retired or (@spares[j] is :used(other) and other < block)
      }
    }
  }
}

// Returns a first boot's bad blocks, each once and lowest first, if the array can do without them.
pub fn check_bad_blocks(listed: [PhysicalBlock], geometry: Geometry) -> List<PhysicalBlock>
    fails FirstBootError {
  spec end = Int(geometry.blocks) + geometry.spares
  claim (fails :no_such_block(_)) == any block in listed { Int(block) >= end }
  claim if succeeds { can_do_without(result, geometry) }
  claim if succeeds {
    every block: PhysicalBlock { result.has(block) == listed.has(block) }
  }

  var bad = copy listed
  bad.sort()
  bad.dedup()
  if bad.first_where(block => Int(block) >= Int(geometry.blocks) + geometry.spares) is some(block) {
    fail :no_such_block(block)
  }

  // Each one costs a spare, whether it is one or needs one.
  if bad.size > geometry.spares { fail :too_few_spares(bad.size - geometry.spares) }
  bad
}

pub spec fn can_do_without(bad: [PhysicalBlock], geometry: Geometry) -> Bool {
  bad.size <= geometry.spares and every i, block in bad {
    Int(block) < Int(geometry.blocks) + geometry.spares and every j in 0..i { bad[j] < block }
  }
}

// Makes a new array's table, with each bad block retired. Those that aren't spares get the good
// spares, both lowest first.
pub fn RemapTable.first_boot(
  bad: [PhysicalBlock],
  geometry: Geometry,
  controller_number: u32,
) -> RemapTable {
  proved require can_do_without(bad, geometry)
  claim never panics
  claim result.controller_number == controller_number
    and result.is_for(geometry)
    and result.is_filled_in_order()
  claim every block: PhysicalBlock {
    (result.state(block) == :retired) == bad.has(block)
      and result.state(block) is not some(:failing(_))
  }

  var table = RemapTable.new(geometry, controller_number)
  homes = bad.partition_point(block => u32(block) < geometry.blocks)
  for at, spare in bad[homes..] {
    invariant table.controller_number == controller_number
      and table.is_for(geometry)
      and table.free_spares() == geometry.spares - at
    invariant every block: PhysicalBlock {
      (table.state(block) == :retired) == bad[homes..homes + at].has(block)
    }

    // No block has moved yet, so the next loop starts with its spares in order.
    invariant every each in table.spares { each is :free | :retired }

    table.retire_spare(spare) catch _ { panic("each spare is listed once") }
  }

  for at, home in bad[..homes] {
    invariant table.controller_number == controller_number
      and table.is_for(geometry)
      and table.free_spares() >= homes - at
    invariant every block: PhysicalBlock {
      (table.state(block) == :retired) == (bad[homes..].has(block) or bad[..at].has(block))
    }

    invariant every each in table.spares { each is not :reserved(_) }
    invariant every each in table.spares {
      if each is :used(user) { bad[..at].has(PhysicalBlock(u32(user))) }
    }

    invariant table.is_filled_in_order()

    remap = table.begin(home) catch _ { panic("each block is listed once, and has a spare") }
    table.commit(take remap)
  }

  table
}

// Rebuilds the table that had these spares.
pub fn RemapTable.restore(
  take spares: List<Spare>,
  blocks: u32,
  controller_number: u32,
) -> RemapTable {
  proved require is_valid(spares, blocks), blocks + spares.size <= 1 << 32
  claim result.spares == old spares
    and result.controller_number == controller_number
    and result.locations.size == blocks

  var locations = List.filled_by(blocks, block => PhysicalBlock(u32(block)))
  var remapping = List.filled(blocks, false)
  for position, spare in spares {
    match spare {
      :used(block) => locations[Int(block)] = PhysicalBlock(u32(blocks + position))
      :reserved(block) => remapping[Int(block)] = true
      :free | :retired => {}
    }
  }

  RemapTable { controller_number, locations, remapping, spares, first_free: 0 }
}

// Makes a Remap for each reserved spare, lowest failed block first. Call it just once, on a table
// that's been restored, or a remap could be ended twice.
pub fn RemapTable.reopen_remaps(self) -> List<Remap> {
  claim every remap in result { @has_begun(remap) }
  claim every i in 1..result.size { result[i - 1].failed < result[i].failed }
  claim every block: PhysicalBlock {
    if @state(block) is some(:failing(_)) {
      any remap in result { remap.failed == block }
    }
  }

  var remaps = List<Remap>()
  for position, spare in @spares {
    invariant every remap in remaps {
      @has_begun(remap) and Int(remap.spare) < @locations.size + position
    }

    invariant every i, remap in remaps {
      every j in 0..i { remaps[j].failed != remap.failed }
    }

    invariant every i in 0..position {
      if @spares[i] is :reserved(block) {
        any remap in remaps { remap.block == block }
      }
    }

    if spare is :reserved(block) {
      reserved = PhysicalBlock(u32(@locations.size + position))
      remaps.push(Remap {
        block,
        failed: @locations[Int(block)],
        spare: reserved,
        controller_number: @controller_number,
      })
    }
  }

  remaps.sort_by(remap => remap.failed)
  take remaps
}

pub spec fn RemapTable.is_for(self, geometry: Geometry) -> Bool {
  @locations.size == geometry.blocks and @spares.size == geometry.spares
}

// Returns none if the array has no such block.
pub fn RemapTable.lookup(self, block: LogicalBlock) -> PhysicalBlock? {
  try @locations.get(Int(block))
}

pub fn RemapTable.is_remapping(self, block: LogicalBlock) -> Bool {
  @remapping.get(Int(block)) == true
}

// Returns none if the array has no such block.
pub fn RemapTable.state(self, block: PhysicalBlock) -> BlockState? {
  if Int(block) < @locations.size {
    if @locations[Int(block)] != block { return :retired }
    return @state_of_holder(LogicalBlock(u32(block)))
  }

  match try @spares.get(Int(block) - @locations.size) {
    :free => :free
    :reserved(user) => :reserved(user)
    :used(user) => @state_of_holder(user)
    :retired => :retired
  }
}

// The state of whichever physical block holds this one.
fn RemapTable.state_of_holder(self, block: LogicalBlock) -> BlockState {
  if @is_remapping(block) { :failing(block) } else { :serving(block) }
}

pub fn RemapTable.free_spares(self) -> Size { @spares.count(spare => spare is :free) }

// Whether the remap is under way in this table, and not in some other.
pub fn RemapTable.has_begun(self, remap: Remap) -> Bool {
  remap.controller_number == @controller_number
    and @state(remap.failed) == :failing(remap.block)
    and @state(remap.spare) == :reserved(remap.block)
}

// Reserves the lowest free spare to replace a block that has failed.
pub fn RemapTable.begin(edit self, failed: PhysicalBlock) -> Remap fails RemapError {
  claim succeeds == ((old self).state(failed) is some(:serving(_)) and (old self).free_spares() > 0)
  claim if fails { identical(self, old self) }
  claim if succeeds {
    result.failed == failed and @has_begun(result) and (old self).state(result.spare) == :free
  }

  claim if succeeds {
    every other: PhysicalBlock {
      other == failed or other == result.spare or @state(other) == (old self).state(other)
    }
  }

  claim every block: LogicalBlock { @lookup(block) == (old self).lookup(block) }

  state = @state(failed) else fail :no_such_block
  block = match state {
    :serving(user) => user
    :failing(_) => fail :already_remapping
    :retired => fail :already_retired
    :reserved(user) => fail :reserved_spare(@locations[Int(user)])
    :free => fail :free_spare
  }

  offset = @spares[@first_free..].find(:free) else fail :no_spare
  position = @first_free + offset
  @spares[position] = :reserved(block)
  @first_free = position + 1
  @remapping[Int(block)] = true
  Remap {
    block,
    failed,
    spare: PhysicalBlock(u32(@locations.size + position)),
    controller_number: @controller_number,
  }
}

// Moves the block to its spare, and retires the one that failed.
pub fn RemapTable.commit(edit self, take remap: Remap) {
  require @has_begun(remap)
  claim @state(old remap.failed) == :retired
  claim @state(old remap.spare) == :serving(old remap.block)
  claim every other: PhysicalBlock {
    other == old remap.failed
      or other == old remap.spare
      or @state(other) == (old self).state(other)
  }

  claim every block: LogicalBlock {
    @lookup(block)
      == if block == old remap.block { old remap.spare } else { (old self).lookup(block) }
  }

  Remap { block, failed, spare, .. } = take remap
  if Int(failed) >= @locations.size { @spares[Int(failed) - @locations.size] = :retired }
  @spares[Int(spare) - @locations.size] = :used(block)
  @locations[Int(block)] = spare
  @remapping[Int(block)] = false
}

// Leaves the block where it was, and frees its spare.
pub fn RemapTable.cancel(edit self, take remap: Remap) {
  require @has_begun(remap)
  claim @state(old remap.failed) == :serving(old remap.block)
  claim @state(old remap.spare) == :free
  claim every other: PhysicalBlock {
    other == old remap.failed
      or other == old remap.spare
      or @state(other) == (old self).state(other)
  }

  claim every block: LogicalBlock { @lookup(block) == (old self).lookup(block) }

  Remap { block, spare, .. } = take remap
  position = Int(spare) - @locations.size
  @spares[position] = :free
  @first_free = min(@first_free, position)
  @remapping[Int(block)] = false
}

pub fn RemapTable.retire_spare(edit self, spare: PhysicalBlock) fails RetireError {
  state = @state(spare) else fail :no_such_block
  match state {
    :free => @spares[Int(spare) - @locations.size] = :retired
    :retired => fail :already_retired
    :reserved(user) => fail :reserved_spare(@locations[Int(user)])
    :serving(_) | :failing(_) => fail :holds_data
  }
}
