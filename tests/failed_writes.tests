// Runs firmware on a simulated flash array whose writes fail in flight, and checks that the host
// sees what it would have on a perfect array.

import remapper {
  Command, Controller, Geometry, LogicalBlock, Operation, PhysicalBlock, Receipt, Remap, Tag,
  Transfer,
}

const geometry = Geometry { blocks: 100, spares: 4, pages_per_block: 64 }
const queue_depth: u32 = 8

// A page that isn't here has never been written.
type Pages = Map<u32, Text>

fn page_numbers(command: Command) -> List<u32> {
  List.filled_by(command.page_count, i => command.first_page + u32(i))
}

fn read_pages(pages: Pages, command: Command) -> List<Text> {
  page_numbers(command).map(page => pages.get(page) else "")
}

fn write_pages(edit pages: Pages, command: Command, text: Str) {
  for page in page_numbers(command) { pages[page] = text }
}

// A command that has ended, with what it read.
data Outcome { transfer: Transfer, read: List<Text> }

unique type Repair { remap: Remap }

unique type Rig {
  controller: Controller,
  // These are by physical block.
  flash: List<Pages> = List.filled(Int(geometry.blocks) + geometry.spares, Pages()),
  running: List<Transfer> = [],
  // What each tag's write stores.
  texts: List<Text> = List.filled(queue_depth, ""),
  repairs: List<Repair> = [],
  storing: Receipt? = none,
  // The commands that the host has been told succeeded.
  told: List<Outcome> = [],
}

fn Rig.new() -> Rig {
  controller = Controller.first_boot(geometry, queue_depth, number: 0, bad_blocks: []) catch e {
    panic("{e}")
  }

  var rig = Rig { controller }
  rig.save()
  rig.confirm()
  take rig
}

fn Rig.submit(edit self, tag: Tag, command: Command, text: Str = "") {
  @texts[tag] = text
  @controller.submit(tag, command) catch e { panic("{e}") }
}

fn Rig.dispatch(edit self) -> Bool {
  transfer = @controller.dispatch() else return false
  @running.push(transfer)
  true
}

// The flash runs a block's oldest transfer. A write that fails leaves garbage in its pages.
fn Rig.run(edit self, address: PhysicalBlock, is_failure: Bool = false) {
  at = @running.find_where(transfer => transfer.address == address) else return
  transfer = @running.remove(at)
  edit pages = @flash[Int(address)]
  match transfer.command.operation {
    :read => @end(Outcome { transfer, read: read_pages(pages, transfer.command) }, false)
    :write => {
      write_pages(
        edit pages,
        transfer.command,
        if is_failure { "garbage" } else { @texts[transfer.tag] },
      )
      @end(Outcome { transfer, read: [] }, is_failure)
    }
  }
}

// What firmware does when the flash ends a transfer.
fn Rig.end(edit self, take outcome: Outcome, is_failed_write: Bool) {
  Transfer { tag, command, address } = outcome.transfer
  if is_failed_write { @report(address) }
  @controller.complete(tag) catch e { panic("{e}") }
  if is_failed_write {
    @controller.submit(tag, command) catch e { panic("{e}") }
    @controller.hurry(tag) catch e { panic("{e}") }
  } else {
    @told.push(outcome)
  }
}

fn Rig.report(edit self, failed: PhysicalBlock) {
  remap = @controller.begin_remap(failed) catch e {
    if e is :already_remapping { return }
    panic("{e}")
  }

  @repairs.push(Repair { remap: take remap })
}

// Copies and commits the oldest repair, or sends it to the back if it has to wait.
fn Rig.advance(edit self) {
  if @repairs.is_empty() { return }
  Repair { remap } = @repairs.remove(0)
  match @controller.start_copy(take remap) {
    :waiting(unfinished) => @repairs.push(Repair { remap: take unfinished })
    :go_ahead(go_ahead) => {
      @flash[Int(go_ahead.to())] = @flash[Int(go_ahead.from())]
      @controller.commit(take go_ahead)
    }
  }
}

fn Rig.save(edit self) {
  if @storing is not none or not @controller.is_save_due() { return }
  var bytes = List.filled(remapper.image_size(geometry), u8(0))
  @storing = @controller.save(edit bytes) catch e { panic("{e}") }
}

fn Rig.confirm(edit self) {
  receipt = @storing.take() else return
  @controller.confirm(receipt)
}

// Runs every command that can start.
fn Rig.run_all(edit self) {
  while @dispatch() {}
  while @running.first() is some(oldest) { @run(oldest.address) }
}

fn Rig.discard(take self) {
  Rig { repairs, .. } = take self
  for _ in take repairs { panic("a remap never ended") }
}

fn first_page_of(block: LogicalBlock, operation: Operation) -> Command {
  Command { operation, block, first_page: 0, page_count: 1 }
}

test "a write that fails in flight keeps its place, ahead of a read and a newer write" {
  var rig = Rig.new()
  others = Command { operation: :write, block: 2, first_page: 1, page_count: 63 }
  rig.submit(3, others, "as it was")
  rig.run_all()
  rig.told.clear()

  rig.submit(0, first_page_of(2, :write), "old")
  expect rig.dispatch()
  rig.submit(1, first_page_of(2, :read))
  rig.submit(2, first_page_of(2, :write), "new")
  rig.run(2, is_failure: true)
  rig.advance()
  rig.save()
  expect rig.told == [] and not rig.dispatch()

  rig.confirm()
  rig.run_all()
  expect rig.told.map(outcome => outcome.transfer.tag) == [0, 1, 2]
  expect rig.told[1].transfer.address == 100 and rig.told[1].read == ["old"]
  expect rig.flash[100][0] == "new"
  expect read_pages(rig.flash[100], others) == List.filled(63, "as it was")
  rig.discard()
}
