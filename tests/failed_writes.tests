// Follows README.md's steps on a simulated flash array whose writes fail in flight, and checks that
// the host sees what it would have on a perfect array.

import random
import remapper {
  Command, Controller, LogicalBlock, Operation, PhysicalBlock, Receipt, Remap, Tag, Transfer,
}
import ./helpers { save, usual_geometry }

const queue_depth: u32 = 8

// A page that isn't here has never been written.
type Pages = Map<u32, Text>

fn page_numbers(command: Command) -> List<u32> {
  List.filled_by(command.page_count, i => command.first_page + u32(i))
}

fn read_pages(pages: Pages, command: Command) -> List<Text> {
  page_numbers(command).map(page => pages.get(page) else "")
}

fn write_pages(edit pages: Pages, command: Command, text: Str) {
  for page in page_numbers(command) { pages[page] = text }
}

// A command that has ended, with what it read.
data Outcome { transfer: Transfer, read: List<Text> }

// What firmware remembers of an image that it has saved.
data Snapshot {
  receipt: Receipt,
  // Where a restart from this image would look for each block.
  places: List<PhysicalBlock?>,
  // The kept commands whose moves it's the first to have.
  kept: List<Outcome>,
}

// Keeps a failed write, and the commands that were in flight behind it, in the order they started.
unique type Recovery { remap: Remap, kept: List<Outcome> = [] }

unique type Rig {
  controller: Controller,
  // These are by physical block.
  flash: List<Pages> = List.filled(Int(usual_geometry.blocks) + usual_geometry.spares, Pages()),
  running: List<Transfer> = [],
  // What each tag's write stores.
  texts: List<Text> = List.filled(queue_depth, ""),
  recoveries: List<Recovery> = [],
  // The kept commands whose moves are committed, but in no image yet.
  unsaved: List<Outcome> = [],
  storing: Snapshot? = none,
  confirmed: Snapshot? = none,
  // The commands that the host has been told succeeded, and those that it's been told failed.
  told: List<Outcome> = [],
  failed: List<Tag> = [],
}

fn Rig.new() -> Rig {
  controller = Controller.first_boot(
    usual_geometry,
    queue_depth,
    number: 0,
    bad_blocks: [],
  ) catch e {
    panic("{e}")
  }

  var rig = Rig { controller }
  rig.save()
  rig.confirm()
  take rig
}

fn Rig.submit(edit self, tag: Tag, command: Command, text: Str = "") {
  @texts[tag] = text
  @controller.submit(tag, command) catch e { panic("{e}") }
}

fn Rig.dispatch(edit self) -> Bool {
  transfer = @controller.dispatch() else return false
  @running.push(transfer)
  true
}

// The flash runs a block's oldest transfer. A write that fails leaves garbage in its pages.
fn Rig.run(edit self, address: PhysicalBlock, is_failure: Bool = false) {
  at = @running.find_where(transfer => transfer.address == address) else return
  transfer = @running.remove(at)
  edit pages = @flash[Int(address)]
  match transfer.command.operation {
    :read => @end(Outcome { transfer, read: read_pages(pages, transfer.command) }, false)
    :write => {
      write_pages(
        edit pages,
        transfer.command,
        if is_failure { "garbage" } else { @texts[transfer.tag] },
      )
      @end(Outcome { transfer, read: [] }, is_failure)
    }
  }
}

// Steps 1 and 2: what firmware does when the flash ends a transfer.
fn Rig.end(edit self, take outcome: Outcome, is_failed_write: Bool) {
  Transfer { tag, address, .. } = outcome.transfer
  if is_failed_write { @report(address) }
  @controller.complete(tag) catch e { panic("{e}") }
  match @recoveries.find_where(recovery => recovery.remap.failed == address) {
    some(at) if is_failed_write or not @recoveries[at].kept.is_empty() =>
      @recoveries[at].kept.push(outcome)
    else => if is_failed_write { @failed.push(tag) } else { @told.push(outcome) }
  }
}

fn Rig.report(edit self, failed: PhysicalBlock, take kept: List<Outcome> = []) {
  remap = @controller.begin_remap(failed) catch e {
    if e is not :already_remapping | :no_spare { panic("{e}") }
    for outcome in kept { @failed.push(outcome.transfer.tag) }
    return
  }

  @recoveries.push(Recovery { remap: take remap, kept })
}

// The oldest recovery's spare goes bad, so it begins again with another.
fn Rig.replace_spare(edit self) {
  if @recoveries.is_empty() { return }
  Recovery { remap, kept } = @recoveries.remove(0)
  failed = remap.failed
  spare = remap.spare
  @controller.cancel(take remap)
  @controller.retire_spare(spare) catch e { panic("{e}") }
  @report(failed, kept)
}

// Steps 3 and 4, for the oldest recovery. It goes to the back if it has to wait.
fn Rig.advance(edit self) {
  if @recoveries.is_empty() { return }
  Recovery { remap, kept } = @recoveries.remove(0)
  match @controller.start_copy(take remap) {
    :waiting(unfinished) => @recoveries.push(Recovery { remap: take unfinished, kept })
    :go_ahead(go_ahead) => {
      var pages = @flash[Int(go_ahead.from())]
      for page, text in @redo(kept) { pages[page] = text }
      @flash[Int(go_ahead.to())] = pages
      @controller.commit(take go_ahead)
    }
  }
}

// Corrects the kept reads, and returns the pages that the kept writes cover.
fn Rig.redo(edit self, take kept: List<Outcome>) -> Pages {
  var written = Pages()
  for edit outcome in kept {
    Transfer { tag, command, .. } = outcome.transfer
    match command.operation {
      :write => write_pages(edit written, command, @texts[tag])
      :read => for at, page in page_numbers(command) {
        if written.get(page) is some(text) { outcome.read[at] = text }
      }
    }
  }

  @unsaved.append(kept)
  written
}

fn Rig.save(edit self) {
  if @storing is not none or not @controller.is_save_due() { return }
  receipt = save(edit @controller).receipt
  places =
    List.filled_by(usual_geometry.blocks, block => @controller.lookup(LogicalBlock(u32(block))))
  @storing = Snapshot { receipt, places, kept: replace(edit @unsaved, []) }
}

// Step 5.
fn Rig.confirm(edit self) {
  image = @storing.take() else return
  @controller.confirm(image.receipt)
  @told.extend(image.kept)
  @confirmed = image
}

// Runs every command that can start.
fn Rig.run_all(edit self) {
  while @dispatch() {}
  while @running.first() is some(oldest) { @run(oldest.address) }
}

fn Rig.discard(take self) {
  Rig { recoveries, .. } = take self
  for _ in take recoveries { panic("a remap never ended") }
}

fn first_page_of(block: LogicalBlock, operation: Operation) -> Command {
  Command { operation, block, first_page: 0, page_count: 1 }
}

test "a write that fails in flight keeps its place, ahead of a read and a newer write" {
  var rig = Rig.new()
  others = Command { operation: :write, block: 2, first_page: 1, page_count: 63 }
  rig.submit(3, others, "as it was")
  rig.run_all()
  rig.told.clear()

  rig.submit(0, first_page_of(2, :write), "old")
  expect rig.dispatch()
  rig.submit(1, first_page_of(2, :read))
  rig.submit(2, first_page_of(2, :write), "new")
  rig.run(2, is_failure: true)
  rig.advance()
  rig.save()
  expect rig.told == [] and not rig.dispatch()

  rig.confirm()
  rig.run_all()
  expect rig.told.map(outcome => outcome.transfer.tag) == [0, 1, 2]
  expect rig.told[1].transfer.address == 100 and rig.told[1].read == ["old"]
  expect rig.flash[100][0] == "new"
  expect read_pages(rig.flash[100], others) == List.filled(63, "as it was")
  rig.discard()
}

test "a read in flight behind a failed write sees that write, and not a newer one" {
  var rig = Rig.new()
  both_pages = Command { operation: :read, block: 2, first_page: 0, page_count: 2 }
  rig.submit(0, first_page_of(2, :write), "old")
  rig.submit(1, both_pages)
  rig.submit(2, Command { ..both_pages, operation: :write }, "new")
  while rig.dispatch() {}
  rig.run(2, is_failure: true)
  rig.run_all()
  rig.advance()
  rig.save()
  expect rig.told == []

  rig.confirm()
  expect rig.told.map(outcome => outcome.transfer.tag) == [0, 1, 2]
  expect rig.told[1].read == ["old", ""]
    and read_pages(rig.flash[100], both_pages) == ["new", "new"]
  rig.discard()
}

test "the host is told that a write failed, if no good spare is left" {
  var rig = Rig.new()
  good_spares = each(0, 1)
  for spare in 100 + good_spares..104 {
    rig.controller.retire_spare(PhysicalBlock(u32(spare))) catch e { panic("{e}") }
  }

  rig.submit(0, first_page_of(2, :write), "old")
  expect rig.dispatch()
  rig.run(2, is_failure: true)
  rig.replace_spare()
  expect rig.failed == [0] and rig.told == [] and rig.controller.state(2) == :serving(2)
  rig.discard()
}

// The drawn commands keep to a few blocks and pages, so that they overlap.
const busy_blocks = 2
const busy_pages: u32 = 3

// A command that the host is waiting for, with what a perfect array would read.
data Awaited { command: Command, text: Text, read: List<Text> }

type Host {
  // By logical block: after every write that was submitted, and after those that it's been told of.
  perfect: List<Pages> = List.filled(busy_blocks, Pages()),
  promised: List<Pages> = List.filled(busy_blocks, Pages()),
  awaited: Map<Tag, Awaited> = Map(),
  submitted: Int = 0,
}

fn Host.submit(edit self, edit rig: Rig, edit rng: random.Rng) {
  tag = Tag(rng.below(queue_depth))
  if @awaited.has(tag) { return }
  first_page = u32(rng.below(busy_pages))
  command = Command {
    operation: Operation.all[rng.below(2)],
    block: LogicalBlock(u32(rng.below(busy_blocks))),
    first_page,
    page_count: 1 + u32(rng.below(busy_pages - first_page)),
  }

  @submitted += 1
  text = "{@submitted}"
  edit pages = @perfect[Int(command.block)]
  if command.operation == :write { write_pages(edit pages, command, text) }
  @awaited[tag] = Awaited { command, text, read: read_pages(pages, command) }
  rig.submit(tag, command, text)
}

fn Host.listen(edit self, edit rig: Rig) {
  for outcome in replace(edit rig.told, []) {
    awaited = @awaited.swap_remove(outcome.transfer.tag) else panic("the host was told twice")
    match awaited.command.operation {
      :read => expect outcome.read == awaited.read
      :write =>
        write_pages(edit @promised[Int(awaited.command.block)], awaited.command, awaited.text)
    }
  }
}

fn Host.is_writing(self, block: Size, page: u32) -> Bool {
  @awaited.any((_, awaited) => {
    command = awaited.command
    command.operation == :write and Int(command.block) == block and page_numbers(command).has(page)
  })
}

// Whichever image a restart took now, it would find each write that the host has been told of,
// apart from the pages that the host is writing again.
fn Host.expect_no_loss(self, rig: Rig) {
  for image in [rig.confirmed, rig.storing].filter_map(image => image) {
    for block, pages in @promised {
      place = image.places[block] else panic("no such block")
      for page, text in pages {
        expect @is_writing(block, page) or rig.flash[Int(place)].get(page) == text
      }
    }
  }
}

type Step = submit | hurry | dispatch | run | report | replace_spare | advance | save | confirm

fn Host.take_step(edit self, edit rig: Rig, step: Step, edit rng: random.Rng) {
  tag = Tag(rng.below(queue_depth))
  block = LogicalBlock(u32(rng.below(busy_blocks)))
  place = rig.controller.lookup(block) else panic("no such block")
  has_spare = rig.controller.free_spares() > 0
  match step {
    :submit => @submit(edit rig, edit rng)
    :hurry => rig.controller.hurry(tag) catch _ {}
    :dispatch => _ = rig.dispatch()
    :run => rig.run(place, is_failure: has_spare and rng.below(4) == 0)
    :report => if has_spare and rng.below(40) == 0 { rig.report(place) }
    :replace_spare => if has_spare and rng.below(10) == 0 { rig.replace_spare() }
    :advance => rig.advance()
    :save => rig.save()
    :confirm => rig.confirm()
  }

  @listen(edit rig)
  @expect_no_loss(rig)
}

test "the host doesn't notice which writes fail, and loses none of them to a power cut" {
  var spares_used = 0
  for seed in 0..200 {
    var rng = random.new(seed), rig = Rig.new(), host = Host {}
    for _ in 0..300 {
      host.take_step(edit rig, Step.all[rng.below(Step.all.size)], edit rng)
    }

    // Everything that's under way gets to end.
    for _ in 0..=usual_geometry.spares {
      rig.run_all()
      for step in [Step.advance, :save, :confirm] { host.take_step(edit rig, step, edit rng) }
    }

    expect host.awaited.is_empty() and host.promised == host.perfect
    spares_used += Int(usual_geometry.spares) - rig.controller.free_spares()
    rig.discard()
  }

  expect spares_used > 400
}
