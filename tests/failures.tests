// Replays a workload on a simulated flash array while its blocks fail, and checks that the host
// reads just what it would have read from a perfect array.

import random
import remapper {
  Command, Controller, Geometry, GoAhead, LogicalBlock, PhysicalBlock, Tag, Transfer,
}
import ./helpers { OpenRemap }

const geometry = Geometry { blocks: 3, spares: 2, pages_per_block: 4 }
const queue_depth: u32 = 6

// Each page holds the number of the command that last wrote it, or at first a number of its own.
fn new_pages(blocks: Size) -> List<List<Int>> {
  List.filled_by(
    blocks,
    block => List.filled_by(geometry.pages_per_block, page => -1 - block * 10 - page),
  )
}

// What each command reads, if they run one at a time and nothing fails.
fn perfect_reads(workload: [Command]) -> List<List<Int>> {
  var pages = new_pages(geometry.blocks), reads = List.filled(workload.size, List<Int>())
  for number, command in workload {
    for page in command.first_page..command.first_page + command.page_count {
      match command.operation {
        :read => reads[number].push(pages[Int(command.block)][page])
        :write => pages[Int(command.block)][page] = number
      }
    }
  }

  reads
}

data Running { transfer: Transfer, number: Size, pages_done: u32 = 0 }

// A host that keeps the queue full, and flash that moves one page in each block on each tick.
type Rig {
  workload: List<Command>,
  channels: Size,
  controller: Controller,
  pages: List<List<Int>> = new_pages(Int(geometry.blocks) + geometry.spares),
  // The number of each tag's command in the workload.
  numbers: List<Size> = List.filled(queue_depth, Size(0)),
  running: List<Running> = [],
  reads: List<List<Int>> = [],
  completed: Size = 0,
}

fn Rig.fill_queue(edit self) {
  for tag in 0..queue_depth {
    number = @reads.size
    if number < @workload.size and @controller.stage(tag) == :idle {
      @controller.submit(tag, @workload[number]) catch e { panic("{e}") }
      @numbers[tag] = number
      @reads.push([])
    }
  }
}

fn Rig.tick(edit self) {
  while @running.size < @channels and @controller.dispatch() is some(transfer) {
    @running.push(Running { transfer, number: @numbers[transfer.tag] })
  }

  // A block works on its oldest transfer.
  var busy = List<PhysicalBlock>()
  for at in 0..@running.size {
    address = @running[at].transfer.address
    if not busy.has(address) { @move_page(at) }
    busy.push(address)
  }

  @running.retain(each => each.pages_done < each.transfer.command.page_count)
  @fill_queue()
}

fn Rig.move_page(edit self, at: Size) {
  Running { transfer, number, pages_done } = @running[at]
  if @controller.transfer(transfer.tag) != transfer { panic("a command moved in mid-transfer") }
  if @controller.state(transfer.address) == :retired { panic("a retired block was used") }

  page = transfer.command.first_page + pages_done
  match transfer.command.operation {
    :read => @reads[number].push(@pages[Int(transfer.address)][page])
    :write => @pages[Int(transfer.address)][page] = number
  }

  @running[at].pages_done += 1
  if pages_done + 1 == transfer.command.page_count {
    @controller.complete(transfer.tag) catch e { panic("{e}") }
    @completed += 1
  }
}

type Ending = commit | cancel

data Failure { tick: u8, block: LogicalBlock, ending: Ending }

// A remap, with how far its copy has got and how it's going to end.
unique type Repair { open: OpenRemap, pages_copied: u32 = 0, ending: Ending }

// Copies one page once there's a go-ahead, and returns the repair if it isn't over.
fn Rig.advance(edit self, take repair: Repair) -> Repair? {
  Repair { open, pages_copied, ending } = take repair
  match take open {
    :copying(go_ahead) => @copy_page(take go_ahead, pages_copied, ending)
    :waiting(remap) => match @controller.start_copy(take remap) {
      :go_ahead(go_ahead) => @copy_page(take go_ahead, 0, ending)
      :waiting(unfinished) => Repair { open: :waiting(take unfinished), ending }
    }
  }
}

// Ends the remap instead, if the page is past the last one.
fn Rig.copy_page(edit self, take go_ahead: GoAhead, page: u32, ending: Ending) -> Repair? {
  if page < geometry.pages_per_block {
    @pages[Int(go_ahead.to())][page] = @pages[Int(go_ahead.from())][page]
    return Repair { open: :copying(take go_ahead), pages_copied: page + 1, ending }
  }

  match ending {
    :cancel => @controller.cancel(go_ahead.into_remap())
    :commit => @controller.commit(take go_ahead)
  }

  none
}

// Runs the workload to its end, along with every repair. Each tick hurries the next of the hurried
// tags, if its command is queued.
fn replay(workload: [Command], channels: Size, failures: [Failure], hurried: [Tag] = []) -> Rig {
  var rig = Rig { workload, channels, controller: Controller.new(geometry, queue_depth, number: 0) }
  var repairs = List<Repair>()
  rig.fill_queue()
  last_failure = failures.map(failure => Int(failure.tick)).max() else 0
  for tick in 0..10_000 {
    for failure in failures.filter(failure => failure.tick == tick) {
      failed = rig.controller.lookup(failure.block) else panic("no such block")
      remap = rig.controller.begin_remap(failed) catch e {
        if e is :already_remapping | :no_spare { continue }
        panic("{e}")
      }

      repairs.push(Repair { open: :waiting(take remap), ending: failure.ending })
    }

    if hurried.get(tick) is some(tag) and rig.controller.stage(tag) == :queued {
      rig.controller.hurry(tag) catch e { panic("{e}") }
    }

    rig.tick()
    var unfinished = List<Repair>()
    for repair in take repairs {
      if rig.advance(take repair) is some(rest) { unfinished.push(take rest) }
    }

    repairs = take unfinished
    if tick >= last_failure and rig.completed == workload.size and repairs.is_empty() { break }
  }

  for _ in take repairs { panic("a remap never ended") }
  rig
}

fn command(
  operation: remapper.Operation,
  block: LogicalBlock,
  first_page: u32,
  page_count: u32,
) -> Command {
  Command { operation, block, first_page, page_count }
}

// Its reads and writes overlap, so a stale copy or a change of order shows in what's read.
const sample: List<Command> = [
  command(:write, 0, 0, 4),
  command(:read, 0, 1, 3),
  command(:write, 1, 1, 2),
  command(:write, 0, 2, 2),
  command(:read, 1, 0, 4),
  command(:read, 0, 0, 4),
  command(:write, 2, 0, 3),
  command(:write, 1, 0, 3),
  command(:write, 0, 1, 1),
  command(:read, 2, 0, 4),
  command(:read, 1, 0, 4),
  command(:read, 0, 0, 4),
]

// With one channel, the sample takes a tick for each of its pages.
const sample_ticks: u8 = u8(sample.sum(each => Int(each.page_count)))

// Every block fails before every page of every command, so at every position in the queue.
test "the host doesn't notice a failure at any position in the queue" {
  expected = perfect_reads(sample)
  block = each(LogicalBlock(0), 1, 2)
  channels = each(1, 2, 6)
  ending = each(Ending.all)
  for tick in 0..=sample_ticks {
    rig = replay(sample, channels, [Failure { tick, block, ending }])
    expect rig.completed == sample.size and rig.reads == expected
    expect rig.controller.lookup(block)
      == PhysicalBlock(if ending == :commit { 3 } else { u32(block) })
  }
}

// When the second failure is of block 0 again, it's the spare that fails, if it's in use by then.
test "the host doesn't notice a second failure at any later position" {
  expected = perfect_reads(sample)
  block = each(LogicalBlock(0), 1)
  for first in 0..=sample_ticks {
    for second in first..=sample_ticks {
      failures = [
        Failure { tick: first, block: 0, ending: :commit },
        Failure { tick: second, block, ending: :commit },
      ]
      rig = replay(sample, 2, failures)
      expect rig.completed == sample.size and rig.reads == expected
    }
  }
}

test "the host reads the same data whatever is hurried, around a failure at any position" {
  expected = perfect_reads(sample)
  block = each(LogicalBlock(0), 1, 2)
  channels = each(1, 2)
  for tick in 0..=sample_ticks {
    var rng = random.new(tick)
    hurried = List.filled_by(sample_ticks, _ => Tag(rng.below(queue_depth)))
    rig = replay(sample, channels, [Failure { tick, block, ending: :commit }], hurried)
    expect rig.completed == sample.size and rig.reads == expected
  }
}

type SmallTag = u32 where it < queue_depth
type SmallBlock = u32 where it < geometry.blocks
type Page = u32 where it < geometry.pages_per_block
type Channels = Int where 1 <= it <= queue_depth

test "the host doesn't notice any failures in any workload" (
  ranges: List<(remapper.Operation, SmallBlock, Page, Page)>,
  faults: List<(u8, SmallBlock, Ending)>,
  channels: Channels,
  hurried: List<SmallTag>,
) {
  commands = ranges.map(
    ((operation, block, a, b)) => command(
      operation,
      LogicalBlock(block),
      min(a, b),
      max(a, b) - min(a, b) + 1,
    )
  )
  failures =
    faults.map(((tick, block, ending)) => Failure { tick, block: LogicalBlock(block), ending })
  for tags in [[], hurried.map(tag => Tag(tag))] {
    rig = replay(commands, channels, failures, tags)
    expect rig.completed == commands.size and rig.reads == perfect_reads(commands)
  }
}
