// Takes README.md's second example through its starts. test/readme.sh checks that this is that one.

import remapper { NoSoundImage }
import /tests/helpers { begin, go_ahead_for, panic_kind, save, write_to }

with Slots = Chip {}

fn Firmware.move(edit self, edit controller: Controller, failed: PhysicalBlock) {
  remap = controller.begin_remap(failed)
  finish(edit controller, take remap)
  @save_if_due(edit controller)
}

fn slot_changes() -> Int { Slots.store.calls.size + Slots.erase.calls.size }

fn states(controller: Controller) -> List<remapper.BlockState?> {
  count = geometry.blocks + geometry.spares
  List.filled_by(count, block => controller.state(PhysicalBlock(u32(block))))
}

test "a restart finishes a remap that was open, and saves it" {
  var firmware = Firmware {}
  var before = firmware.format([7])
  remap = before.begin_remap(2)
  firmware.save_if_due(edit before)
  before.cancel(take remap)

  after = firmware.restart()
  expect after.lookup(2) == 101 and not after.is_save_due()
}

test "a restart that reads both slots as blank fails, and the next one has the table" {
  var firmware = Firmware {}
  var controller = firmware.format([7])
  firmware.move(edit controller, 2)
  changes = slot_changes()

  for _ in 0..2 { Slots.read.answer_next(erased) }
  expect firmware.restart() fails NoSoundImage { reasons: [:blank, :blank] }
  expect slot_changes() == changes
  expect firmware.restart().lookup(2) == 101
}

type Misread = blank | nothing | zeros | flipped(u8) | cut_short(u8)

fn Misread.of(self, take bytes: List<u8>) -> List<u8> {
  match self {
    :blank => bytes = erased
    :nothing => bytes.clear()
    :zeros => bytes.fill(0)
    :flipped(at) => bytes[Int(at) % bytes.size] ^= 1
    :cut_short(size) => bytes.truncate(Int(size) % bytes.size)
  }

  bytes
}

type Moves = u32 where it < geometry.spares

test "no restart makes up a table or stores anything, however both slots are misread" (
  moves: Moves,
  rounds: List<[Misread; 2]>,
) {
  var firmware = Firmware {}
  var controller = firmware.format([7])
  for block in 0..moves { firmware.move(edit controller, PhysicalBlock(block)) }

  for misreads in rounds {
    changes = slot_changes()
    for slot, misread in misreads { Slots.read.answer_next(misread.of(Slots.slots[slot])) }
    expect firmware.restart() fails NoSoundImage { .. }
    expect slot_changes() == changes
    expect states(firmware.restart()) == states(controller)
  }
}

test "a restart reads a slot again, so one misread of the newest image loses nothing" (
  moves: Moves,
  is_first_slot: Bool,
  misread: Misread,
) {
  var firmware = Firmware {}
  _ = firmware.format([7])
  var controller = firmware.restart()
  for block in 0..moves { firmware.move(edit controller, PhysicalBlock(block)) }

  var reads = copy Slots.slots
  slot = if is_first_slot { 0 } else { 1 }
  reads[slot] = misread.of(reads[slot])
  for bytes in reads { Slots.read.answer_next(bytes) }
  expect states(firmware.restart()) == states(controller)
}

test "a restart stores over a slot that's still unsound, and leaves the other alone" {
  var firmware = Firmware {}
  _ = firmware.format([7])
  _ = firmware.restart()
  torn = each(0, 1)
  kept = copy Slots.slots[1 - torn]
  Slots.store(torn, kept[..20] + erased[20..])

  changes = slot_changes()
  expect firmware.restart().lookup(7) == 100
  expect slot_changes() == changes + 1 and Slots.slots[1 - torn] == kept
  Slots.erase(1 - torn)
  expect firmware.restart().lookup(7) == 100
}

test "an array whose very first image was torn fails to restart, until it's formatted again" {
  var firmware = Firmware {}
  _ = firmware.format([7])
  whole = copy Slots.slots[0]
  Slots.store(0, whole[..20] + erased[20..])
  expect firmware.restart() fails NoSoundImage { reasons: [:damaged, :blank] }

  var controller = firmware.format([7])
  firmware.move(edit controller, 2)
  expect firmware.restart().lookup(2) == 101
}

test "nothing from before a format comes back at a restart" (moves: Moves, is_restarted: Bool) {
  var firmware = Firmware {}
  var controller = firmware.format([7])
  for block in 0..moves { firmware.move(edit controller, PhysicalBlock(block)) }
  if is_restarted { _ = firmware.restart() }

  formatted = firmware.format([9])
  expect states(firmware.restart()) == states(formatted)
}

// Both restarts load the same image, since the second can't read the one that the first stored.
fn confirm_stale_receipt() {
  var firmware = Firmware {}
  _ = firmware.format([])
  var first = firmware.restart()
  remap = first.begin_remap(2)
  finish(edit first, take remap)
  stale = save(edit first)

  Slots.erase(1)
  var second = firmware.restart()
  other = second.begin_remap(3)
  finish(edit second, take other)
  second.submit(0, write_to(3))
  _ = save(edit second)
  second.confirm(stale.receipt)
  if second.dispatch() is not none { panic("a write started before its move was stored") }
}

fn commit_stale_go_ahead() {
  var firmware = Firmware {}
  var first = firmware.format([])
  remap = first.begin_remap(2)
  stale = go_ahead_for(first, take remap)

  var second = firmware.restart() catch e { panic("{e}") }
  own = begin(edit second, 2)
  second.commit(take stale)
  panic("a remap was committed with a copy from before the restart")
}

test "a receipt or a go-ahead from before a restart panics" {
  is_receipt = each(true, false)
  kind = panic_kind(() => with Slots = Chip {} {
    {
      if is_receipt { confirm_stale_receipt() } else { commit_stale_go_ahead() }
    } catch e {
      panic("{e}")
    }
  })

  expect kind == "Requires"
}

type Start = format | restart | restart_after_misread(Misread)

test "no two starts have the same number" (starts: List<Start>) {
  var firmware = Firmware {}
  var numbers = Set.of([firmware.format([7]).number])
  for start in starts {
    if start is :restart_after_misread(misread) {
      Slots.read.answer_next(misread.of(Slots.slots[0]))
    }

    controller = if start is :format {
      firmware.format([7])
    } else {
      firmware.restart() catch _ { continue }
    }

    expect not numbers.has(controller.number)
    numbers.add(controller.number)
  }
}
