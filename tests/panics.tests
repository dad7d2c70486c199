// The caller's mistakes that are caught at run time.

import remapper { Command, Controller, Geometry }
import runtime
import sim
import tasks

// Returns the kind of panic that a mistake causes, or none if it gets through.
pub fn panic_kind(mistake: concurrent fn()) -> Text? {
  sim.allow_panics(1)
  tasks.isolated(mistake) catch _ { return (try runtime.last_stop()).kind }
  none
}

const last_number: u32 = 4_294_967_295

fn new_controller(number: u32) -> Controller {
  Controller.new(Geometry { blocks: 100, spares: 4, pages_per_block: 64 }, 8, number)
}

test "a controller knows its own remap from another's of the same blocks" {
  var first = new_controller(0), second = new_controller(last_number)
  second.submit(0, Command { operation: :write, block: 2, first_page: 0, page_count: 8 })
  _ = second.dispatch()
  own = first.begin_remap(2)
  foreign = second.begin_remap(2) catch e { panic("{e}") }
  expect own.block == foreign.block and own.spare == 100 and foreign.spare == 100

  expect first.has_begun(own) and not first.has_begun(foreign)
  expect second.has_begun(foreign) and not second.has_begun(own)
  expect first.is_drained(own) and not second.is_drained(foreign)
  first.cancel(take own)
  second.cancel(take foreign)
}

type Call = is_drained | start_copy | commit | cancel

// Remaps the same block in two controllers, and passes the second's remap to the first.
fn pass_foreign_remap(call: Call) {
  var first = new_controller(0), second = new_controller(last_number)
  own = first.begin_remap(2) catch e { panic("{e}") }
  foreign = second.begin_remap(2) catch e { panic("{e}") }
  match call {
    :is_drained => {
      _ = first.is_drained(foreign)
      second.cancel(take foreign)
    }
    :start_copy => match first.start_copy(take foreign) {
      :go_ahead(go_ahead) => second.cancel(go_ahead.into_remap())
      :waiting(_) => panic("nothing is in flight")
    }
    :commit => {
      :go_ahead(go_ahead) = second.start_copy(take foreign) else panic("nothing is in flight")
      first.commit(take go_ahead)
    }
    :cancel => first.cancel(take foreign)
  }

  if call is :commit | :cancel { panic("another controller's remap was ended") }
  first.cancel(take own)
}

test "another controller's remap panics" {
  call = each(Call.all)
  expect panic_kind(() => pass_foreign_remap(call)) == "Requires"
}

// The two can't be told apart, but a transfer still has to finish where it started.
fn commit_twins_go_ahead() {
  var first = new_controller(7), second = new_controller(7)
  write = Command { operation: :write, block: 2, first_page: 0, page_count: 8 }
  first.submit(0, write) catch e { panic("{e}") }
  _ = first.dispatch()
  own = first.begin_remap(2) catch e { panic("{e}") }
  foreign = second.begin_remap(2) catch e { panic("{e}") }
  if not first.has_begun(foreign) { panic("the twins were told apart") }
  :go_ahead(go_ahead) = second.start_copy(take foreign) else panic("nothing is in flight")
  first.commit(take go_ahead)
  panic("a block was retired under a write")
}

test "a go-ahead from a controller with the same number can't retire a block under a write" {
  expect panic_kind(() => commit_twins_go_ahead()) == "Requires"
}

fn lasting_controller(number: u32) -> Controller {
  geometry = Geometry { blocks: 100, spares: 4, pages_per_block: 64 }
  Controller.first_boot(geometry, 8, number, bad_blocks: []) catch e { panic("{e}") }
}

fn confirm_foreign_receipt(is_lasting: Bool) {
  var first = if is_lasting { lasting_controller(0) } else { new_controller(0) }
  var second = lasting_controller(last_number)
  var buffer = List.filled(remapper.image_size(second.geometry), u8(0))
  receipt = second.save(edit buffer) catch e { panic("{e}") }
  first.confirm(receipt)
}

test "another controller's receipt panics" {
  is_lasting = each(true, false)
  expect panic_kind(() => confirm_foreign_receipt(is_lasting)) == "Requires"
}

// Loads a table that has no open remap.
fn loaded_controller(geometry: Geometry, image: [u8], number: u32) -> Controller {
  remapper.Loaded { controller, remaps, .. } = Controller.load(geometry, 8, number, [image])
  for _ in take remaps { panic("no remap should be open") }
  controller
}

type Leftover = receipt | go_ahead

// Both controllers load the same image, and get the same remap. Only their numbers differ.
fn use_after_restart(leftover: Leftover) {
  var formatted = lasting_controller(0)
  var a = List.filled(remapper.image_size(formatted.geometry), u8(0))
  _ = formatted.save(edit a)
  var first = loaded_controller(formatted.geometry, a, number: 1), buffer = copy a
  confirmed = first.save(edit buffer)
  first.confirm(confirmed)
  remap = first.begin_remap(2)
  :go_ahead(go_ahead) = first.start_copy(take remap) else panic("an image is confirmed")
  receipt = first.save(edit buffer) catch e { panic("{e}") }

  var second = loaded_controller(formatted.geometry, a, number: 2) catch e { panic("{e}") }
  own = second.begin_remap(2) catch e { panic("{e}") }
  match leftover {
    :receipt => {
      second.confirm(receipt)
      first.cancel(go_ahead.into_remap())
    }
    :go_ahead => second.commit(take go_ahead)
  }

  panic("it was accepted")
}

test "a receipt or a go-ahead from an earlier start panics, if each start has a new number" {
  leftover = each(Leftover.all)
  expect panic_kind(() => use_after_restart(leftover) catch e { panic("{e}") }) == "Requires"
}

fn last_block(blocks: u32, spares: u32) -> Int {
  geometry = Geometry { blocks, spares, pages_per_block: 1 }
  Int(geometry.blocks) + geometry.spares - 1
}

test "a geometry panics if its last block's number doesn't fit in 32 bits" {
  expect last_block(0xffff_ffff, 1) == 0xffff_ffff
  expect panic_kind(() => { _ = last_block(0xffff_ffff, 2) }) == "Where"
}
