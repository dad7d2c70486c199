// The caller's mistakes that are caught at run time. Most are about controllers' numbers, so these
// tests choose their own.

import remapper { Controller, Geometry }
import ./helpers {
  Image, begin, expect_no_remaps, go_ahead_for, panic_kind, save, save_and_confirm, submit,
  usual_geometry,
}

const last_number: u32 = 4_294_967_295

fn in_memory_controller(number: u32) -> Controller { Controller.new(usual_geometry, 8, number) }

test "a controller knows its own remap from another's of the same blocks" {
  var first = in_memory_controller(0), second = in_memory_controller(last_number)
  submit(edit second, 0, :write, 2)
  _ = second.dispatch()
  own = first.begin_remap(2)
  foreign = begin(edit second, 2)
  expect own.block == foreign.block and own.spare == 100 and foreign.spare == 100

  expect first.has_begun(own) and not first.has_begun(foreign)
  expect second.has_begun(foreign) and not second.has_begun(own)
  expect first.is_drained(own) and not second.is_drained(foreign)
  first.cancel(take own)
  second.cancel(take foreign)
}

type Call = is_drained | start_copy | commit | cancel

// Remaps the same block in two controllers, and passes the second's remap to the first.
fn pass_foreign_remap(call: Call) {
  var first = in_memory_controller(0), second = in_memory_controller(last_number)
  own = begin(edit first, 2)
  foreign = begin(edit second, 2)
  match call {
    :is_drained => {
      _ = first.is_drained(foreign)
      second.cancel(take foreign)
    }
    :start_copy => match first.start_copy(take foreign) {
      :go_ahead(go_ahead) => second.cancel(go_ahead.into_remap())
      :waiting(_) => panic("nothing is in flight")
    }
    :commit => {
      go_ahead = go_ahead_for(second, take foreign)
      first.commit(take go_ahead)
    }
    :cancel => first.cancel(take foreign)
  }

  if call is :commit | :cancel { panic("another controller's remap was ended") }
  first.cancel(take own)
}

test "another controller's remap panics" {
  call = each(Call.all)
  expect panic_kind(() => pass_foreign_remap(call)) == "Requires"
}

// The two can't be told apart, but a transfer still has to finish where it started.
fn commit_twins_go_ahead() {
  var first = in_memory_controller(7), second = in_memory_controller(7)
  submit(edit first, 0, :write, 2)
  _ = first.dispatch()
  own = begin(edit first, 2)
  foreign = begin(edit second, 2)
  if not first.has_begun(foreign) { panic("the twins were told apart") }
  go_ahead = go_ahead_for(second, take foreign)
  first.commit(take go_ahead)
  panic("a block was retired under a write")
}

test "a go-ahead from a controller with the same number can't retire a block under a write" {
  expect panic_kind(() => commit_twins_go_ahead()) == "Requires"
}

fn lasting_controller(number: u32) -> Controller {
  Controller.first_boot(usual_geometry, 8, number, bad_blocks: []) catch e { panic("{e}") }
}

fn confirm_foreign_receipt(is_lasting: Bool) {
  var first = if is_lasting { lasting_controller(0) } else { in_memory_controller(0) }
  var second = lasting_controller(last_number)
  first.confirm(save(edit second).receipt)
}

test "another controller's receipt panics" {
  is_lasting = each(true, false)
  expect panic_kind(() => confirm_foreign_receipt(is_lasting)) == "Requires"
}

fn loaded_controller(image: Image, number: u32) -> Controller {
  loaded = Controller.load(usual_geometry, 8, number, [image.bytes]) catch e { panic("{e}") }
  expect_no_remaps(take loaded).controller
}

type Leftover = receipt | go_ahead

// Both controllers load the same image, and get the same remap. Only their numbers differ.
fn use_after_restart(leftover: Leftover) {
  var formatted = lasting_controller(0)
  a = save(edit formatted)
  var first = loaded_controller(a, number: 1)
  save_and_confirm(edit first)
  remap = begin(edit first, 2)
  go_ahead = go_ahead_for(first, take remap)
  receipt = save(edit first).receipt

  var second = loaded_controller(a, number: 2)
  own = begin(edit second, 2)
  match leftover {
    :receipt => {
      second.confirm(receipt)
      first.cancel(go_ahead.into_remap())
    }
    :go_ahead => second.commit(take go_ahead)
  }

  panic("it was accepted")
}

test "a receipt or a go-ahead from an earlier start panics, if each start has a new number" {
  leftover = each(Leftover.all)
  expect panic_kind(() => use_after_restart(leftover)) == "Requires"
}

fn last_block(blocks: u32, spares: u32) -> Int {
  geometry = Geometry { blocks, spares, pages_per_block: 1 }
  Int(geometry.blocks) + geometry.spares - 1
}

test "a geometry panics if its last block's number doesn't fit in 32 bits" {
  expect last_block(0xffff_ffff, 1) == 0xffff_ffff
  expect panic_kind(() => { _ = last_block(0xffff_ffff, 2) }) == "Where"
}
