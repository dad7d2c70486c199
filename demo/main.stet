// Block 2 fails while a write to it is in flight, and two more commands for it are queued.

import remapper { Command, Controller, Geometry, Remap }

// Starts every command that can start. A real controller would hand each one to the flash.
fn start_commands(edit controller: Controller) {
  while controller.dispatch() is some(transfer) {
    Console.print(
      "tag {transfer.tag}: {transfer.command.operation} on physical block {transfer.address}"
    )
  }
}

// Finishes a remap if its block has drained, and otherwise returns it.
fn advance(edit controller: Controller, take remap: Remap) -> Remap? {
  match controller.start_copy(take remap) {
    :waiting(unfinished) => take unfinished
    :go_ahead(go_ahead) => {
      // The data has to be copied here: after the go-ahead, and before the commit.
      Console.print("copying block {go_ahead.from()} to spare {go_ahead.to()}")
      controller.commit(take go_ahead)
      Console.print("redirected tags {controller.redirected()}")
      none
    }
  }
}

fn main() {
  geometry = Geometry { blocks: 100, spares: 4, pages_per_block: 64 }
  var controller = Controller.new(geometry, queue_depth: 8, number: 0)

  controller.submit(0, Command { operation: :write, block: 2, first_page: 0, page_count: 16 })
  start_commands(edit controller)
  controller.submit(1, Command { operation: :read, block: 2, first_page: 0, page_count: 16 })
  controller.submit(2, Command { operation: :read, block: 7, first_page: 4, page_count: 1 })
  controller.submit(3, Command { operation: :write, block: 2, first_page: 16, page_count: 8 })

  remap = controller.begin_remap(2)
  for wait in controller.waiting_remaps() {
    Console.print("block {wait.failed} has failed, and its remap waits for tag {wait.tag}")
  }

  // Only the other block's command can start.
  start_commands(edit controller)

  // A failure can't be passed up while a remap is open, since that would drop the remap.
  controller.complete(0) catch e { panic("{e}") }
  Console.print("tag 0 is done")

  // A longer program would keep an unfinished remap, and try again after the next completion.
  if advance(edit controller, take remap) is some(unfinished) { controller.cancel(take unfinished) }
  start_commands(edit controller)
}
