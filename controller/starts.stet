// The three ways to start a controller: in memory, by a first boot, or by a load.

part of remapper

// Makes a controller whose table is kept only in memory, and allocates all that it will need. Give
// each controller its own number, since nothing else tells its remaps from those of another with
// the same geometry.
pub fn Controller.new(geometry: Geometry, queue_depth: u32, number: u32) -> Controller
    uses nothing {
  claim every block: LogicalBlock {
    result.lookup(block)
      == if u32(block) < geometry.blocks { PhysicalBlock(u32(block)) } else { none }
  }

  claim every home in 0..geometry.blocks {
    result.state(PhysicalBlock(home)) == :serving(LogicalBlock(home))
  }

  claim every block: PhysicalBlock {
    if u32(block) >= geometry.blocks {
      result.state(block)
        == if Int(block) < Int(geometry.blocks) + geometry.spares { :free } else { none }
    }
  }

  claim result.geometry == geometry and result.number == number
  claim result.free_spares() == geometry.spares and result.queue_depth() == queue_depth
  claim every tag: Tag { result.stage(tag) == :idle }
  claim result.redirected() == [] and result.paid() == 0
  claim not result.is_lasting() and not result.awaits_first_image()

  Controller {
    geometry,
    number,
    table: RemapTable.new(geometry, number),
    queue: Queue.new(queue_depth),
    ledger: none,
  }
}

// Makes a lasting controller for a new array, whose bad blocks may be listed in any order. No
// command starts, and no go-ahead is given, until an image is confirmed.
pub fn Controller.first_boot(
  geometry: Geometry,
  queue_depth: u32,
  number: u32,
  bad_blocks: [PhysicalBlock],
) -> Controller fails FirstBootError uses nothing {
  spec end = Int(geometry.blocks) + geometry.spares
  spec count = bad_blocks.sorted().deduped().size
  claim never panics
  claim (fails :no_such_block(_)) == any block in bad_blocks { Int(block) >= end }
  claim if fails :no_such_block(named) {
    bad_blocks.has(named)
      and Int(named) >= end
      and every block in bad_blocks { Int(block) < end or named <= block }
  }

  claim if fails :too_few_spares(missing) { missing > 0 and missing == count - geometry.spares }
  claim if succeeds {
    every block: PhysicalBlock {
      (result.state(block) == :retired) == bad_blocks.has(block)
        and result.state(block) is not some(:failing(_))
    }
  }

  claim if succeeds { result.table.is_filled_in_order() }
  claim if succeeds {
    result.geometry == geometry
      and result.number == number
      and result.queue_depth() == queue_depth
      and result.order() == []
      and result.is_save_due()
      and result.awaits_first_image()
      and every block in 0..geometry.blocks { result.awaits_image(LogicalBlock(block)) }
  }

  bad = remap_table.check_bad_blocks(bad_blocks, geometry)
  Controller {
    geometry,
    number,
    table: RemapTable.first_boot(bad, geometry, number),
    queue: Queue.new(queue_depth),
    ledger: Ledger.new(geometry, boot: 0),
  }
}

pub unique type Loaded {
  pub controller: Controller,
  // The position of the image that was taken. Store the next one over some other.
  pub taken: Size,
  // Why each image is unsound, or none if it's sound, in the order that they were given.
  pub reasons: List<Unsound?>,
  // The remaps that were open, lowest failed block first. Each has to be committed or canceled.
  pub remaps: List<Remap>,
}

// Makes a lasting controller from the newest sound image, or the first of equals. Pass every image
// that's stored, with no store under way, and a number that no earlier start had. No command
// starts, and no go-ahead is given, until a new image is confirmed.
pub fn Controller.load(geometry: Geometry, queue_depth: u32, number: u32, images: [[u8]]) -> Loaded
    fails NoSoundImage uses nothing {
  claim never panics
  claim terminates
  claim fails == every bytes in images { image.refusal(bytes, geometry) is not none }
  claim if fails NoSoundImage { reasons } {
    reasons.size == images.size
      and every position, bytes in images { image.refusal(bytes, geometry) == reasons[position] }
  }

  claim if succeeds {
    image.is_newest(images, geometry, result.taken)
      and result.controller.is_saved_in(images[result.taken])
  }

  claim if succeeds {
    result.reasons.size == images.size and every position, bytes in images {
      image.refusal(bytes, geometry) == result.reasons[position]
    }
  }

  claim if succeeds {
    made = result.controller
    made.geometry == geometry
      and made.number == number
      and made.queue_depth() == queue_depth
      and made.order() == []
      and made.is_save_due()
      and made.awaits_first_image()
      and every block in 0..geometry.blocks { made.awaits_image(LogicalBlock(block)) }
  }

  // The boot number follows the image's. It's written out here, so that next_boot is checked too.
  claim if succeeds {
    loaded_boot = image.version_of(images[result.taken]).boot
    result.controller.boot() is some(boot)
      and boot == if loaded_boot == u64.max_value() { 0 } else { loaded_boot + 1 }
  }

  // Each open remap is handed back once.
  claim if succeeds {
    every remap in result.remaps { result.controller.has_begun(remap) }
  }

  claim if succeeds {
    every i in 1..result.remaps.size { result.remaps[i - 1].failed < result.remaps[i].failed }
  }

  claim if succeeds {
    every block: PhysicalBlock {
      if result.controller.state(block) is some(:failing(_)) {
        any remap in result.remaps { remap.failed == block }
      }
    }
  }

  image.Reading { newest, reasons } = image.read_newest(images, geometry)
  restored = RemapTable.restore(newest.contents.spares, geometry.blocks, number)
  remaps = restored.reopen_remaps()
  controller = Controller {
    geometry,
    number,
    table: restored,
    queue: Queue.new(queue_depth),
    ledger: Ledger.new(geometry, newest.contents.version.next_boot()),
  }

  Loaded { controller, taken: newest.position, reasons, remaps: take remaps }
}
