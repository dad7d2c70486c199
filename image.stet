// The bytes that a table is saved as. README.md gives their layout.

import crc
import ./blocks { Geometry, LogicalBlock }
import ./remap_table { Spare }

// Orders the images that an array has had. Each boot is numbered after the one that it loaded, so
// its images are newer than all of that one's, even any that the load wasn't shown.
pub data Version { boot: u64, revision: u64 }

// Boot numbers go around, as serial numbers do, so that every image has a next one.
pub fn Version.next_boot(self) -> u64 { @boot +% 1 }

fn Version.is_newer_than(self, other: Version) -> Bool {
  if @boot == other.boot { @revision > other.revision } else { @boot -% other.boot < 1 << 63 }
}

// The spares are the whole table, since a block is at home unless a spare has it.
pub data Contents { version: Version, spares: List<Spare> }

// Why an image can't be loaded.
pub type Unsound = blank | other_geometry | damaged

Unsound is Shown {
  fn text(self) -> Text {
    match self {
      :blank => "blank"
      :other_geometry => "for another geometry"
      :damaged => "damaged"
    }
  }
}

// Has each image's reason, in the order that they were given.
pub data NoSoundImage { reasons: List<Unsound> }

NoSoundImage is Shown {
  fn text(self) -> Text {
    "no image is sound: [{@reasons.map(reason => reason.text()).join(", ")}]"
  }
}

// "RMP1", as a little-endian number.
const magic: u32 = 0x3150_4d52

// Where each of the header's fields starts. The header has its own checksum, so that its count of
// spares is checked before it's used to find the image's end.
const blocks_at = 4
const spares_at = 8
const pages_at = 12
const boot_at = 16
const revision_at = 24
const entries_crc_at = 32
const header_crc_at = 36
const header_size = 40

const entry_size = 8

// Where a spare's entry starts, and so the size of an image with that many spares.
fn entry_at(position: u32) -> Size { header_size + entry_size * Int(position) }

pub fn size(geometry: Geometry) -> Size { entry_at(geometry.spares) }

// Whether the bytes start with an intact image of this table.
pub spec fn describes(bytes: [u8], geometry: Geometry, spares: [Spare]) -> Bool {
  is_intact(bytes)
    and is_for(bytes, geometry)
    and spares.size == geometry.spares
    and every position in 0..geometry.spares { entry(bytes, position) == spares[position] }
}

pub fn write(edit buffer: [u8], geometry: Geometry, version: Version, spares: [Spare]) {
  require spares.size == geometry.spares, buffer.size >= size(geometry)
  claim describes(buffer, geometry, spares) and version_of(buffer) == version
  claim every at in size(geometry)..buffer.size { buffer[at] == (old buffer)[at] }

  for position in 0..geometry.spares {
    invariant every done in 0..position { entry(buffer, done) == spares[done] }

    (state, block) = encode(spares[position])
    buffer.store_le32(entry_at(position), state)
    buffer.store_le32(entry_at(position) + 4, block)
  }

  buffer.store_le32(0, magic)
  buffer.store_le32(blocks_at, geometry.blocks)
  buffer.store_le32(spares_at, geometry.spares)
  buffer.store_le32(pages_at, geometry.pages_per_block)
  buffer.store_le64(boot_at, version.boot)
  buffer.store_le64(revision_at, version.revision)
  buffer.store_le32(entries_crc_at, crc.crc32(0, buffer[header_size..size(geometry)]))
  buffer.store_le32(header_crc_at, crc.crc32(0, buffer[..header_crc_at]))
}

spec fn is_read_from(contents: Contents, bytes: [u8], geometry: Geometry) -> Bool {
  describes(bytes, geometry, contents.spares)
    and version_of(bytes) == contents.version
    and remap_table.is_valid(contents.spares, geometry.blocks)
}

// Why an image is unsound, or none if it's sound.
pub spec fn refusal(bytes: [u8], geometry: Geometry) -> Unsound? {
  if not is_intact(bytes) {
    return if bytes.size > 0 and every byte in bytes { byte == 0xff } { :blank } else { :damaged }
  }

  if not is_for(bytes, geometry) { return :other_geometry }
  is_sound = every position in 0..geometry.spares {
    entry(bytes, position) is some(spare)
      and if spare is :reserved(block) | :used(block) {
        u32(block) < geometry.blocks and every other in 0..position { entry(bytes, other) != spare }
      }
  }

  if is_sound { none } else { :damaged }
}

// Whether the image that's taken is sound, no sound one is newer, and none before it is as new. The
// order is only given for boot numbers that haven't gone halfway around.
pub spec fn is_newest(images: [[u8]], geometry: Geometry, taken: Int) -> Bool {
  if not (0 <= taken < images.size) or refusal(images[taken], geometry) is not none { return false }
  has_gone_around = any bytes in images {
    refusal(bytes, geometry) is none and version_of(bytes).boot >= 1 << 63
  }

  best = version_of(images[taken])
  has_gone_around or every position, bytes in images {
    if refusal(bytes, geometry) is none {
      other = version_of(bytes)
      other.boot < best.boot
        or (other.boot == best.boot and other.revision < best.revision)
        or (other == best and position >= taken)
    }
  }
}

// A sound image's position among those that were given, and what it holds.
pub data SoundImage { position: Size, contents: Contents }

// Has why each image is unsound, or none if it's sound, in the order that they were given.
pub data Reading { newest: SoundImage, reasons: List<Unsound?> }

// Takes the newest sound image, or the first of equals.
pub fn read_newest(images: [[u8]], geometry: Geometry) -> Reading fails NoSoundImage {
  claim fails == every bytes in images { refusal(bytes, geometry) is not none }
  claim if fails NoSoundImage { reasons: given } {
    given.size == images.size
      and every position, bytes in images { refusal(bytes, geometry) == given[position] }
  }

  claim if succeeds {
    is_newest(images, geometry, result.newest.position)
      and is_read_from(result.newest.contents, images[result.newest.position], geometry)
  }

  claim if succeeds {
    result.reasons.size == images.size
      and every position, bytes in images { refusal(bytes, geometry) == result.reasons[position] }
  }

  var newest: SoundImage? = none, reasons = List<Unsound?>()
  for position, bytes in images {
    invariant if newest is some(best) {
      is_newest(images[..position], geometry, best.position)
        and is_read_from(best.contents, images[best.position], geometry)
    }

    invariant reasons.size == position
      and every at in 0..position { refusal(images[at], geometry) == reasons[at] }
    invariant if newest is none {
      every reason in reasons { reason is not none }
    }

    contents = read(bytes, geometry) catch reason {
      reasons.push(reason)
      continue
    }

    reasons.push(none)
    if newest is some(best) and not contents.version.is_newer_than(best.contents.version) {
      continue
    }

    newest = SoundImage { position, contents }
  }

  match take newest {
    some(best) => Reading { newest: best, reasons }
    none => fail NoSoundImage { reasons: reasons.filter_map(reason => reason) }
  }
}

fn read(bytes: [u8], geometry: Geometry) -> Contents fails Unsound {
  claim succeeds == (refusal(bytes, geometry) is none)
  claim if fails reason { refusal(bytes, geometry) == reason }
  claim if succeeds { is_read_from(result, bytes, geometry) }

  if not is_intact(bytes) {
    fail if not bytes.is_empty() and bytes.all(byte => byte == 0xff) { :blank } else { :damaged }
  }

  if not is_for(bytes, geometry) { fail :other_geometry }
  var spares = List<Spare>()
  for position in 0..geometry.spares {
    invariant spares.size == position
    invariant every done in 0..position { entry(bytes, done) == spares[done] }

    spares.push(entry(bytes, position) else fail :damaged)
  }

  if not remap_table.compute_is_valid(spares, geometry.blocks) { fail :damaged }
  Contents { version: version_of(bytes), spares }
}

fn is_intact(bytes: [u8]) -> Bool {
  if bytes.size < header_size or bytes.load_le32(0) != magic { return false }
  if bytes.load_le32(header_crc_at) != crc.crc32(0, bytes[..header_crc_at]) { return false }
  end = entry_at(bytes.load_le32(spares_at))
  end <= bytes.size and bytes.load_le32(entries_crc_at) == crc.crc32(0, bytes[header_size..end])
}

fn is_for(bytes: [u8], geometry: Geometry) -> Bool {
  require bytes.size >= header_size

  bytes.load_le32(blocks_at) == geometry.blocks
    and bytes.load_le32(spares_at) == geometry.spares
    and bytes.load_le32(pages_at) == geometry.pages_per_block
}

pub fn version_of(bytes: [u8]) -> Version {
  require bytes.size >= header_size

  Version { boot: bytes.load_le64(boot_at), revision: bytes.load_le64(revision_at) }
}

fn encode(spare: Spare) -> (u32, u32) {
  match spare {
    :free => (0, 0)
    :reserved(block) => (1, u32(block))
    :used(block) => (2, u32(block))
    :retired => (3, 0)
  }
}

// Returns none if no spare is written that way.
fn entry(bytes: [u8], position: u32) -> Spare? {
  require entry_at(position) + entry_size <= bytes.size

  match (bytes.load_le32(entry_at(position)), bytes.load_le32(entry_at(position) + 4)) {
    (0, 0) => :free
    (1, block) => :reserved(LogicalBlock(block))
    (2, block) => :used(LogicalBlock(block))
    (3, 0) => :retired
    else => none
  }
}
