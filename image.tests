import codec

const geometry = Geometry { blocks: 100, spares: 4, pages_per_block: 64 }
const version = Version { boot: 1, revision: 5 }
const sample: List<Spare> = [:retired, :used(2), :reserved(2), :free]

fn image_of(spares: [Spare], shape: Geometry = geometry) -> List<u8> {
  var bytes = List.filled(size(shape), u8(0xaa))
  write(edit bytes, shape, version, spares)
  bytes
}

// Makes both checksums right again, after an edit.
fn reseal(edit bytes: [u8]) {
  bytes.store_le32(32, crc.crc32(0, bytes[40..]))
  bytes.store_le32(36, crc.crc32(0, bytes[..36]))
}

// Stored images have to keep loading. The checksums here are from zlib.
test "an image has the layout that README.md gives" {
  expected = [
    "524d5031 64000000 04000000 40000000",
    "0100000000000000 0500000000000000 9fe8b381 b5e5fee0",
    "03000000 00000000 02000000 02000000 01000000 02000000 00000000 00000000",
  ]
  expect codec.hex(image_of(sample)) == expected.join("").replace(" ", "")
}

test "an image reads back, whatever comes after it" (rest: List<u8>) {
  expect read(image_of(sample) + rest, geometry) == Contents { version, spares: sample }
}

test "an image is damaged if it's cut short, or has any bit flipped" {
  whole = image_of(sample)
  for end in 0..whole.size { expect read(whole[..end], geometry) fails :damaged }
  padding = List.filled(each(0, 4096), u8(0xff))
  for bit in 0..8 * whole.size {
    var bytes = whole + padding
    bytes[bit / 8] ^= u8(1) << (bit % 8)
    expect read(bytes, geometry) fails :damaged
  }
}

test "an image is damaged if it's written only partly over another" {
  newer = image_of(sample)
  older = image_of([:free, :free, :free, :used(7)])
  for end in 0..=newer.size {
    torn = newer[..end] + older[end..]
    if torn != newer and torn != older { expect read(torn, geometry) fails :damaged }
  }
}

test "only bytes that are all 0xFF are blank" {
  erased = List.filled(each(1, 72, 4096), u8(0xff))
  expect read(erased, geometry) fails :blank
  expect read(erased + [0], geometry) fails :damaged
}

test "an image is for another geometry only while it's intact" {
  other = each(
    Geometry { ..geometry, blocks: 99 },
    Geometry { ..geometry, spares: 0 },
    Geometry { ..geometry, spares: 5 },
    Geometry { ..geometry, pages_per_block: 63 },
  )
  bytes = image_of(List.filled(other.spares, Spare.free), other)
  expect read(bytes, geometry) fails :other_geometry
  expect read(bytes[..bytes.size - 1], geometry) fails :damaged
}

test "a table that breaks the rules is damaged, though its checksums are right" {
  broken: List<List<Spare>> = [
    [:used(2), :free, :free, :used(2)],
    [:free, :reserved(2), :used(2), :reserved(2)],
    [:used(100), :free, :free, :free],
    [:free, :free, :free, :reserved(0xffff_ffff)],
  ]
  for spares in broken { expect read(image_of(spares), geometry) fails :damaged }
}

test "bytes that no save writes are damaged, though the checksums are right" {
  // The magic number, an unknown state, and a block for a retired spare and for a free one.
  at = each(0, 40, 44, 68)
  var bytes = image_of(sample)
  reseal(edit bytes)
  expect bytes == image_of(sample)
  bytes[at] = 4
  reseal(edit bytes)
  expect read(bytes, geometry) fails :damaged
}

test "the boot after any other is newer, even after the last number" {
  last = Version { boot: each(u64(0), 1 << 63, u64.max_value()), revision: u64.max_value() }
  next = Version { boot: last.next_boot(), revision: 0 }
  expect next.is_newer_than(last) and not last.is_newer_than(next) and not last.is_newer_than(last)
}
