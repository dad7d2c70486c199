// The two kinds of block address, and the shape of a flash array.

// A block as the host names it.
pub type LogicalBlock = distinct u32

// A block as the flash names it.
pub type PhysicalBlock = distinct u32

// The host sees the logical blocks 0..blocks, which start out in the physical blocks that have the
// same numbers. The spares are the physical blocks after those. Every block's number has to fit in
// 32 bits.
pub data Geometry { blocks: u32, spares: u32, pages_per_block: u32 }
  where Int(blocks) + Int(spares) <= 1 << 32
