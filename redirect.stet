// Points the queued commands that address one physical block at another. Each list is by tag.

part of queue

// Redirects one command if it needs it, and says whether it did. One that's in flight never moves.
fn redirect_one(
  stage: Stage,
  edit address: PhysicalBlock,
  from: PhysicalBlock,
  to: PhysicalBlock,
) -> Bool {
  if stage != :queued or address != from { return false }
  address = to
  true
}

// Writes the tags of the commands that moved to the start of report, and returns how many there
// are.
fn redirect_one_at_a_time(
  stages: [Stage],
  edit addresses: [PhysicalBlock],
  from: PhysicalBlock,
  to: PhysicalBlock,
  edit report: [Tag],
) -> Size {
  require addresses.size == stages.size, report.size == stages.size, stages.size < 1 << 32
  claim every tag, address in old addresses {
    addresses[tag] == if stages[tag] == :queued and address == from { to } else { address }
  }

  claim result <= report.size
  claim every i in 1..result { report[i - 1] < report[i] }
  claim every tag: Tag {
    report[..result].count_of(tag)
      == Int(tag < stages.size and stages[tag] == :queued and (old addresses)[tag] == from)
  }

  var count: Size = 0
  for tag in 0..stages.size {
    invariant every i in 0..count { report[i] < tag }
    invariant every other: Tag {
      report[..count].count_of(other)
        == Int(other < tag and stages[other] == :queued and (old addresses)[other] == from)
    }

    if redirect_one(stages[tag], edit addresses[tag], from, to) {
      report[count] = Tag(tag)
      count += 1
    }
  }

  count
}

// How many addresses are compared at once.
const group_size = 32

// Redirects the whole queue in one pass. Few commands address any one block, so it passes over each
// group of addresses that has no match.
simd fn redirect_all(
  stages: [Stage],
  edit addresses: [PhysicalBlock],
  from: PhysicalBlock,
  to: PhysicalBlock,
  edit report: [Tag],
) -> Size {
  require addresses.size == stages.size, report.size == stages.size, stages.size < 1 << 32
  claim same as redirect_one_at_a_time

  var count: Size = 0, start: Size = 0
  while start < stages.size {
    invariant start <= stages.size and count <= start
    invariant count == redirect_one_at_a_time.after(start).count
    invariant addresses == redirect_one_at_a_time.after(start).addresses
    invariant report == redirect_one_at_a_time.after(start).report

    end = min(start + group_size, stages.size)
    if may_have(addresses, start, from) {
      for tag in start..end {
        invariant count <= tag
        invariant count == redirect_one_at_a_time.after(tag).count
        invariant addresses == redirect_one_at_a_time.after(tag).addresses
        invariant report == redirect_one_at_a_time.after(tag).report

        if redirect_one(stages[tag], edit addresses[tag], from, to) {
          report[count] = Tag(tag)
          count += 1
        }
      }
    } else {
      // The plain version changes nothing on its way through this group.
      prove every tag in start..end + 1 {
        redirect_one_at_a_time.after(tag).count == count
          and redirect_one_at_a_time.after(tag).addresses == addresses
          and redirect_one_at_a_time.after(tag).report == report
      }
    }

    start = end
  }

  count
}

// Returns false only if there's a whole group of addresses at start, and none of them is the one
// that's wanted.
inline fn may_have(addresses: [PhysicalBlock], start: Size, wanted: PhysicalBlock) -> Bool {
  claim result
    or (start + group_size <= addresses.size
      and every tag in start..start + group_size { addresses[tag] != wanted })

  if start + group_size > addresses.size { return true }
  var matches: u32 = 0
  for k in 0..group_size {
    matches |= if addresses[start + k] == wanted { u32(1) } else { 0 }
  }

  matches != 0
}
