// Points the queued commands that address one physical block at another. Each list is by tag.

part of queue

// Redirects one command if it needs it, and says whether it did. One that's in flight never moves.
fn redirect_one(
  stage: Stage,
  edit address: PhysicalBlock,
  from: PhysicalBlock,
  to: PhysicalBlock,
) -> Bool {
  if stage != :queued or address != from { return false }
  address = to
  true
}

// Writes the tags of the commands that moved to the start of report, and returns how many there
// are.
fn redirect_one_at_a_time(
  stages: [Stage],
  edit addresses: [PhysicalBlock],
  from: PhysicalBlock,
  to: PhysicalBlock,
  edit report: [Tag],
) -> Size {
  require addresses.size == stages.size, report.size == stages.size, stages.size < 1 << 32
  claim every tag, address in old addresses {
    addresses[tag] == if stages[tag] == :queued and address == from { to } else { address }
  }

  claim result <= report.size
  claim every tag: Tag {
    report[..result].count_of(tag)
      == Int(tag < stages.size and stages[tag] == :queued and (old addresses)[tag] == from)
  }

  var count: Size = 0
  for tag in 0..stages.size {
    invariant count <= tag
    invariant every other: Tag {
      report[..count].count_of(other)
        == Int(other < tag and stages[other] == :queued and (old addresses)[other] == from)
    }

    if redirect_one(stages[tag], edit addresses[tag], from, to) {
      report[count] = Tag(tag)
      count += 1
    }
  }

  count
}
