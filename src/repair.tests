import ./roster { Carrier, HandheldId }

// Plans for handhelds that are missing these blocks. Their numbers count from 0.
fn plan_for(gaps: [List<Size>], block_count: BlockCount = 8) -> Repair? {
  var handhelds = List<Handheld>()
  for id, missing in gaps {
    carrier = Carrier { handheld: id, name: "carrier {id}", leaves: Moment.epoch() }
    var handheld = Handheld(carrier, block_count)
    handheld.record_report(BitSet.of(missing))
    handhelds.push(handheld)
  }

  var audience = List<read Handheld>()
  for handheld in handhelds {
    if handheld.is_waiting() { audience.push(handheld) }
  }

  plan(audience, block_count)
}

fn describe(gaps: [List<Size>]) -> Text {
  repair = plan_for(gaps) else return "nothing"
  "{repair.blocks} for {repair.meant_for.list()}"
}

test "one packet repairs three handhelds that are missing different blocks" {
  expect describe([[4], [1], [6]]) == "[4, 1, 6] for [0, 1, 2]"
}

test "blocks aren't combined if an earlier handheld is missing both, but a later one is left out" {
  expect describe([[1], [1, 2], [2]]) == "[1] for [0, 1]"
  expect describe([[1], [2], [1, 2]]) == "[1, 2] for [0, 1]"
}

test "a handheld that has been left out keeps no block from those behind it" {
  expect describe([[0], [1], [0, 1, 2], [2]]) == "[0, 1, 2] for [0, 1, 3]"
}

test "if each block would leave somebody out, the one who leaves sooner stays in" {
  expect describe([[0], [1, 2], [0, 1], [0, 2], [1], [1]]) == "[0, 2] for [0, 1, 2]"
}

test "later handhelds can't outvote one whose only way in is an earlier one's block" {
  expect describe([[0, 1], [0], [1], [1]]) == "[0] for [0, 1]"
}

test "a block that leaves nobody out is chosen, though another would have let a handheld in" {
  expect describe([[0], [1, 2], [1], [0, 1]]) == "[0, 2] for [0, 1, 3]"
}

test "the first to leave is helped, though more of the others want another block" {
  expect describe([[], [0], [0, 5], [5], [5]]) == "[0] for [1, 2]"
}

test "of two blocks that can't go together, the one for the earlier carrier is chosen" {
  expect describe([[0], [1], [1, 2], [2], [2]]) == "[0, 1] for [0, 1, 2]"
}

test "a handheld gets the block that most others want too" {
  expect describe([[1, 2, 3], [2], [2]]) == "[2] for [0, 1, 2]"
  expect describe([[1, 2], [1, 3], [2, 4], [2, 5]]) == "[2, 3] for [0, 1, 2, 3]"
}

test "there's no repair when everyone is loaded" {
  expect describe([]) == "nothing" and describe([[], []]) == "nothing"
}

test "a repair combines no more blocks than a packet can list" {
  repair = plan_for(List.filled_by(100, block => [Size(block)]), block_count: 100)
  expect repair?.blocks == List.filled_by(64, block => Size(block))
}

test "in every small depot, a repair is for all that miss just one of its blocks, the first too" {
  for world in 1..1 << 12 {
    gaps = List.filled_by(4, id => BitSet.of_words([u64((world >> (3 * id)) & 7)]).list())
    repair = plan_for(gaps, block_count: 3) else panic("somebody is waiting")
    for id, missing in gaps {
      unknown = repair.blocks.count(block => missing.has(block))
      expect repair.meant_for.has(id) == (unknown == 1)
    }

    expect repair.meant_for.first_from(0) == gaps.find_where(missing => not missing.is_empty())
  }
}

test "in every small depot, a handheld is left out only for the sake of earlier ones" {
  for world in 1..1 << 16 {
    gaps = List.filled_by(4, id => BitSet.of_words([u64((world >> (4 * id)) & 15)]).list())
    repair = plan_for(gaps, block_count: 4) else panic("somebody is waiting")
    var needed_earlier = List<Size>()
    for id, missing in gaps {
      if repair.meant_for.has(id) {
        needed_earlier.extend(missing)
        continue
      }

      theirs = missing.filter(block => needed_earlier.has(block))
      expect theirs == missing or theirs.count(block => repair.blocks.has(block)) >= 2
    }
  }
}
