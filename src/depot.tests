// Handheld 1's carrier leaves first, then 2's, and so on. The roster has them the other way round.
fn depot_of(carrier_count: HandheldId, block_count: BlockCount) -> Depot {
  var carriers = List<Carrier>()
  for id in reverse 1..=carrier_count {
    carriers.push(Carrier { handheld: id, name: "carrier {id}", leaves: Moment.epoch() + 1m * id })
  }

  Depot(carriers, block_count)
}

fn Depot.report_missing(edit self, id: HandheldId, missing: [Size]) {
  @report(id, BitSet.of(missing).complement(@block_count))
}

fn Depot.next_poll(edit self) -> List<Size>? {
  :poll(asked) = @next() else return none
  asked.list()
}

test "the first transmission asks everyone to report" {
  var depot = depot_of(3, 4)
  expect depot.next_poll() == [1, 2, 3]
}

test "a handheld is loaded once it reports every block, and isn't asked again" {
  var depot = depot_of(2, 4)
  depot.report_missing(2, [])
  expect depot.loaded().list() == [2]
  expect depot.next_poll() == [1]
}

test "a handheld that has lost blocks is no longer loaded" {
  var depot = depot_of(1, 4)
  depot.report_missing(1, [])
  depot.report_missing(1, [0, 3])
  expect depot.loaded().is_empty()
  expect depot.handhelds[0].missing.list() == [0, 3]
}

test "a report from an unknown handheld, or of a block past the end, is refused" {
  var depot = depot_of(1, 4)
  expect depot.report(2, BitSet.of([0])) fails :unknown_handheld
  expect depot.report(1, BitSet.of([0, 1, 2, 3, 4])) fails :no_such_block
  expect depot.loaded().is_empty()
}
