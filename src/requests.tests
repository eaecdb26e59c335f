import ./roster { Carrier }

test "any bytes at all get a reply, and a refusal changes nothing" (kind: Int, rest: List<u8>) {
  file = Delivery(List.filled(3000, u8(7)))
  var depot = Depot([Carrier { handheld: 0, name: "", leaves: Moment.epoch() }], file.block_count())
  before = copy depot
  request = concat([["NRLOS?"[kind.floor_mod(6)]], rest])
  if answer(edit depot, file, request, Moment.epoch() - 1m)[0] == 'e' { expect depot == before }
}
