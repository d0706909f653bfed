fn drain(edit pending: Pending) -> List<Size> {
  var taken = List<Size>()
  while pending.take_last(taken.last() else pending.flags.size) is some(at) { taken.push(at) }
  taken
}

test "positions come out once each, from last to first, across the ends of blocks" {
  var pending = Pending(1_024)
  pending.add_all([64, 0, 1_023, 63, 64, 65, 700, 128])
  expect drain(edit pending) == [1_023, 700, 128, 65, 64, 63, 0]
}

test "a position can be added while later ones are being taken" {
  var pending = Pending(200)
  pending.add_all([199])
  expect pending.take_last(200) == 199
  pending.add_all([3, 195])
  expect pending.take_last(199) == 195
  expect pending.take_last(195) == 3
  expect pending.take_last(3) is none
}

type Position = Int where 0 <= it < 300

test "a set that's been emptied can be used again" (rounds: List<List<Position>>) {
  var pending = Pending(300)
  for positions in rounds {
    added = positions.map(position => Size(position))
    pending.add_all(added)
    var expected = Set.of(added).into_list()
    expected.sort()
    expect drain(edit pending) == expected.reversed()
  }
}
