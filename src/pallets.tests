test "an odd pallet goes to the partner who's named first" {
  expect deal(4, [9, 9]) == [2, 2]
  expect deal(5, [9, 9]) == [3, 2]
  expect deal(2, [9, 9, 9]) == [1, 1, 0]
}

test "the others take what one partner has no room for" {
  expect deal(10, [1, 0, 9, 9]) == [1, 0, 5, 4]
}

test "a huge lot is dealt at once" {
  most = Int.max_value()
  expect deal(most, [most, 1, most]) == [most / 2, 1, most / 2]
}

test "dealing matches handing out one pallet at a time" (sizes: List<u8>, draw: u16) {
  room: List<Amount> = sizes.map(size => Int(size))
  pallets = Int(draw) % (room.sum() + 1)
  var expected = List<Amount>.filled(room.size, 0), left = pallets
  while left > 0 {
    for at in 0..room.size {
      if left > 0 and expected[at] < room[at] {
        expected[at] += 1
        left -= 1
      }
    }
  }

  expect deal(pallets, room) == expected
}
