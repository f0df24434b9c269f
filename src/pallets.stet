// Divides a lot's pallets among partners.
import ./values { Amount }

// Deals the pallets one at a time, in the partners' order, skipping anyone who has no more room.
// Returns how many each partner gets.
pub fn deal(pallets: Amount, room: [Amount]) -> List<Amount> {
  proved require pallets <= room.sum()
  claim result.size == room.size and result.sum() == pallets
  claim every at, count in result { count <= room[at] }
  claim is_dealt_in_turn(room, result)

  var dealt = List<Amount>.filled(room.size, 0), left = pallets
  while left > 0 {
    decreases left
    invariant dealt.size == room.size and dealt.sum() + left == pallets
    invariant every at, count in dealt { count <= room[at] }
    invariant is_dealt_in_turn(room, dealt)
    invariant left == 0 or is_level(room, dealt)

    // Many rounds are dealt at once, so that a huge lot takes no longer than a small one.
    takers = List.filled_by(room.size, at => room[at] - dealt[at]).count(spare => spare > 0)
    rounds = max(left / takers, 1)
    spec before = dealt
    spec left_before = left
    for at in 0..room.size {
      invariant dealt.size == room.size and dealt.sum() + left == pallets

      // Nobody is over their room, and those whose turn hasn't come are as they were.
      invariant every other, count in dealt { count <= room[other] }
      invariant every later in at..room.size { dealt[later] == before[later] }

      // The pallets can only run out partway through a single round, and never before it starts.
      invariant rounds == 1
        or left >= rounds * range_list(at, room.size).count(later => before[later] < room[later])
      invariant left < left_before
        or (left == left_before and every done in 0..at { before[done] == room[done] })

      // Each partner so far got their full turn, unless the pallets ran out before it.
      invariant every done in 0..at {
        dealt[done] == min(before[done] + rounds, room[done])
          or (rounds == 1
            and left == 0
            and every later in done..room.size { dealt[later] == before[later] })
      }

      prove if rounds > 1 and before[at] < room[at] { left >= rounds } by {
        prove range_list(at, room.size).count(later => before[later] < room[later]) >= 1
      }

      more = min(min(rounds, left), room[at] - dealt[at])
      dealt[at] += more
      left -= more
    }
  }

  dealt
}

// A partner with room for more has as many as anyone, except that those named earlier may be one
// ahead.
pub spec fn is_dealt_in_turn(room: [Amount], dealt: [Amount]) -> Bool {
  dealt.size == room.size and every at, count in dealt {
    count == room[at] or every other, theirs in dealt {
      theirs <= if other < at { count + 1 } else { count }
    }
  }
}

// Between rounds, a partner with room for more has as many as anyone.
spec fn is_level(room: [Amount], dealt: [Amount]) -> Bool {
  dealt.size == room.size and every at, count in dealt {
    count == room[at] or every theirs in dealt { theirs <= count }
  }
}
