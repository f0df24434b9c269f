// Divides a lot's pallets among partners.
import ./sale { Amount }

// Deals the pallets one at a time, in the partners' order, skipping anyone who has no more room.
// Returns how many each partner gets.
pub fn deal(pallets: Amount, room: [Amount]) -> List<Amount> {
  proved require pallets <= room.sum()
  claim result.size == room.size and result.sum() == pallets
  claim every at, count in result { count <= room[at] }

  var dealt = List<Amount>.filled(room.size, 0), left = pallets
  while left > 0 {
    invariant dealt.size == room.size and dealt.sum() + left == pallets
    invariant every at, count in dealt { count <= room[at] }

    // Many rounds are dealt at once, so that a huge lot takes no longer than a small one.
    takers = List.filled_by(room.size, at => room[at] - dealt[at]).count(spare => spare > 0)
    rounds = max(left / takers, 1)
    for at in 0..room.size {
      invariant dealt.size == room.size and dealt.sum() + left == pallets
      invariant every other, count in dealt { count <= room[other] }

      more = min(min(rounds, left), room[at] - dealt[at])
      dealt[at] += more
      left -= more
    }
  }

  dealt
}
