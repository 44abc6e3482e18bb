// How a backup's spare capacity is divided among the labs that call on it at once.
import ./network { Samples }

// Gives everyone what they want if there's room, and otherwise divides `capacity` in proportion.
pub fn share_out(capacity: Samples, wants: [Samples]) -> List<Samples> {
  spec total = wants.sum()
  claim result.size == wants.size
  claim result.sum() == min(capacity, total)
  claim every i in 0..wants.size { result[i] <= wants[i] }
  claim if total <= capacity { result == wants }

  // Nobody loses a whole sample to rounding, or gains one.
  claim if total > capacity {
    every i in 0..wants.size { -total < result[i] * total - capacity * wants[i] < total }
  }

  wanted = wants.sum(want => Int(want))
  if wanted <= capacity { return copy wants }

  // What's rounded off one share is carried to the next, so no capacity is left idle.
  var shares = List<Samples>(), carry = 0
  for done, want in wants {
    invariant shares.size == done and 0 <= carry < wanted
    invariant shares.sum() * wanted + carry == capacity * wants[..done].sum()
    invariant every i in 0..done {
      shares[i] <= wants[i] and -wanted < shares[i] * wanted - capacity * wants[i] < wanted
    }

    due = capacity * want + carry
    shares.push(due / wanted)
    carry = due % wanted
  }

  shares
}

expect share_out(50, [30, 20]) == [30, 20]
expect share_out(40, [30, 20]) == [24, 16]
expect share_out(10, [10, 10, 10]) == [3, 3, 4]
expect share_out(0, [5, 0]) == [0, 0]
expect share_out(7, []).is_empty()
