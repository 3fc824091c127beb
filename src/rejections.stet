// Which payments a partner's request rejects, and why.
import json { Json }
import ./edits { Label }

// A record's place in the file, which needn't be its payment's number.
pub type Position = Int where it >= 1

pub data Named { position: Position, reason: Label }
pub Named is Json

// Returns the reason for each position that's named, unless it's among those rejected `earlier`.
pub fn first_reasons(named: [Named], earlier: Set<Int>) -> Map<Int, Text> {
  // A payment is never rejected twice, and none is rejected or passed over against the request.
  claim every position: Int {
    result.has(position)
      == (not earlier.has(position) and named.any(one => one.position == position))
  }

  claim every i in 0..named.size {
    if not earlier.has(named[i].position)
        and every j in 0..i { named[j].position != named[i].position } {
      result.get(named[i].position) == some(named[i].reason)
    }
  }

  var reasons = Map<Int, Text>()
  for one in named {
    if not earlier.has(one.position) and not reasons.has(one.position) {
      reasons[one.position] = one.reason
    }
  }

  reasons
}
