// Which payments a partner's request rejects, and why.
import error
import json { Json }
import ./edits { Label }

// A record's place in the file, which needn't be its payment's number.
pub type Position = Int where it >= 1

pub data Named { position: Position, reason: Label }
pub Named is Json

// Returns the first mention of each position that isn't among those rejected `earlier`, in a file
// of `count` records.
pub fn first_named(named: [Named], earlier: Set<Int>, count: Int) -> List<Named> {
  claim succeeds == every one in named { one.position <= count }

  // No payment is rejected twice.
  claim if succeeds {
    every i in 0..result.size {
      not earlier.has(result[i].position)
        and every j in 0..i { result[j].position != result[i].position }
    }
  }

  // None is rejected that wasn't named, and each that's new keeps its first reason.
  claim if succeeds {
    every one in result { named.has(one) }
  }

  claim if succeeds {
    every i in 0..named.size {
      if not earlier.has(named[i].position)
          and every j in 0..i { named[j].position != named[i].position } {
        result.has(named[i])
      }
    }
  }

  if named.any(one => one.position > count) {
    fail error.conflict(
      "That batch's file has no record at that position.",
      code: "no_such_position",
    )
  }

  var new = List<Named>()
  for one in named {
    if not earlier.has(one.position) and not new.any(other => other.position == one.position) {
      new.push(one)
    }
  }

  new
}
