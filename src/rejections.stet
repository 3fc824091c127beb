// Which payments a partner's request rejects, and why.
import error
import json { Json }
import ./edits { Label }

// A record's place in the file, which needn't be its payment's number.
pub type Position = Int where it >= 1

// One item of a partner's request to reject payments.
pub data SentRejection { position: Position, reason: Label }
pub SentRejection is Json

// Returns the first mention of each position that isn't among those rejected `earlier`, in a file
// of `count` records.
pub fn first_mentions(sent: [SentRejection], earlier: Set<Int>, count: Int) -> List<SentRejection> {
  claim succeeds == every one in sent { one.position <= count }

  // No payment is rejected twice.
  claim if succeeds {
    every i in 0..result.size {
      not earlier.has(result[i].position)
        and every j in 0..i { result[j].position != result[i].position }
    }
  }

  // None is rejected that wasn't sent, and each that's new keeps its first reason.
  claim if succeeds {
    every one in result { sent.has(one) }
  }

  claim if succeeds {
    every i in 0..sent.size {
      if not earlier.has(sent[i].position)
          and every j in 0..i { sent[j].position != sent[i].position } {
        result.has(sent[i])
      }
    }
  }

  if sent.any(one => one.position > count) {
    fail error.conflict(
      "That batch's file has no record at that position.",
      code: "no_such_position",
    )
  }

  var mentions = List<SentRejection>()
  for one in sent {
    if not earlier.has(one.position) and not mentions.any(other => other.position == one.position) {
      mentions.push(one)
    }
  }

  mentions
}
