// The states that a batch goes through. No column holds one, since it follows from the steps that
// the batch's row records, whichever program took them.
import error
import sql { Row }

pub type State = open | sealed | taken | settled | withdrawn
pub State is Row

// The reply to a request that a batch in this state can't take.
pub fn State.refusal(self) -> error.Error {
  match self {
    :open => error.conflict("That batch isn't sealed yet.", code: "open")
    :sealed => error.conflict("That batch is sealed.", code: "sealed")
    :taken => error.conflict("That batch has been taken.", code: "taken")
    :settled => error.conflict("That batch has been settled.", code: "settled")
    :withdrawn => error.conflict("That batch has been withdrawn.", code: "withdrawn")
  }
}

// The condition that a batch's row meets while it's open.
pub const is_open: Sql = "not is_sealed and not is_withdrawn"

// Select this from a batch's row to get its State. Head.state gives the same answer.
pub const column: Sql = """
  case
    when {is_open} then 'open'
    when is_withdrawn then 'withdrawn'
    when is_settled then 'settled'
    when reference is not null then 'taken'
    else 'sealed'
  end as state
  """
