// The states that a batch goes through. No column holds one, since it follows from the steps that
// the batch's row records, whichever program took them.
import sql { Row }

pub type State = open | sealed | taken | settled | withdrawn
pub State is Row

// Select this from a batch's row to get its State.
pub const column: Sql = """
  case
    when is_withdrawn then 'withdrawn'
    when is_settled then 'settled'
    when reference is not null then 'taken'
    when is_sealed then 'sealed'
    else 'open'
  end as state
  """
