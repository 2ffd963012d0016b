// Short ways to write movements, for the tests of the rules.
import ./ledger { Amount, Kind, Movement }

// A movement of bolts by crew 1. Its entry's id is its hour.
pub fn moved(
  kind: Kind,
  quantity: Amount,
  hour: Int,
  job: Int? = 1,
  transferred: Amount = 0,
) -> Movement {
  at = Moment.epoch() + 1h * hour
  Movement {
    entry_id: hour,
    crew_id: 1,
    job_id: job,
    part: "BOLT",
    kind,
    at,
    quantity,
    transferred,
  }
}
