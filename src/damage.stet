// Follow-ups as a form sends them, and once they've been listed.
import ./listing { WorkOrder }

// The id only tells the rows of a form apart.
pub data Damage {
  key id: Int,
  order: WorkOrder,
  waits_for: List<Int> = [],       // the numbers of repairs that are already listed
  waits_for_rows: List<Int> = [],  // the ids of earlier rows of the same form
}

// The repairs after `last_listed` are the follow-ups of `caused_by` that have just been recorded.
pub data Batch { caused_by: Int, last_listed: Int }
