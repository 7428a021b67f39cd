// Where a repair stands. One that's `done` has its contractor's word, and waits for the manager's.
// One that's `withdrawn` was listed by mistake or is no longer wanted, and counts for nothing.
pub table Status | label: Str {
  open           | "Open"
  done           | "Awaiting acceptance"
  accepted       | "Accepted"
  withdrawn      | "Withdrawn"
}
