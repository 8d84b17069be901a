// Where a report stands today, and so where a person is offered to take it out.

pub type Standing = governs | counts | too_old | withdrawn | discarded | replaced

// One that's `unoffered` could be taken out, but that would change no depth.
pub type Offer = closed | unoffered | in_logs | in_logs_and_dredging

// `is_allowed` is src/access.stet's answer. The first row that matches wins.
pub table take_out_offer(
  is_allowed: Bool,
  standing: Standing,
  is_own: Bool,
  is_recent: Bool,
) -> Offer {
  false | _                                     | _     | _     => :closed
  _     | :governs or :counts                   | _     | _     => :in_logs_and_dredging
  _     | :too_old                              | _     | _     => :unoffered

  // An officer's discard keeps its author from making it count again.
  _     | :withdrawn                            | false | true  => :in_logs_and_dredging
  _     | :withdrawn                            | false | false => :in_logs
  _     | :withdrawn or :discarded or :replaced | _     | _     => :closed
}
