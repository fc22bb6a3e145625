// Why a request was refused. The client is sent the case's name.
pub type Refusal =
  | exists     // The chunk has already been added.
  | differs    // The trace already has a chunk with that number, and it had other events.
  | gap        // The chunk before this one hasn't been added.
  | full       // The server has no room for another trace, or for more waiting events.
  | no_trace   // There's no such trace.
  | not_ready  // The chunk hasn't been added, or its starting states aren't known yet.
  | counted    // The chunk's results have already been recorded.
  | misfit     // The report has news of a task that the chunk doesn't name.
