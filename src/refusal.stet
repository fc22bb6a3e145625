// Why a request was refused. The client is sent the case's name.
pub type Refusal =
  | exists  // The trace already has a chunk with that number.
  | gap     // The chunk before this one hasn't been added.
