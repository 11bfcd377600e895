// Why a request was refused. A refused request changes nothing.
pub type Refusal =
  | unknown_command  // There's no such command.
  | bad_arguments    // An argument is missing, malformed or out of range.
  | edge             // The page goes no further that way.
  | no_notices       // There is nothing to visit.
  | not_visiting     // There is no place to go back to.
  | page_full        // The edit would make the page too large.
  | replaced         // The reader has signed in again on another connection.

// What the client is sent after "error".
pub fn Refusal.message(self) -> Text { @name }
