// Why a request was refused. A refused request changes nothing.
pub type Refusal =
  | unknown_command   // There's no such command.
  | bad_arguments     // An argument is missing, malformed or out of range.
  | edge              // The page goes no further that way.
  | no_notices        // There is nothing to visit.
  | none_yours        // The pupil has no line of their own.
  | not_visiting      // There is no place to go back to.
  | nothing_erased    // The pupil has no run of `backspace` keys to restore.
  | page_full         // The edit would make the page too large.
  | not_yours         // It would change someone else's line, or join lines whose owners differ.
  | no_line           // No line has that id.
  | no_person         // Nobody of that name has a token.
  | no_match          // The line doesn't have the quoted words.
  | ambiguous         // The line has the quoted words more than once.
  | too_long          // A print edit has too many words, or too long a word.
  | no_braille(Text)  // The table has no cells for this word.
  | replaced          // The reader has signed in again on another connection.

// What the client is sent after "error".
pub fn Refusal.message(self) -> Text {
  if self is :no_braille(word) { "no_braille {word}" } else { "{self}" }
}
