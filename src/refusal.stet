// Why a request was refused. A refused request changes nothing.
pub type Refusal = unknown_command | bad_arguments | page_full

// What the client is sent after "error".
pub fn Refusal.message(self) -> Text {
  match self {
    :unknown_command => "unknown_command"
    :bad_arguments => "bad_arguments"
    :page_full => "page_full"
  }
}
