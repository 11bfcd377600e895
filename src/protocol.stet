// Parses requests. README.md lists them.
import unicode
import ./cells
import ./page { LineId }
import ./place { Width }
import ./print_edits { PrintEdit }
import ./reader { Move, Stroke }
import ./refusal { Refusal }

pub type Side = braille(Width) | print
pub data SignIn { token: Text, side: Side }

pub type Key = move(Move) | stroke(Stroke) | restore

// A `give` that has no owner frees its lines.
pub type PrintRequest = edits(PrintEdit) | give(lines: List<LineId>, owner: Text?)

pub fn parse_sign_in(request: Str) -> SignIn? {
  match request.words().list() {
    ["braille", token, width] => {
      SignIn { token, side: :braille(try Width.of(try width.parse_digits(10))) }
    }
    ["print", token] => SignIn { token, side: :print }
    else => none
  }
}

pub fn parse_key(request: Str) -> Key {
  (command, argument) = split_command(request)
  key: Key = match command {
    "type" => return :stroke(:cells(parse_cells(argument)))
    "route" => return :move(:route(parse_number(argument)))
    "enter" => :stroke(:enter)
    "backspace" => :stroke(:backspace)
    "restore" => :restore
    "next" => :move(:next)
    "previous" => :move(:previous)
    "top" => :move(:top)
    "bottom" => :move(:bottom)
    "mine" => :move(:mine)
    "left" => :move(:left)
    "right" => :move(:right)
    "visit" => :move(:visit)
    "back" => :move(:back)
    "stay" => :move(:stay)
    else => fail Refusal.unknown_command
  }

  if not argument.is_empty() { fail Refusal.bad_arguments }
  key
}

pub fn parse_print_request(request: Str) -> PrintRequest {
  (command, argument) = split_command(request)
  if command != "give" { return :edits(parse_print_edit(request)) }

  [ids, name] = argument.split('|').list() else fail Refusal.bad_arguments
  if ids.is_blank() { fail Refusal.bad_arguments }
  :give(ids.words().map(id => parse_number(id)), if name.is_blank() { none } else { name.trim() })
}

fn parse_print_edit(request: Str) -> PrintEdit {
  (command, argument) = split_command(request)
  match (command, argument.split('|').list()) {
    ("add", [words]) => :add(parse_words(words))
    ("insert", [line, words]) => :insert(parse_number(line), parse_words(words))
    ("change", [line, old_words, new_words]) => {
      :change(parse_number(line), parse_words(old_words), parse_words(new_words))
    }
    ("remove", [line, words]) => :remove(parse_number(line), parse_words(words))
    ("add" | "insert" | "change" | "remove", _) => fail Refusal.bad_arguments
    else => fail Refusal.unknown_command
  }
}

// Keyboards encode some letters in different ways, and a word that looks the same is the same.
fn parse_words(text: Str) -> List<Text> { unicode.words(text).map(word => unicode.nfc(word)) }

fn split_command(request: Str) -> (Str, Str) {
  (command, rest) = request.trim().cut(' ')
  (command, (rest else "").trim())
}

fn parse_cells(text: Str) -> List<cells.Cell> {
  if text.is_empty() { fail Refusal.bad_arguments }
  cells.from_patterns(text) else cells.from_dots(text) else fail Refusal.bad_arguments
}

fn parse_number(text: Str) -> Size {
  number = text.trim().parse_digits(10) else fail Refusal.bad_arguments
  Size.of(number) else fail Refusal.bad_arguments
}
