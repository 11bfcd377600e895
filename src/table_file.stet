// Reads the school's table from its file. README.md has the format.
import unicode
import ./braille_table { BrailleTable, Kind, Rule }
import ./cells { blank, Cell, from_dots }

table Problem    | explanation: Str {
  malformed      | "expected a kind, its print and its dots, or a sign and its dots"
  unknown_kind   | "there's no such kind or sign"
  bad_dots       | "expected cells such as 5-1235, none of them blank"
  reserved       | "print can't have [, ], | or a control character"
  repeated       | "an earlier line has this sign, or this kind with the same cells"
  no_number_sign | "a number_sign has to come before the first digit"
}

pub data BadTable { line_number: Int, problem: Problem }

pub BadTable is Shown {
  fn text(self) -> LogLine { "line {@line_number} of the table: {@problem.explanation}" }
}

// A sign goes in front of another entry's cells, and changes how they're read.
type Sign = virama | inherent_vowel | number_sign | capital_sign | letter_sign
data SignEntry { print: Text, cells: List<Cell> }

type Entries { rules: List<Rule> = [], signs: Map<Sign, SignEntry> = Map() }

pub fn parse(text: Str) -> BrailleTable {
  var entries = Entries {}
  for index, line in text.trim_prefix("\u{feff}").lines() {
    if line.is_blank() or unicode.trim(line).starts_with("#") { continue }
    entries.add(line) catch problem { fail BadTable { line_number: index + 1, problem } }
  }

  // Each sign also applies to what the earlier ones made, as a letter sign does to a capital.
  var rules = copy entries.rules
  for sign in Sign.all {
    entry = entries.signs.get(sign) else continue
    is_ambiguous = entries.rules.any(rule => rule.cells == entry.cells)
    rules.append(rules.filter_map(rule => with_sign(rule, sign, entry, is_ambiguous)))
  }

  BrailleTable(rules)
}

fn Entries.add(edit self, line: Str) {
  match unicode.words(line) {
    ["virama", print, dots] => @add_sign(:virama, parse_print(print), dots)
    [name, dots] => {
      sign = Sign.from_name(name) else fail Problem.malformed
      if sign is :virama { fail Problem.malformed }
      @add_sign(sign, "", dots)
    }
    [name, print, dots] => {
      kind = Kind.from_name(name) else fail Problem.unknown_kind
      cells = parse_cells(dots)
      if @rules.any(rule => rule.kind == kind and rule.cells == cells) { fail Problem.repeated }
      if kind is :digit and not @signs.has(:number_sign) { fail Problem.no_number_sign }
      @rules.push(Rule { kind, after: kind.after, print: parse_print(print), cells })
    }
    else => fail Problem.malformed
  }
}

fn Entries.add_sign(edit self, sign: Sign, print: Str, dots: Str) {
  if @signs.has(sign) { fail Problem.repeated }
  @signs[sign] = SignEntry { print, cells: parse_cells(dots) }
}

// Brackets mark dot numbers, and a bar divides a print edit's old words from its new ones.
fn parse_print(print: Str) -> Text {
  if print.has_controls() or print.bytes.any(byte => byte is '[' | ']' | '|') {
    fail Problem.reserved
  }

  unicode.nfd(print)
}

fn parse_cells(dots: Str) -> List<Cell> {
  cells = from_dots(dots) else fail Problem.bad_dots
  if cells.has(blank) { fail Problem.bad_dots }
  cells
}

// The rule for a sign followed by `rule`'s cells, if the sign can go there. A sign is ambiguous if
// its cells also stand for some print.
fn with_sign(rule: Rule, sign: Sign, entry: SignEntry, is_ambiguous: Bool) -> Rule? {
  signed = Rule { ..rule, cells: entry.cells + rule.cells }
  match (sign, rule.kind) {
    // Bharati braille puts the virama before its consonant, and print puts it after.
    (:virama, :consonant) => Rule { ..signed, kind: :letter, print: rule.print + entry.print }
    (:inherent_vowel, :vowel) => Rule { ..signed, after: :consonant }
    // In Hindi the number sign is also the letter ण, so it only counts before a word's first
    // letter.
    (:number_sign, :digit) => Rule {
      ..signed,
      after: if is_ambiguous { :start_or_mark } else { :no_digit },
    }
    (:capital_sign, _) => Rule { ..signed, print: try capitalized(rule.print) }
    (:letter_sign, :letter | :consonant | :vowel) if rule.after is :anything => {
      Rule { ..signed, after: :start_or_digit }
    }
    (:letter_sign, :symbol | :closing) => signed
    else => none
  }
}

fn capitalized(print: Str) -> Text? {
  (first, size) = try print.bytes.decode_char(0)
  capital = unicode.upper_char(first)
  if capital == first { none } else { "{capital}{print[size..]}" }
}
