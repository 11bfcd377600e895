import ./cells { from_dots }
import ./helpers { english, english_file, hindi, hindi_sums_file }
import ./table_file

fn dots(text: Str) -> List<Cell> { from_dots(text) else panic("bad dots") }

const english_words: List<(Text, Text)> = [
  ("cat", "14-1-2345"),
  ("The", "6-2346"),
  ("can", "14"),
  ("c", "56-14"),
  ("C.", "56-6-14-256"),
  ("\"Can?\"", "236-6-14-236-356"),
  (".com", "56-256-14-135-134"),
  ("?", "56-236"),
  ("a:a", "1-56-25-1"),
  ("\"was\"", "236-2456-1-234-356"),
  ("child-like", "16-36-123"),
  ("reading,", "1235-2-145-346-2"),
  ("sea", "234-15-1"),
  ("hear", "125-15-345"),
  ("distance.", "256-2345-1-1345-14-15-256"),
  ("nation", "1345-1-56-1345"),
  ("2027", "3456-12-245-12-1245"),
  ("3.5", "3456-14-256-15"),
  ("4b", "3456-145-56-12"),
  ("1st", "3456-1-234-2345"),
  ("1-2", "3456-1-36-3456-12"),
  ("ca[456]t", "14-1-456-2345"),
  ("[3456]", "3456"),
  ("[6]At", "6-6-1-2345"),
  ("[178]", "178"),
]

const hindi_words: List<(Text, Text)> = [
  ("भारत", "45-345-1235-2345"),
  ("आम", "345-134"),
  ("नमस्ते", "1345-134-4-234-2345-15"),
  ("की", "13-35"),
  ("कई", "13-1-35"),
  ("भाई", "45-345-35"),
  ("कक्षा", "13-12345-345"),
  ("हैं।", "125-34-56-256"),
  ("पढ़ो", "1234-5-12456-135"),
  ("गणित", "1245-3456-24-2345"),
  ("19", "3456-1-24"),
]

test "cells are read as print" {
  (braille, words) = each((english(), english_words), (hindi(), hindi_words))
  for (print, cells) in words { expect to_print(braille, dots(cells)) == print }
}

test "with an empty table, every cell is shown by its dot numbers" {
  expect to_print(BrailleTable([]), dots("1-2345-12345678")) == "[1][2345][12345678]"
}

test "print is written as cells" {
  (braille, words) = each((english(), english_words), (hindi(), hindi_words))
  for (print, cells) in words { expect to_cells(braille, print) == dots(cells) }
}

test "print that no cells would read as is refused" {
  expect to_cells(english(), each("café", "भारत", "a[0]b", "[1]", "[654]", "[", "a|b")) is none
}

const apostrophe_words = """
  it's it'd it'll that's that'll can't you'd you'll you're you've child's people's friend's today's
  """

// The cells of English letters, with no contractions.
fn spelled_out(braille: BrailleTable, letters: Str) -> List<Cell> {
  letters.bytes.flat_map(letter => {
    rule =
      braille.spellings([letter]).first_where(rule => rule.kind is :letter) else panic("no letter")
    copy rule.cells
  })
}

test "a word keeps its short form before an apostrophe, with or without capitals and punctuation" {
  braille = english()
  (opening, opening_cells) = each(("", List<Cell>()), ("\"", dots("236")), ("a-", dots("1-36")))
  (closing, closing_cells) =
    each(("", List<Cell>()), ("?\"", dots("236-356")), ("-a", dots("36-1")))
  is_capital = each(false, true)
  for word in apostrophe_words.words() {
    (stem, letters) = word.cut('\'')
    short_form = to_cells(braille, stem) else panic("no short form")
    start = opening_cells + if is_capital { dots("6") } else { List<Cell>() }
    end = dots("3") + spelled_out(braille, letters else "") + closing_cells
    first_letter = if is_capital { word[..1].upper_ascii() } else { word[..1].lower_ascii() }
    print = "{opening}{first_letter}{word[1..]}{closing}"

    expect to_print(braille, start + short_form + end) == print
    expect to_cells(braille, print) == start + short_form + end
    expect to_print(braille, start + spelled_out(braille, stem) + end) == print
  }
}

test "letters that look like a short form can still be written before an apostrophe" {
  braille = english()
  for stem in "x X t T c C y Y ch Ch p P fr Fr td Td".words() {
    for letters in "s d ll t re ve".words() {
      for word in ["{stem}'{letters}", "\"{stem}'{letters}?\"", "a-{stem}'{letters}-a"] {
        expect to_cells(braille, word).map(cells => to_print(braille, cells)) == word
      }
    }
  }
}

type Pick = Int where 0 <= it < 48

const pieces = """
  a b c d e f g h i j k s t x A B S T 1 2 0 . : - ' ( ) +
  the The ing ea con dis be en in ch st tion ment and was his day ound [8] [1278]
  """

test "any mix of English letters, digits and contractions can be written" (picks: List<Pick>) {
  choices = pieces.words().list()
  word = picks.map(pick => choices[pick]).join("")
  expect to_cells(english(), word) is not none
}

test "any two English pieces can be written, with or without punctuation around them" {
  braille = english()
  for first in pieces.words() {
    for second in pieces.words() {
      for word in ["{first}{second}", "\"{first}{second}?\""] {
        expect to_cells(braille, word).map(cells => to_print(braille, cells)) == word
      }
    }
  }
}

test "any two Hindi syllables can be written, unless their cells are a number" {
  braille = hindi()
  syllables = "अ आ इ ई ऋ क का कि कृ क् क्ष ष ण र ड़ ढ़ी हं न".words().list()
  words = syllables.flat_map(first => syllables.map(second => "{first}{second}"))
  expect words.filter(word => to_cells(braille, word) is none)
    == ["णअ", "णआ", "णइ", "णई", "णऋ", "णहं"]
}

// ## A number sign whose cells also stand for print

type Piece = number | letter | joiner | mark

// Pieces that read the same wherever they are, apart from the numbers. No letter has a digit's
// cell.
data Pieces { braille: BrailleTable, all: List<(Piece, Text, Text)> }

fn ambiguous_pieces() -> Pieces {
  shared_pieces: List<(Piece, Text, Text)> = [
    (:number, "7", "3456-1245"),
    (:number, "20", "3456-12-245"),
    (:joiner, "-", "36"),
    (:mark, "[178]", "178"),
  ]
  if each(true, false) {
    return Pieces {
      braille: table_file.parse(hindi_sums_file()),
      all: shared_pieces + [(:letter, "क", "13"), (:mark, "+", "56-235"), (:mark, "\u{0901}", "3")],
    }
  }

  Pieces {
    braille: table_file.parse("{english_file}suffix ble 3456\n"),
    all: shared_pieces
      + [(:letter, "ox", "135-1346"), (:mark, "+", "5-235"), (:mark, "(", "5-126")],
  }
}

type PieceIndex = Int where 0 <= it < 7

test "a number is read and written wherever its word has had no letter, but not after a digit" (
  picks: List<PieceIndex>,
) {
  Pieces { braille, all } = ambiguous_pieces()
  var cells = List<Cell>(), print = "", has_letter = false, last = Piece.joiner
  for pick in picks.first_items(12) {
    (piece, piece_print, piece_dots) = all[pick]
    longer = cells + dots(piece_dots)
    if piece is :number and (has_letter or last is :number) {
      expect not to_print(braille, longer).ends_with(piece_print)
      continue
    }

    cells = longer
    print += piece_print
    has_letter = piece is :letter or (has_letter and piece is not :joiner)
    last = piece
    expect to_print(braille, cells) == print
    expect to_cells(braille, print) is not none
  }
}
