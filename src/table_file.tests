import ./translate

test "a mistake in the table is reported with its line" {
  (line, problem) = each(
    ("letter b", Problem.malformed),
    ("letter b 12 extra", Problem.malformed),
    ("virama 4", Problem.malformed),
    ("leter b 12", Problem.unknown_kind),
    ("letter b 19", Problem.bad_dots),
    ("letter b 1-0-2", Problem.bad_dots),
    ("symbol [ 246", Problem.reserved),
    ("symbol | 456", Problem.reserved),
    ("symbol \u{9b} 456", Problem.reserved),
    ("letter b 1", Problem.repeated),
    ("capital_sign 46", Problem.repeated),
    ("digit 1 1", Problem.no_number_sign),
  )
  _ = parse("# A comment\n\ncapital_sign 6\nletter a 1\n{line}\n") catch e {
    expect e == BadTable { line_number: 5, problem }
    return
  }

  panic("the table was accepted")
}

test "signs combine, and a cell's dot numbers are its last reading" {
  braille = parse("\u{feff}letter_sign 56\r\ncapital_sign 6\r\nletter a 1\r\n")
  expect braille.readings(0b110000).map(rule => rule.print) == ["A", "a", "[56]"]
}

test "a no-break space divides a line of the table, as it does a print edit" {
  braille = parse("\u{a0}# A comment\nletter a\u{a0} 1\nletter\u{a0}b\u{a0}12\n")
  expect translate.to_print(braille, [0b1, 0b11]) == "ab"
}
