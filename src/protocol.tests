// The letter ड़ can arrive as one character or as two.
expect parse_print_edit("add \u{95c}\u{a0}a") == :add(["\u{921}\u{93c}", "a"])
