// Reading and writing with the school's table.
import server/scenarios { write_file }
import ../helpers { hindi_sums_file }
import ./clients {
  begin_lesson, join_braille, join_print, receive, rejoin, restart, send, with_server,
}

with scenarios

test "a short form is read and written before an apostrophe" {
  with_server(() => {
    begin_lesson(12, "6-1346-3-234-0-14-3-2345-0-13456-3-1235-15-0-124-1235-3-234-0-24-2345-3-234")
    expect join_print("parent") == "line 1 after 0 | It's can't you're friend's it's\nok"
    _ = send("teacher", "add it's can't.")
    expect receive("asha") == "notices 1"
    expect send("asha", "bottom") == "row 8 ⠭⠄⠎␣⠉⠄⠞⠲\nnotices 0\nok"
    expect send("teacher", "add x's") == "line 3 after 2 | x's\nok"
  })
}

test "after a restart with another table, the cells stay and the print is read by that table" {
  with_server(() => {
    begin_lesson(5, "14-1-456")
    expect send("teacher", "add the cat") == "line 2 after 1 | the cat\nok"

    write_file("table.txt", "letter k 14\nletter a 1\nletter t 2345\nletter r 456\n")
    restart(:shutdown)
    expect join_print("parent") == "line 1 after 0 | kar\nline 2 after 1 | [2346] kat\nok"
    expect rejoin("asha", 5) == "row 3 ⠉⠁⠸\nnotices 1\nok"

    expect send("parent", "change 2 | cat | rat") == "error no_match"
    expect send("parent", "change 2 | kat | the") == "error no_braille the"
    expect send("parent", "change 2 | kat | rat") == "line 2 after 1 | [2346] rat\nok"
    expect send("asha", "visit") == "row 0 ⠮␣⠸⠁⠞\nnotices 0\nok"
  })
}

// Asha and the teacher have an empty page, and the Hindi table has + and =.
fn with_hindi_sums(scenario: fn()) {
  with_server(() => {
    write_file("table.txt", hindi_sums_file())
    restart(:shutdown)
    _ = join_print("teacher")
    _ = join_braille("asha", 12)
    scenario()
  })
}

test "a sum is read and written with a Hindi table" {
  with_hindi_sums(() => {
    _ = send("asha", "type 3456-12-56-235-3456-14-56-2356-3456-15")
    expect receive("teacher") == "line 1 after 0 | 2+3=5"
    expect send("teacher", "add 2+3") == "line 2 after 1 | 2+3\nok"
    _ = receive("asha")
    expect send("asha", "next") == "row 0 ⠼⠃⠰⠖⠼⠉\nnotices 0\nok"
  })
}

test "with a Hindi table, the number sign is a letter once a word has had one" {
  with_hindi_sums(() => {
    words = ["2356-3456-15-2356", "1245-3456-15-146", "1234-56-3456-15", "13-56-235-3456-14"]
    _ = send("asha", "type {words.join("-0-")}")
    expect receive("teacher") == "line 1 after 0 | [2356]5[2356] गणेश पंणे क+णच"
    expect send("teacher", "add क+3") == "error no_braille क+3"
  })
}
