// The invisible marks that decoding leaves out. The encodings' cases are in text_file.stet.
import server/scenarios { run_command, wait, write_file }
import ./main { words_of }
import ./page { Layout }
import ./testing/records { record_path }
import ./testing/sitting { Sitting, on_machine, record_files }

test "invisible marks don't split words, and a zero-width space still does" with scenarios {
  option = each("", " --verse")
  on_machine(() => {
    write_file("marks.txt", "said\u{200e}, no can\u{2060}not \u{2068}Ann\u{2069}! one\u{200b}two")
    var sitting = Sitting("marks.txt{option}")
    expect sitting.shows("0 of 6 words")
      and sitting.page_lines() == ["said, no cannot Ann! one two"]
  })
}

test "a soft hyphen takes no column and no time, and the record is still the file's"
    with scenarios {
  on_machine(() => {
    text = "hy\u{ad}phen\u{ad}ation"
    write_file("soft.txt", text)
    var sitting = Sitting("soft.txt")
    expect sitting.page_lines() == ["hyphenation"]
    expect sitting.screen().count("━") + sitting.screen().count("·") == 11
    wait(1s)
    expect sitting.shows(" 166 words a minute")
    expect record_files().keys() == [record_path(text)]
  })
}

test "invisible marks don't fill a line, or make a word by themselves" with scenarios {
  on_machine(() => {
    write_file("full.txt", "{"x".repeat(26)}\u{ad}{"x".repeat(26)}")
    var sitting = Sitting("full.txt")
    expect sitting.shows("0 of 1 word") and sitting.page_lines() == ["x".repeat(52)]

    write_file("none.txt", "\u{ad} \u{2060}")
    refused = run_command("none.txt")
    expect refused.exit_code == 1 and refused.stderr == "speck: there are no words to read\n"
  })
}

// The marks that README.md says are ignored.
const marks = "\u{ad}\u{2060}\u{feff}\u{61c}\u{200e}\u{200f}\u{202a}\u{202b}\u{202c}\u{202d}\u{202e}\u{2066}\u{2067}\u{2068}\u{2069}"

// These are set differently if anything comes between them.
table Scrap  | text: Str {
  letters    | "can"
  line       | "mmmmmmmmmmmmmmmmmmmmmmmmmm"
  space      | " "
  carriage   | "\r"
  feed       | "\n"
  accent     | "\u{301}"
  woman      | "👩"
  joiner     | "\u{200d}"
  flag_half  | "\u{1f1ec}"
  unseen_gap | "\u{200b}"
}

test "a file is set just as it would be without its invisible marks, wherever they are" (
  scraps: List<(Scrap, u8?)>,
  layout: Layout,
) {
  var plain = "", marked = ""
  for (scrap, mark) in scraps.first_items(40) {
    if mark is some(index) {
      marked.push_char(marks.char_list()[index % marks.char_count()])
    }

    plain.add(scrap.text)
    marked.add(scrap.text)
  }

  meant = words_of("{plain.repeat(5)}end", layout)
  file = "{marked.repeat(5)}end"
  expect words_of(file, layout) == meant
  utf16 = "\u{feff}{file}".to_utf16().flat_map(unit => copy unit.le_bytes()[..])
  expect words_of(utf16, layout) == meant
}

test "those marks are all that's left out of a file" {
  var every_char = "", meant = ""
  for code in 1..0x11_0000 {
    char = Char.of(u32(code)) else continue
    every_char.push_char(char)
    if not marks.contains("{char}") { meant.push_char(char) }
  }

  expect decode(every_char) == meant
}
