test "a value may be written in several ways" {
  (text, value) = each(
    ("A=x y", "x y"),
    ("\u{feff}  export A = x  \r\n", "x"),
    ("A=x # a comment", "x"),
    ("A= # a comment", ""),
    ("A=x#y=z", "x#y=z"),
    ("A=' x #\\n' # a comment", " x #\\n"),
    (`A="x\"\\n\n"`, "x\"\\n\n"),
    ("A=\"one \nB=two\"", "one \nB=two"),
    ("A=\"\\é\"", "\\é"),
  )
  file = parse(text)
  expect file.entries.map((name, entry) => "{name}:{entry.value}") == ["A:{value}"]
  expect file.malformed_lines.is_empty()
}

test "a bad line doesn't spoil the next" {
  file = parse(each("word", "=x", "A='open", "A='x' y") + "\n# B=no\nB=1")
  expect file.malformed_lines == [1] and file.entries.keys() == ["B"] and file.line_of("B") == 3
}

test "the last of two lines wins" {
  file = parse("A=no\nA=yes")
  expect file.replaced_lines == [1] and file.meaning("A") == true
}

test "a blank isn't an empty value in quotes" {
  file = parse("A=\nB=''")
  expect file.is_left_blank("A") and not file.is_left_blank("B") and not file.is_left_blank("C")
}

test "a value with a variable in it isn't judged" {
  file = parse("A=$\{B}\nC='$\{B}'")
  expect not file.raises("A", [:to_integer]) and file.raises("C", [:to_integer])
  expect file.passes(Test { name: "A", steps: [] }) is none
}

test "a misspelled name is matched to the nearest" {
  file = parse("SMTP_HOST=1\nSMPT_PORT=1\nsmtp_host=1\nOTHER=1")
  expect file.strays(["SMTP_HOST", "SMTP_PORT"]) == [(2, some(1)), (3, some(0)), (4, none)]
}

table Piece | text: Str {
  name      | "A"
  equals    | "="
  single    | "'"
  double    | "\""
  backslash | "\\"
  hash      | " #"
  newline   | "\n"
  accent    | "é"
}

test "no file makes the parser panic" (pieces: List<Piece>, other: Text) {
  _ = parse(pieces.map(piece => piece.text).join("") + other)
}

// These are the questions that package.stet lets src/review ask.
test "every answer about a file is a number, or yes or no" {
  file = parse("A=7\nB=yes")
  lines: List<Int?> = [file.line_of("A")]
  strays: List<(Int, Int?)> = file.strays(["A"])
  verdicts: List<Bool?> = [
    file.is_left_blank("A"),
    file.has_variable("A"),
    file.passes(Test { name: "A", steps: [] }),
    file.raises("B", [:to_integer]),
    file.meaning("B"),
  ]
  expect lines == [1] and strays == [(2, none)] and verdicts == [false, false, true, true, true]
}

test "any run of spaces and tabs means the same as one space" (are_tabs: List<Bool>) {
  blanks = each("\t", " ") + are_tabs.map(is_tab => if is_tab { "\t" } else { " " }).join("")
  name = each("A", "export", "exported", "export_A")
  line = each("_export_NAME_=_x_#_y", "_export_NAME='x'_#_y", "NAME=x_")
  file = parse(line.replace("_", blanks).replace("NAME", name))
  expect file.entries.map((found, entry) => "{found}:{entry.value}") == ["{name}:x"]
}
