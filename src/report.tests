import ./filled
import ./helpers { sheet_of }

const script = """
  login(os.environ['PASSWORD'], int(os.getenv('PORT', '25')))
  if os.getenv('SMS', 'false') == 'true': text(os.getenv('TOKEN'), float(os.getenv('DELAY', 1)))
  if os.getenv('MODE', 'plain') not in ('plain', 'tls'): raise E
  if os.getenv('DRY'): print('dry')
  if os.getenv('STYLE') == 'short': print('short')
  greet(os.getenv('GREETING', 'Hello'))
  """

fn checked(source: Str, text: Str) -> Text {
  known = sheet_of(source)
  render(known, review.findings(known, filled.parse(text)))
}

test "a good file passes" {
  text =
    each("PASSWORD=x", "PASSWORD=''\nSMS=no\nDELAY=junk", "PASSWORD=x\nSMS=true\nTOKEN=t\nMODE=tls")
  expect checked(script, text) == "Checked 9 settings, and found no problems.\n"
}

test "each problem is reported once" {
  (line, words) = each(
    (
      "PASSWORD=",
      "line 2: PASSWORD needs a value. Without it, a.py:1 has nothing to fall back on.",
    ),
    (
      "SMS=true",
      "TOKEN needs a value, given what you chose for SMS. Without it, a.py:2 passes on None.",
    ),
    ("PORT=25.0", "line 2: PORT has to be a whole number, for a.py:1."),
    ("PORT=", "line 2: PORT has to be a whole number, for a.py:1."),
    ("DELAY=1s\nSMS=true\nTOKEN=t", "line 2: DELAY has to be a number, for a.py:2."),
    ("SMS=True", "line 2: SMS isn't spelled in a way that a.py:2 understands. See the template."),
    ("SMS=maybe", "line 2: SMS isn't spelled in a way that a.py:2 understands. See the template."),
    ("MODE=ssl", "a.py:3 stops with an error, given what you chose for MODE."),
    ("DRY=false", "line 2: DRY is turned on by any value at all. To turn it off, remove the line."),
    ("oops", "line 2 isn't of the form NAME=value, or its quotes don't match."),
  )
  lines = checked(script, "PASSWORD=x\n{line}").lines().map(text => Text(text))
  expect lines[0] == "Problem: {words}"
    and lines.last() == "Checked 9 settings, and found 1 problem."
}

test "a warning doesn't fail the file" {
  (line, words) = each(
    (
      "STYLE=long",
      "line 2: STYLE isn't one of the choices that the scripts look for. See the template.",
    ),
    (
      "GREETING=",
      "line 2: GREETING is blank, which may replace its default. To keep the default, remove the line.",
    ),
    ("PORT=$\{P}", "line 2: PORT uses another variable, so its value wasn't checked."),
    ("PASSWORD=y", "line 1 is replaced by a later line with the same name."),
    ("OTHER=1", "line 2 sets a name that the scripts don't read."),
    ("GRETING=1", "line 2 sets a name that the scripts don't read. Did you mean GREETING?"),
  )
  expect checked(script, "PASSWORD=x\n{line}")
    == "Warning: {words}\nChecked 9 settings, and found no problems.\n"
}

test "a setting is asked for if it can't be told whether it's needed" {
  expect checked(script, "PASSWORD=x\nSMS=$\{S}").starts_with("Problem: TOKEN needs a value")
}

test "a range that the script insists on is checked" {
  source = "if not 1 <= int(os.environ['PORT']) <= 65535: exit('bad port')"
  expect checked(source, each("PORT=0", "PORT=65536")).starts_with("Problem: a.py:1 stops")
  expect checked(source, each("PORT=1", "PORT=65535")).starts_with("Checked")
}

test "a file isn't called good while there's a gap" {
  expect checked("os.getenv(f())", "")
    .ends_with("Look at the places above before you rely on this file.\n")
}

// Each of these is the start of a line, and the secret is the rest.
table Slot   | start: Str {
  password   | "PASSWORD="
  number     | "PORT="
  switch     | "SMS="
  choice     | "MODE="
  other      | "STYLE="
  stray      | "OTHER="
  open_quote | "TOKEN='"
  own_line   | ""
}

test "no secret appears in a report, wherever it's written" (
  slots: List<Slot>,
  tail: Text,
  looks_like_name: Bool,
) {
  secret = "hunter2{if looks_like_name { "==" } else { "" }}{tail}"
  text = slots.map(slot => slot.start + secret).join("\n")
  expect not checked(script, text).contains("hunter2")
}

test "a report doesn't say how many parts a value has, or whether it's too few or too many" (
  extra: List<Bool>,
) {
  source = "a, b, c = os.environ['A'].split(':')"
  too_many = "A=:::" + extra.map(is_colon => if is_colon { ":" } else { "x" }).join("")
  expect checked(source, each("A=x", "A=x:y", too_many))
    == "Problem: line 1: A has to have 3 parts, for a.py:1.\nChecked 1 setting, and found 1 problem.\n"
}

test "parts are checked under the same conditions as a number" {
  source = each(
    "if os.getenv('ON'): USE",
    "if os.getenv('ON') == 'no': USE",
    "try: USE\nexcept ValueError: a = b = 1",
    "if late(): USE",
  )
  text = each("A=x", "A=x\nON=1", "A=$\{B}", "A=''")
  expect checked(source.replace("USE", "a, b = os.environ['A'].split(':')"), text)
    == checked(source.replace("USE", "a = int(os.environ['A'])"), text)
      .replace("be a whole number", "have 2 parts")
}

test "unpacking a split doesn't change a setting's type" {
  split = "os.environ['A']." + each("split(':')", "split(':', 1)", "rsplit(':')")
  expect sheet_of("a, b = {split}").settings[0].kind == sheet_of("a = {split}").settings[0].kind
}

test "a part that can't be converted is reported at its conversion" {
  (code, words) = each(
    ("int(b)", "be a whole number"),
    ("float(b.strip())", "be a number"),
    ("json.loads(b)", "be JSON"),
    ("distutils.util.strtobool(b)", "be yes or no"),
    ("[int(n) for n in b.split(',')]", "be a list of whole numbers"),
  )
  source = each(
    "a, b = os.environ['A'].split(':')\n\n{code}",
    "def read(name):\n  b = os.environ[name].split(':')[1]\n  {code}\nread('A')",
    "for item in os.environ['A'].split(';'):\n  a, b = item.split(':')\n  {code}",
  )
  expect checked(source, "A=1:hunter2")
    == "Problem: line 1: A has a part that has to {words}, for a.py:3.\nChecked 1 setting, and found 1 problem.\n"
  expect checked(source, "A=x:1").ends_with("found no problems.\n")
}

test "a wrong number of parts is the only problem" {
  source = "int(os.environ['A'].split(':')[0])\na, b = os.environ['A'].split(':')\nint(a)"
  expect checked(source, each("A=x", "A=x:y:z"))
    == "Problem: line 1: A has to have 2 parts, for a.py:2.\nChecked 1 setting, and found 1 problem.\n"
}

test "what's done with a part changes neither the setting's type nor its defaults" {
  read = each("os.getenv('A', '9:30')", "(os.getenv('A') or '9:30')")
  split = "{read}." + each("split(':')", "split(':', 1)", "rsplit(':')")
  code = each("int(a)", "open(a)", "a == 'yes'", "a in ('x', 'y')", "a.split(',')")
  whole = sheet_of("send({split})").settings[0]
  apart = sheet_of(each("a, b = {split}", "a = {split}[0]") + "\n{code}").settings[0]
  expect apart.kind == whole.kind and apart.defaults == whole.defaults
}

test "a part may enable another setting" {
  source = "scheme, _, host = os.environ['A'].partition(':')\nif scheme == 'tls': os.environ['B']"
  expect checked(source, "A=plain:x").ends_with("found no problems.\n")
  expect checked(source, "A=tls:x").starts_with("Problem: B needs a value")
  expect describe.situation_words(sheet_of(source).settings[1].needs[0].when)
    == "a part of A is \"tls\""
}
