import ../helpers { needs, sheet_of, sheet_of_all, summary }

// Says why the first setting is needed.
fn reasons(source: Str) -> Text {
  sheet_of(source).settings[0].needs.map(need => "{need.place} {need.reason.words}").join("; ")
}

test "giving up needs a setting under the same conditions as stopping with an error" {
  guard = each(
    "if not a or not b: END",
    "if not a and not b: END",
    "if not a: END\nif not b: END",
    "if a and not b: END",
    "if not all([a, b]): END",
    "if not (a or b): END",
    "if not a or late(): END",
    "if not a and not options.dry: END",
    "if (not a or a == 'changeme') and not options.dry: END",
    "if not os.getenv('DRY') and not a: END",
    "if os.getenv('SMS', '1') == '1':\n  if a is None: END",
    "if b != 'dry' and not a: END",
  )
  source = "a = os.getenv('A')\nb = os.getenv('B')\n{guard}\nsend(a or '', b or '')"
  expect needs(source.replace("END", "exit(0)")) == needs(source.replace("END", "exit(1)"))
}

test "the reason has the line that ends the script, and an error keeps its words" {
  (ending, start, expected) = each(
    ("quit()", "main()", "a.py:3 ends the script early"),
    ("os._exit(0)", "main()", "a.py:3 ends the script early"),
    ("argparse.ArgumentParser().exit()", "main()", "a.py:3 ends the script early"),
    ("return", "", "a.py:3 ends the script early"),
    ("return 1", "main()", "a.py:3 ends the script early"),
    ("return 0", "sys.exit(main())", "a.py:3 ends the script early"),
    ("return 1", "sys.exit(main())", "a.py:5 stops with an error"),
    ("raise E; return", "main()", "a.py:3 stops with an error"),
  )
  expect reasons("def main():\n  a = os.getenv('A')\n  if not a: {ending}\n  send(a)\n{start}")
    == expected
}

test "a setting stays optional if its absence isn't why the script gives up" {
  code = each(
    "if a: post(a)\n  return 0",
    "if a: post(a)\n  if not rows(): return",
    "if a: return post(a)\n  if not rows(): return\n  mail()",
    "rows = fetch(a) if a else load()\n  if not rows: return\n  mail(rows)",
    "rows = load()\n  if a: rows = [r for r in rows if r == a]\n  if not rows: return",
    "for row in rows():\n    if a: post(a)\n    if row.is_last: return",
    "def run():\n    if not a: return 0\n    post(a)\n    return 0\n  sys.exit(run())",
  )
  expect needs("def main():\n  a = os.getenv('A')\n  {code}\nmain()") == "A optional"
}

test "a setting stays optional if its default ends the script, unless that's empty" {
  read =
    each("os.getenv('A', D)", "os.getenv('A') or D", "os.environ['A'] if 'A' in os.environ else D")
  source = "a = {read}\nif {each("a == D", "a != 'live'")}: exit()\nrun(a)"
  expect needs(source.replace("D", "'off'")) == "A optional"
  expect needs(source.replace("D", "''")) == "A required"
}

test "a value is used if it's passed on, or printed past the ending, but its test's answer isn't" {
  (before, after, expected) = each(
    ("", "print(f'Dear \{a}')", "A required"),
    ("", "\{'1': mail, '2': text}[a]()", "A required"),
    ("c = Client(a or '')", "c.send()", "A required"),
    ("", "def later(): send(a)", "A required"),
    ("print(a)", "run()", "A optional"),
    ("", "run(a == '1')", "A optional"),
    ("", "run(\{'1': True, '0': False}[a])", "A optional"),
  )
  expect needs("a = os.getenv('A', '')\n{before}\nif not a: exit()\n{after}") == expected
}

test "it's the program that gives up whose uses and defaults count" {
  guard = "a = os.getenv('A')\nif a != 'live': exit()\n"
  other = ("other.py", "send(os.getenv('A', 'x'))")
  expect summary(sheet_of_all([other, ("a.py", guard)])) == "A optional"
  expect summary(sheet_of_all([other, ("a.py", guard + "send(a)")])) == "A required"
  expect summary(sheet_of_all([("conf.py", guard), ("a.py", "import conf\nsend(conf.a)")]))
    == "A required"
}

test "no value is refused for ending a script with 0" {
  expect sheet_of("a = os.getenv('A')\nif a != 'live': exit()\nrun(a)").rejections.is_empty()
}
