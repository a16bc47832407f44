import ../helpers { needs }

test "a lookup copes if its value is tested before it's used" {
  source = each(
    "a = os.getenv('A')\nif a: send(a)",
    "a = os.getenv('A')\nif a is None: a = 'x'\nsend(a)",
    "send(os.getenv('A') or 'x')",
    "a = os.getenv('A')\nsend(int(a) if a != None else 5)",
    "a = os.getenv('A')\nx = a and a.lower() == 'x'",
    "if 'A' in os.environ: send(os.environ['A'])",
    "if os.getenv('A'): send(os.environ['A'])",
    "if (a := os.getenv('A')) and ready(): send(a)",
  )
  expect needs(source) == "A optional"
}

test "a test that doesn't protect the use isn't coping" {
  source = each(
    "a = os.getenv('A')\nif not a: print('no A')\nsend(a)",
    "a = os.getenv('A')\nif a or ready(): send(a)",
    "a = os.getenv('A')\nif a != '': send(a)",
    "a = os.getenv('A')\nif ready(): a = 'x'\nsend(a)",
    "if 'x' in os.getenv('A'): pass",
    "if ready(): os.environ['A']",
  )
  expect needs(source) == "A required"
}

test "a setting is required only when another enables it" {
  expect needs("t = os.getenv('T')\nif os.getenv('SMS'): send(t)")
    == "SMS optional; T when SMS is filled in"
  expect needs("on = os.getenv('SMS', 'no').lower() == 'yes'\nif on: os.environ['T']")
    == "SMS optional; T when SMS is 'yes'"
  expect needs("if 0 < int(os.getenv('N', 0)) <= 9: os.environ['T']")
    == "N optional; T when N is more than 0 and N is at most 9"
}

test "a switch that's on by default enables its settings when it's absent" {
  expect needs("if os.getenv('SMS', 'yes') == 'yes': os.environ['T']")
    == "SMS optional; T when SMS is 'yes', or SMS isn't set"
}

test "conditions are simplified" {
  modes = """
    match os.getenv('M'):
      case 'a': os.environ['A']
      case 'b': os.environ['B']
      case _: os.environ['C']
    """
  expect needs(modes)
    == "A when M is 'a'; B when M is 'b'; C when M isn't 'a' and M isn't 'b'; M optional"
  expect needs("if os.getenv('S'): os.environ['A']\nelse: os.environ['A']")
    == "A required; S optional"
  expect needs("if os.environ['A']: os.environ['B']") == "A required; B required"
}

test "a setting that stands in for another is needed when that's absent" {
  expect needs("send(os.getenv('A') or os.getenv('B'))") == "A optional; B when A isn't filled in"
  expect needs("send(os.getenv('A', os.getenv('B')))") == "A optional; B when A isn't set"
  expect needs("os.getenv('A', os.environ['B'])") == "A optional; B required"
}
