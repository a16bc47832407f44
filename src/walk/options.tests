import ../describe
import ../helpers { defaults, needs, sheet_of }

fn parsed(option: Str, code: Str) -> Text {
  "p = argparse.ArgumentParser()\np.add_argument('--a', {option})\nargs = p.parse_args()\n{code}"
}

test "a default of None stays required" {
  expect needs(parsed("default=os.getenv('A')", each("pass", "if args.a: send(args.a)")))
    == "A required"
}

test "an option's value has the setting's type" {
  (option, code, words) = each(
    ("type=float", "pass", "a number"),
    ("type=pathlib.Path", "pass", "the path of a file or a folder"),
    ("help='x'", "args.a.split(',')", "a list, separated by ','"),
    ("help='x'", "if args.a == 'yes': send()", "yes or no; for yes, write 'yes'"),
    ("help='x'", "if args.a: send()", "a flag, which any value turns on, even 'false'"),
    ("help='x'", "if args.a: print(f'Come to room \{args.a}')", "text"),
  )
  setting = sheet_of(parsed("default=os.getenv('A', ''), {option}", code)).settings[0]
  expect describe.kind_words(setting).replace("\"", "'") == words
}

test "an option may enable other settings, or make a script give up" {
  switch = "action='store_true', default=os.getenv('A') == '1'"
  expect needs(parsed(switch, "if args.a: os.environ['B']")) == "A optional; B when A is '1'"
  expect needs(parsed("default=os.getenv('A', '')", "if not args.a: exit()\nsend(args.a)"))
    == "A required"
}

test "an option's value may have a further default" {
  expect defaults(parsed("default=os.getenv('A', '')", "send(args.a or 'x')")) == "'x' at 4"
  expect defaults(parsed("type=int, default=os.getenv('A', '25')", "send(args.a)")) == "'25' at 2"
}

test "an option that isn't from a setting may be anything" {
  source = "b = os.getenv('B')\np.add_argument('--sms', action='store_true')\n"
  expect needs(source + parsed("default=os.getenv('A', '')", "if args.sms: send(b)"))
    == "A optional; B required"
}

test "an option's name may be in several parsers" {
  other = "q.add_argument('--a', default=os.getenv('B', ''))\n"
  expect needs(other + parsed("default=os.getenv('A', '')", "if not args.a: exit(1)"))
    == "A required; B required"
}

test "a stop that also depends on another option blames a value, but not a switch" {
  code = "if not args.a and not args.dry_run: exit(1)"
  expect needs(parsed("default=os.getenv('A', '')", code)) == "A required"
  expect needs(parsed("default=os.getenv('A', ''), action='store_true'", code)) == "A optional"
}

test "an absence that isn't followed is kept through an option" {
  option = "default=os.path.expanduser(os.getenv('A', ''))"
  expect needs(parsed(option, "if not args.a: exit(1)")) == "A required"
}
