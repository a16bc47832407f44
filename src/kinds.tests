import ./describe
import ./helpers { sheet_of }

test "a type is inferred from what's done with the value" {
  (code, words) = each(
    ("send(a)", "text"),
    ("print(a)", "text"),
    ("if a == 'localhost': connect(a)", "text"),
    ("if not a: exit(1)", "text"),
    ("def number(x): return int(x.strip())\nnumber(a)", "a whole number"),
    ("int(a, 10)", "a whole number"),
    ("int(a, base=16)", "text"),
    ("float(a) * 2", "a number"),
    ("int(float(a))", "a number"),
    ("float(a), int(a)", "a whole number"),
    ("a.lower() in ('1', 'yes')", "yes or no; for yes, write '1' or 'yes'"),
    ("a != 'off'", "yes or no; for no, write 'off'"),
    ("distutils.util.strtobool(a)", "yes or no"),
    ("if a: print(f'on: \{a}')", "a flag, which any value turns on, even 'false'"),
    ("a == 'sms' or 'mail' == a", "a choice, where the scripts look for 'sms' or 'mail'"),
    ("send(a.split())", "a list, separated by spaces"),
    ("[int(x) for x in a.split(',') if x]", "a list of whole numbers, separated by ','"),
    ("list(map(float, a.split(';')))", "a list of numbers, separated by ';'"),
    ("json.loads(a)", "JSON"),
    ("from pathlib import Path\nPath(a)", "the path of a file or a folder"),
    ("requests.post(a)", "a web address"),
  )
  setting = sheet_of("a = os.getenv('A')\n" + code).settings[0]
  expect describe.kind_words(setting).replace("\"", "'") == words
}
