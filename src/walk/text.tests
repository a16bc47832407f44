import ../helpers { needs, sheet_of }

test "a name may be put together from parts" {
  name = each("p + '_A'", "f'\{p}_A'", "'%s_A' % p", "'\{}_\{}'.format(p, 'a').upper()")
  expect needs("p = 'APP'\nos.environ[{name}]") == "APP_A required"
  expect needs("os.environ[os.getenv('P', 'APP') + '_A']")
    == "APP_A when P isn't set; P optional; computed_name at a.py:1"
}

test "text with None in it may be printed, but not used" {
  text = each("f'https://\{a}/'", "'%s:%d' % (a, 1)", "'\{h}'.format(h=a)", "str(a)", "f'\{a!r}'")
  expect needs("a = os.getenv('A')\nprint({text})") == "A optional"
  expect needs("a = os.getenv('A')\nfetch({text})") == "A required"
  expect needs("a = os.getenv('A')\nt = {text}\nif a: fetch(t)") == "A optional"
}

test "adding to None crashes at once" {
  expect needs("print('a' + os.getenv('A'))") == "A required"
}

test "problems may be counted before the script stops" {
  source = """
    errors = 0
    if not os.getenv('A'): errors += 1
    if not os.getenv('B'): errors += 1
    if errors > 0: exit(1)
    """
  expect needs(source) == "A required; B required"
}

test "text may be filled in from a dictionary" {
  source = "c = \{'a': os.getenv('A')}\n"
  expect needs(source + "print('%(a)s' % c)") == "A optional"
  expect needs(source + "send('%(a)s' % c)") == "A required"
  expect needs(each("'%(A)s' % os.environ", "partial(os.getenv, 'A')")) == "all_settings at a.py:1"
}

test "a default that keeps doubling is only said to be worked out" {
  doubled =
    each("x + x", "f'\{x}\{x}'", "'%s%s' % (x, x)", "'\{}\{}'.format(x, x)", "x.replace('a', 'aa')")
  source = "x = 'a'\n" + "x = {doubled}\n".repeat(22) + "os.getenv('A', x)"
  expect sheet_of(source).settings[0].defaults.all(default => default.fallback is :computed)
}
