import ../helpers { needs, sheet_of }

test "a setting is required if its absence is lost on the way to a test that stops the script" {
  source = "missing = [n for n in ('A', 'B') if not os.getenv(n)]\n" + each(
    "if missing[:3]: exit(1)",
    "if max(map(len, missing), default=0) > 0: raise E",
    "for n in itertools.chain(missing): exit(n)",
  )
  expect needs(source) == "A required; B required"
}

test "a setting whose absence is lost is only required where it would have been missing" {
  source = """
    missing = []
    if os.getenv('SMS') and not os.getenv('T'): missing.append('T')
    if missing[:3]: exit(1)
    """
  expect needs(source) == "SMS optional; T when SMS is filled in"
  expect needs("if os.getenv('SMS') and not os.getenv('T', '')[:9]: exit(1)")
    == "SMS optional; T when SMS is filled in"
}

test "a guess is no part of what's required, and refuses no value" {
  guess = "if os.getenv('A', '').count('x'): "
  expect needs(guess + "os.environ['B']") == "A optional; B required"
  found = sheet_of("bad = not os.getenv('A', '')[:9]\nif bad and os.getenv('B') == 'x': exit(1)")
  expect found.rejections.is_empty()
}

test "a setting with a real default isn't required by an operation that isn't followed" {
  read = each("os.getenv('A', 'x')", "(os.getenv('A') or 'x')", "os.getenv('A', 0)")
  expect needs("if not max({read}, 1): exit(1)") == "A optional"
}
