import ../helpers { needs }

test "a setting is required if its absence is lost on the way to a test that stops the script" {
  source = "missing = [n for n in ('A', 'B') if not os.getenv(n)]\n" + each(
    "if missing[:3]: exit(1)",
    "if max(map(len, missing), default=0) > 0: raise E",
    "for n in itertools.chain(missing): exit(n)",
  )
  expect needs(source) == "A required; B required"
}
