import ../helpers { needs }

test "settings may be checked together" {
  source = each(
    "for n in ['A', 'B']: os.environ[n]",
    "names = 'A'.split(',')\nnames += ['B']\nfor n in names: os.environ[n]",
    "missing = [n for n in ('A', 'B') if not os.getenv(n)]\nif missing: exit(', '.join(missing))",
    "bad = []\nfor n in \{'A', 'B'}:\n  if os.getenv(n): continue\n  bad.append(n)\nassert len(bad) == 0",
    "a, b = map(os.getenv, ['A', 'B'])\nif not all([a, b]): raise E",
    "if None in (os.getenv('A'), os.getenv('B')): raise E",
    "def need(*names):\n  if any(n not in os.environ for n in names): raise E\nneed(*['A', 'B'])",
  )
  expect needs(source) == "A required; B required"
}

test "a list of required settings may grow" {
  source = """
    names = ['A']
    if os.getenv('SMS') in ('1', 'true'): names.append('T')
    if [n for n in names if not os.getenv(n)]: exit(1)
    """
  expect needs(source) == "A required; SMS optional; T when SMS is '1' or 'true'"
}

test "a loop may look for the first setting that's set" {
  expect needs("for n in 'A', 'B':\n  if os.getenv(n): break\nelse: raise E")
    == "A when B isn't filled in; B when A isn't filled in"
}

test "None is followed into a list and out again" {
  expect needs("xs = [os.getenv('A'), os.getenv('B')]\nsend(xs[-1])") == "A optional; B required"
  expect needs("send([os.getenv('A')])") == "A required"
  expect needs("send([x for x in [os.getenv('A')] if x])") == "A optional"
}

test "a later turn of a loop may go another way" {
  source = each(
    "first = True\nfor x in rows():\n  if not first: send(a)\n  first = False",
    "xs = []\nwhile more(): xs.append(1)\nif len(xs) > 5: send(a)",
    "xs = [1]\nxs.pop()\nif not xs: send(a)",
  )
  expect needs("a = os.getenv('A')\n" + source) == "A required"
}

test "a list that's split from an empty default is empty" {
  expect needs("to = [x for x in os.getenv('A', '').split(',') if x]\nif not to: raise E")
    == "A required"
}

test "a later turn may go another way once it finds what an earlier one kept" {
  source = each(
    "seen = set()\nfor x in rows():\n  if x in seen: send(a)\n  seen.add(x)",
    "class M: n = 0\nfor x in rows():\n  if M.n > 0: send(a)\n  M.n += 1",
    "n = 0\ndef job():\n  global n\n  n += 1\n  if n > 3: send(a)\nschedule(job)",
  )
  expect needs("a = os.getenv('A')\n" + source) == "A required"
}
