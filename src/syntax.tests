fn parse_one(source: Str) -> Forest { Parser.parse([copy source.bytes]) }

test "a call keeps its arguments and its line" {
  nodes = parse_one("\ngetenv('PORT', default=25)").nodes
  expect nodes[..4] == [
    Node { script: 0, line: 2, form: :literal(:text("PORT")) },
    Node { script: 0, line: 2, form: :literal(:integer(25)) },
    Node { script: 0, line: 2, form: :variable("getenv") },
    Node { script: 0, line: 2, form: :call(2, [:plain(0), :labeled("default", 1)]) },
  ]
}

test "a script that isn't Python 3 doesn't spoil the others" {
  forest = Parser.parse([copy "x = 1\nprint 'hi'".bytes, copy "pass".bytes, [0], [0xff]])
  expect forest.scripts == [:invalid(2), :tree(1), :invalid(1), :invalid(1)]
}

test "a script's own encoding is respected" {
  source = concat(["# coding: latin-1\n'", [0xa3], "'"])
  expect Parser.parse([source]).nodes[0].form == :literal(:text("£"))
}

test "unusual syntax is accepted" {
  source = each(
    "x = 10**30, 99999999999999999999999, 1j, ..., b'\\xff', '\\ud800', -1.5",
    "async def f(a, /, b=1, *c, d, e=2, **g):\n  async with a as b: yield await c",
    "match x:\n  case 1 | None if y: pass\n  case [a, *b]: pass\n  case c: pass",
    "try: a, *b = \{**c, 1: 2}\nexcept* (A, b.C) as e: raise\nfinally: del a[1:2]",
    "from . import a as b\nimport c.d\nwhile (n := f'\{a!r:>\{b}}' % 3): n += 1",
    "@a\nclass B(C, metaclass=D):\n  e: int\n  f = \{k: v for k, v in g if k}",
  )
  expect parse_one(source).scripts[0] is :tree(_)
}
