import ../helpers { summary }
import ../infer { Script }

const experiment = """
  def shorten(text): return clip(text)
  def clip(text): return text[:int(os.environ['LIMIT'])]
  def post(): send(os.environ['KEY'])
  def main(): post()
  if __name__ == '__main__':
    print(os.environ['USER'])
    main()
  """

// Says what a script needs, with this one skipped as tweet.py.
fn needs_with(importer: Str, skipped: Str = experiment) -> Text {
  summary(infer.infer([
    Script { name: "a.py", source: copy importer.bytes },
    Script { name: "tweet.py", source: copy skipped.bytes, is_skipped: true },
  ]))
}

test "what only starting a skipped script would run drops out" {
  expect needs_with("import tweet") == ""
  importer = each(
    "from tweet import shorten\ndef main(): shorten(f())\nif __name__ == '__main__': main()",
    "import tweet\nif False: tweet.shorten('')",
  )
  expect needs_with(importer) == "LIMIT required"
}

test "a script that isn't skipped keeps its own start" {
  expect needs_with("import tweet\nif __name__ == '__main__': os.environ['A']") == "A required"
}

test "what importing a skipped script runs still counts" {
  skipped = each(
    "os.environ['A']\nif __name__ == '__main__': pass",
    "if __name__ == '__main__': pass\nelse: os.environ['A']",
    "if __name__ != '__main__': os.environ['A']",
    "def main(a=os.environ['A']): pass",
    "def main(a: os.environ['A']): pass",
    "@app.route('/')\ndef home(): os.environ['A']",
    "def key(): os.environ['A']\nclass Job(Thread):\n  def run(self): key()",
    "def __getattr__(name): os.environ['A']",
  )
  expect needs_with("import tweet", skipped) == "A required"
}

test "a skipped script's function still counts if it may be called in a way that isn't seen" {
  importer = each(
    "import tweet\ngetattr(tweet, input())()",
    "import tweet\ntweet.__dict__[input()]()",
    "import tweet\ndef never_called(): fire.Fire(tweet)",
    "import tweet\nsys.modules['tweet'].main()",
    "import tweet\nsys.modules['tweet'].__dict__[input()]()",
    "from tweet import *\nif False: post()",
  )
  expect needs_with(importer).contains("KEY required")
}
