import ../helpers { needs }

test "settings may be kept in a class" {
  config = each(
    "class c:\n  on = os.getenv('SMS')\n  token = os.getenv('T')",
    "class C:\n  def __init__(s): s.on, s.token = s.get('SMS'), s.get('T')\n  def get(s, n): return os.getenv(n)\nc = C()",
    "class C:\n  on = os.getenv('SMS')\n  @property\n  def token(s): return os.environ['T']\nc = C()",
    """
      from dataclasses import dataclass, field
      @dataclass
      class C:
        on: str
        token: str = field(default_factory=lambda: os.getenv('T'))
        @classmethod
        def load(cls): return cls(os.getenv('SMS'))
      c = C.load()
      """,
    """
      class Base:
        def __init__(self, name): self.token = os.getenv(name)
      class C(Base):
        def __init__(self):
          super().__init__('T')
          setattr(self, 'on', os.getenv('SMS'))
      c = C()
      """,
  )
  expect needs(config + "\nif c.on: send(getattr(c, 'token'))")
    == "SMS optional; T when SMS is filled in"
}

test "a method that isn't seen to be called is run on the instances" {
  source = """
    class Texter:
      def __init__(self): self.token = os.getenv('T')
      def send(self): post(self.token)

    """
  expect needs(source) == "T required"
  expect needs(source + "if os.getenv('SMS'): t = Texter()")
    == "SMS optional; T when SMS is filled in"
}

test "an object that's passed on takes its attributes with it" {
  expect needs("class C: a = os.getenv('A')\nsend(C())") == "A required"
  expect needs("class Mode(Enum): a = 'a'\nMode(os.getenv('A'))") == "A required"
}

test "a method may be called on an object that comes back from a library" {
  config = "class C:\n  def get(s, n): return os.environ[n]\nc = C()\nc.get('A')\n"
  expect needs(config + "def work(c): c.get('B')\nThread(target=work, args=[c])")
    == "A required; computed_name at a.py:2"

  mailer = "class M:\n  def send(s): os.environ['A']\nm = M()\nif os.getenv('NOW'): m.send()\n"
  expect needs(mailer + "schedule(lambda m: m.send(), m)") == "A required; NOW optional"
}
