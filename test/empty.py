#!/usr/bin/env python3
"""Does many things with an empty default in Python, as absent.py does with None."""
import itertools
import sys

sys.dont_write_bytecode = True
from comparison import compare_needs

# Each puts the setting in `a`.
READS = ["a = os.getenv('NAME', '')", "a = (os.getenv('NAME') or '').strip()",
         "def get(name, default=''): return os.environ.get(name, default)\na = get('NAME')"]

# These are grouped by a value that they all accept.
FAILS = {
    "7": ["int(a)", "int(a, 10)", "int(a, base=10)", "int(a, 16)", "int(a, base=8)", "float(a)", "a[0]", "a[-1]",
          "x, = a", "a.split()[0]", "a.splitlines()[0]", "[int(x) for x in a.split(',')]", "assert a.isalnum()",
          "assert a.isdigit()", "assert a.startswith(('7', '8'))", "assert a.endswith(('7', '8'))",
          "if not re.match('[0-9]', a): exit(1)", "if re.fullmatch('[0-9]+', a) is None: exit(1)",
          "if not re.compile('7').search(a): raise ValueError", "re.match('(7)', a).group(1)",
          "assert list(filter(None, a.split(',')))"],
    "a:b": ["x, y = a.split(':')", "x, y = a.split(':', 1)", "x, y = a.rsplit(':', maxsplit=1)", "a.split(':')[1]",
            "a.split(':')[-2]", "x, y, *z = a.split(':')", "x, y = [p.strip() for p in a.split(':')]",
            "x, y = map(str, a.split(':'))"],
    "main.py": ["open(a)", "if not os.path.exists(a): exit(1)", "assert os.path.isfile(a)"],
    ".": ["assert os.path.isdir(a)", "os.listdir(a)", "os.chdir(a)", "os.makedirs(a, exist_ok=True)"],
    "2027-01-08": ["datetime.date.fromisoformat(a)", "datetime.datetime.strptime(a, '%Y-%m-%d')"],
}

COPES = ["send(a)", "a[:1]", "a[1:]", "a.split(',')[0]", "a.split(':', 1)[-1]", "x, *y = a.split(':')",
         "x, y, z = a.partition(':')", "if a: a[0]", "if len(a) > 3: a[3]", "a and int(a, 16)",
         "if ':' in a: x, y = a.split(':')", "p = a.split(':')\nif len(p) > 1: p[1]",
         "if a.startswith(('x', 'y')): exit(1)", "if re.search(' ', a): exit(1)",
         "m = re.match('(x)', a)\nif m: m.group(1)", "if os.path.exists(a): open(a)", "os.path.join(a, 'x')",
         "if a.isspace(): exit(1)", "send(list(filter(None, a.split(','))))",
         "try: b = a.split(':')[1]\nexcept IndexError: b = 'x'", "try: b = a[0]\nexcept LookupError: b = 'x'",
         "try: x, y = a.split(':')\nexcept ValueError: x = y = 'x'"]


def programs(uses):
    return [f"import datetime, re\n{read}\n{use}" for read, use in itertools.product(READS, uses)]


for number, (value, uses) in enumerate(FAILS.items()):
    compare_needs(f"empty{number}", programs(uses), programs(COPES if value == "7" else []), value)
