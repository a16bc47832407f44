#!/usr/bin/env python3
"""However a script reads a setting, the check asks for it, or says that there may be more."""
import sys

sys.dont_write_bytecode = True
from comparison import compare_needs

CODE, TEXT = "import os; os.environ['NAME']", "$NAME"

READS = [
    "exec(open('code.cfg').read())", "exec(compile(open('code.cfg').read(), 'code', 'exec'))", f'exec("{CODE}")',
    "eval(open('code.cfg').read().split('; ')[-1])", "import runpy; runpy.run_path('code.cfg')",
    "exec(open(os.getenv('OTHER', 'code.cfg')).read())",
    "assert '$' not in os.path.expandvars(open('text.cfg').read())",
    "assert '$' not in os.path.expandvars(open(os.getenv('OTHER', 'text.cfg')).read())",
    "for line in open('text.cfg'): assert '$' not in os.path.expandvars(line)",
    "import posix; posix.environ[b'NAME']", "from posix import environ; environ[b'NAME']",
    "os.path.os.environ['NAME']", "import shutil; shutil.os.getenv('NAME').strip()",
    "sys.modules['os'].environ['NAME']", "getattr(os, 'environ')['NAME']", "os.environb[b'NAME']",
    "import string; string.Template('$NAME').substitute(os.environ)", "'{NAME}'.format_map(os.environ)",
    "'%(NAME)s' % os.environ", "import functools; functools.partial(os.getenv, 'NAME')().strip()",
]

# What's written out, or comes from the settings file itself, holds no surprises.
COPES = ["eval('1 + 1')", "eval(os.getenv('NAME', 'False'))", "os.path.expandvars(os.getenv('NAME', 'x'))",
         "os.path.expandvars(os.path.expanduser(os.getenv('NAME', '~')))", "os.path.expandvars('x')",
         "def unused(path): return os.path.expandvars(path)"]

compare_needs("readers", [{"main.py": read, "code.cfg": CODE, "text.cfg": TEXT} for read in READS], COPES, may_be_gap=True)
