#!/usr/bin/env python3
"""Passes a setting through argparse. The check has to refuse just the files that stop the script."""
import itertools
import sys

sys.dont_write_bytecode = True
from comparison import compare_refusals

# Each gives the option a <DEFAULT> and a <TYPE>, and leaves its value in `a`.
WAYS = [
    "p.add_argument('--the-day', default=<DEFAULT><TYPE>)\na = p.parse_args().the_day",
    "p.add_argument('-d', dest='day', default=<DEFAULT><TYPE>)\na = p.parse_args([]).day",
    "p.add_argument('day', nargs='?', default=<DEFAULT><TYPE>)\nargs, _ = p.parse_known_args()\na = args.day",
    "p.add_argument_group('x').add_argument('-d', '--day', default=<DEFAULT><TYPE>)\na = vars(p.parse_args())['day']",
    "p.add_argument('--day'<TYPE>)\np.set_defaults(day=<DEFAULT>)\na = getattr(p.parse_args(), 'day')",
    "p.set_defaults(day=<DEFAULT>)\np.add_argument('--day'<TYPE>)\na = p.parse_intermixed_args().day",
    "p.add_argument('--day', default=<DEFAULT><TYPE>)\np.add_argument('--never', dest='day', action='store_false')\n"
    "def job(day): return day\na = job(**vars(p.parse_args()))",
    "class P(argparse.ArgumentParser): pass\nq = P()\nq.add_argument('--day', default=<DEFAULT><TYPE>)\n"
    "a = argparse.ArgumentParser(parents=[q], add_help=False).parse_args().day",
]
DEFAULTS = ["os.getenv('NAME', '')", "os.getenv('NAME', '3')", "os.getenv('NAME') or '0'", "os.environ['NAME']"]
NUMBERS = ["print(a)", "if a < 1: p.error('too few')"]
TEXTS = ["print(a)", "if not a: p.error('needed')\nprint(a)", "int(a)", "if a: float(a)",
         "if a not in ('3', 'x'): sys.exit(1)", "if a == 'x': os.environ['OTHER']"]
TYPES = {"": TEXTS, ", type=str.strip": TEXTS, ", type=int": NUMBERS, ", type=lambda text: float(text)": NUMBERS}

sources = [way.replace("<DEFAULT>", default).replace("<TYPE>", kind) + "\n" + use
           for way, default, kind in itertools.product(WAYS, DEFAULTS, TYPES) for use in TYPES[kind]]

# Only text is converted, and an option that's required stops a script that has no arguments.
sources += [
    "p.add_argument('--day', type=lambda text: int(text.strip()), default=os.getenv('NAME', 3))\np.parse_args()",
    "p.add_argument('--day', type=lambda text: text.strip(), default=int(os.getenv('NAME', 3)))\np.parse_args()",
    "a = os.getenv('NAME', '')\np.add_argument('--day', default=a, required=not a)\nsend(p.parse_args().day)",
    "def job(args): int(args.day)\np.set_defaults(job=job)\np.add_argument('--day', default=os.getenv('NAME', ''))\n"
    "args = p.parse_args()\nargs.job(args)",
]

compare_refusals("options", [f"import argparse\np = argparse.ArgumentParser()\n{source}" for source in sources],
                 [{"NAME": value} for value in [None, "3", "0", "2.5", "x"]])
