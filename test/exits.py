#!/usr/bin/env python3
"""However a script ends for want of a switch, that's required just if the exit code isn't 0."""
import sys

sys.dont_write_bytecode = True
from comparison import compare_needs

EXITS = [
    "sys.exit(CODE)", "raise SystemExit(CODE)", "os._exit(CODE)", "from sys import exit as stop; stop(CODE)",
    "from sys import *\nexit(CODE)", "argparse.ArgumentParser().exit(CODE)",
    "argparse.ArgumentParser().exit(status=CODE, message='x')", "def main(): return CODE\nsys.exit(main())",
    "async def main(): return CODE\nsys.exit(asyncio.run(main()))",
    "async def main(): return CODE\nraise SystemExit(asyncio.run(main(), debug=False))",
    "async def main(): return CODE\nsys.exit(asyncio.new_event_loop().run_until_complete(main()))",
    "async def main(): sys.exit(CODE)\nasyncio.run(main())",
]


def programs(code):
    return [f"import {'asyncio' if 'async' in way else 'argparse'}\n"
            + way.replace("CODE", f"0 if os.getenv('NAME') else {code}") for way in EXITS]


compare_needs("exits", programs(1), programs(0))
