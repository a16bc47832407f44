#!/usr/bin/env python3
"""A script that catches an error hasn't coped unless it still does its work.

So these programs count as failing unless their message has been posted by the time they end.
"""
import itertools
import sys

sys.dont_write_bytecode = True
from comparison import compare_needs

READS = ["os.environ['NAME']", "os.environ.get('NAME').strip()", "int(os.getenv('NAME'))"]
CATCHES = ["except", "except Exception", "except BaseException as error", "except (OSError, Exception)"]
WORK = ["post(READ)", "reply = post(READ)", "return post(READ)", "return bool(post(READ))",
        "token = READ; reply = post(token)", 'reply: int = post(f"Bearer {READ}")']
GIVING_UP = ["pass", "print('failed')", "return", "return None", "return False", "reply = None",
             "print('failed'); is_sent = False", "problem = 'not sent'"]

# Each is a body and a handler that leave a value in `token`.
FALLBACKS = [("token = READ", "token = 'x'"), ("token = READ", "pass"), ("token = int(READ)", "print('using 5')"),
             ("token = float(str(READ).strip())", "pass"), ("token = repr(READ)", "token = 'x'"),
             ("token = repr(READ)", "token = rows()[0]"), ("token = bool(READ)", "token = False")]


def program(read, body, catch, handler, last=""):
    job = f"def job():\n  token = 5\n  try: {body}\n  {catch}: {handler}\n  {last}"
    return job.replace("READ", read) + "\njob()\nexpect_post()"


compare_needs("dropped_work", [program(*parts) for parts in itertools.product(READS, WORK, CATCHES, GIVING_UP)],
              [program(read, body, catch, handler, "post(token)")
               for read, catch, (body, handler) in itertools.product(READS, CATCHES, FALLBACKS)])
