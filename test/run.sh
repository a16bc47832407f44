#!/bin/sh
# Tests the built program, $PROGRAM, on real files. It runs in an empty folder.
set -eu

# Runs a command, saves what it prints in the file out, and checks its exit code.
expect_exit() {
  expected_code=$1
  shift
  code=0
  "$PROGRAM" "$@" > out 2>&1 || code=$?
  if [ "$code" != "$expected_code" ]; then
    echo "$*: expected exit code $expected_code, but got $code: $(tail out)"
    exit 1
  fi
}

expect_text() {
  grep -qF -- "$1" out || { echo "expected '$1', but got: $(tail out)"; exit 1; }
}

# The example's scripts, from the template to a file that passes.
cp -R "$(dirname "$0")/../example/rescue" .
expect_exit 0 template rescue --out foster.env
test "$(ls -l foster.env | cut -c1-10)" = "-rw-------"
expect_exit 1 check foster.env rescue
printf '%s\n' FOSTER_SHEET=fosters.csv SMTP_HOST=mail.example SMS_ENABLED=yes > foster.env
expect_exit 1 check foster.env rescue
expect_text 'SMS_TOKEN needs a value'
echo SMS_TOKEN=hunter2 >> foster.env
expect_exit 0 check foster.env rescue
expect_exit 2 template rescue --out foster.env
grep -q hunter2 foster.env

# A script is never run.
echo 'open("ran", "w")' > script.py
expect_exit 0 list script.py
test ! -e ran

# Nesting is followed as far as Python can parse it, and reported beyond that.
{ echo 'if f(): pass'; seq 800 | sed 's/.*/elif f(): pass/'; echo "else: os.environ['A']"; } > long.py
expect_exit 0 list long.py
expect_text 'Found 1 setting.'
{ printf 'x = 1'; seq 50000 | sed 's/.*/+1/' | tr -d '\n'; } > deep.py
expect_exit 3 list deep.py
expect_text 'nested too deeply'

# A script with exponentially many paths is a gap, and doesn't stop the others from being read.
{
  seq 40 | sed 's/.*/a& = bool(os.getenv("A&"))/'
  seq 40 | sed 's/.*/if a& and done(): exit()/'
} > tangled.py
expect_exit 3 list tangled.py rescue
expect_text 'tangled.py:1 has too many paths'
expect_text 'SMTP_PASSWORD'

# Far more than a volunteer would write: 500 scripts, with 2,000 settings.
mkdir many
cp rescue/config.py many
for n in $(seq 500); do
  cat > "many/job$n.py" <<END
import os, config
def main():
    if config.flag("ON_$n"):
        for row in rows(config.need("SHEET_$n")):
            send(row, os.getenv("TOKEN_$n"), int(os.getenv("TRIES_$n", 3)), config.SMTP_HOST)
main()
END
done
expect_exit 0 list many
expect_text 'Found 2,007 settings.'

# Named one by one and without their neighbor, each has an import that's reported.
expect_exit 1 check foster.env many/job*.py  # Each also lacks its token.
test "$(grep -c 'py:1 imports code' out)" = 500

# 2,000 settings that are read through one helper, whose marker takes a second walk to follow.
{
  printf 'from dataclasses import MISSING\ndef env(name, default=MISSING):\n'
  printf '  value = os.getenv(name, default)\n  if value is MISSING: raise E\n  return value\n'
  seq 1000 | sed 's/.*/send(env("A&"), env("B&", compute()))/'
} > marked.py
expect_exit 0 list marked.py
test "$(grep -c '^  Required' out) $(grep -c '^  Default' out)" = "1000 1000"

# 300 settings that each make a new value for one variable, and 2,000 that all go into one value.
{
  echo 'reply = start()'
  seq 300 | sed 's/.*/a& = os.getenv("A&")/'
  seq 300 | sed 's/.*/if a&: reply = post(a&)/'
  echo 'config = {}'
  seq 2000 | sed 's/.*/config["b&"] = Path(os.environ["B&"]) if "B&" in os.environ else "x"/'
  echo 'app = App(config)'
  seq 500 | sed 's/.*/sent = app.send() if app.is_ready() else None/'
} > converted.py
expect_exit 0 list converted.py
test "$(grep -c '^  Optional' out) $(grep -c '^  Default' out)" = "2300 2300"

# A link to a folder isn't followed, so it's listed until it's named too.
mkdir jobs shared
echo "import lib.conf" > jobs/a.py
echo "os.environ['TOKEN']" > shared/conf.py
ln -s ../shared jobs/lib
: > empty.env
expect_exit 3 check empty.env jobs
diff - out <<END
The scripts may read more settings than were found:
  jobs/lib is a link that wasn't followed, so name it too.
Checked 0 settings. Look at the places above before you rely on this file.
END
expect_exit 3 template jobs
expect_text "#   jobs/lib is a link"
expect_exit 1 check empty.env jobs jobs/lib
diff - out <<END
Problem: TOKEN needs a value. Without it, jobs/lib/conf.py:1 has nothing to fall back on.
Checked 1 setting, and found 1 problem.
END
rm jobs/a.py
expect_exit 3 list jobs
expect_text "  jobs/lib is a link"

# The links in a skipped folder drop out, and a link to a script is a script of its own.
mkdir -p work/old
echo "os.environ['TWEET']" > work/old/tweet.py
: > work/a.py
ln -s ../../shared work/old/lib
ln -s gone.py work/old/broken.py
ln -s ../a.py work/old/a.py
ln -s old work/attic
expect_exit 2 list work
expect_exit 0 check empty.env work --skip work/old
expect_exit 0 check empty.env work work/old/lib work/old/broken.py --skip work/attic
ln -s old/tweet.py work/current.py
expect_exit 1 check empty.env work --skip work/old
expect_exit 1 check empty.env work --skip work/current.py --skip work/old/broken.py
rm work/current.py

# A link that a script may import through is still listed, and naming it finds the setting.
for case in "old/lib import old.lib.conf" "old/lib sys.path.append('old/lib'); import conf" \
    "attic import attic.tweet"; do
  link=work/${case%% *}
  echo "${case#* }" > work/a.py
  expect_exit 3 check empty.env work --skip work/old
  expect_text "  $link is a link"
  expect_exit 1 check empty.env work "$link" --skip work/old
  expect_text 'found 1 problem.'
done

# 100 settings, each of which is only read if the script hasn't given up for lack of an earlier one.
{
  printf 'def need(name):\n  if not os.getenv(name): exit()\n  return os.getenv(name)\n'
  seq 100 | sed 's/.*/send(need("A&"))/'
} > guarded.py
expect_exit 0 list guarded.py
test "$(grep -c '^  Required\. .*ends the script early' out)" = 100

# 2,000 paths that are each read, and 100 that are all looked up before any is tested or caught.
seq 2000 | sed 's/.*/open(os.getenv("A&", "gone"))/' > opened.py
expect_exit 1 check empty.env opened.py --run-in .
expect_text 'found 2,000 problems.'
{
  seq 100 | sed 's/.*/a& = os.getenv("A&", "gone")/'
  seq 50 | sed 's/.*/if not os.path.exists(a&): exit()/'
  echo 'try:'
  seq 100 | sed 's/.*/  open(a&)/'
  echo 'except OSError: pass'
} > tested.py
expect_exit 1 check empty.env tested.py --run-in .
test "$(grep -c ^Problem out) $(grep -c ^Warning out) $(wc -l < out)" = "50 50 101"

# A pipe would block if it were opened. A path that can't be looked at is missing, and isn't quoted.
mkfifo pipe
printf 'open(os.environ["A"])\nopen(os.environ["B"])\nopen(os.environ["C"])\n' > odd.py
printf 'A=pipe\nB=hunter2\0\nC=%s\n' "$(seq 2000 | sed 's/.*/hunter2/' | tr -d '\n')" > odd.env
expect_exit 1 check odd.env odd.py --run-in .
diff - out <<END
Problem: line 2: B should be an existing file, for odd.py:2.
Problem: line 3: C should be an existing file, for odd.py:3.
Checked 3 settings, and found 2 problems.
END
