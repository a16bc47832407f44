import ../describe
import ../helpers { needs, sheet_of, sheet_of_all, summary }

fn listing(source: Str) -> Text { describe.listing(sheet_of(source)) }

test "a setting that's left with the marker for no default is required" {
  source = """
    MISSING = object()
    def env(name, default=MISSING):
      value = os.environ.get(name, default)
      if value is MISSING:
        raise RuntimeError(name)
      return value
    send(env("SMTP_PASSWORD"), int(env("SMTP_PORT", "587")))
    """
  expect listing(source) == """
    SMTP_PASSWORD
      Type: text.
      Required. Without it, a.py:5 stops with an error.
      Read at a.py:7.

    SMTP_PORT
      Type: a whole number.
      Optional.
      Default: "587" at a.py:7.
      Read at a.py:7.

    Found 2 settings.

    """
}

test "a helper in another script may test for its marker after a failed lookup" {
  conf = """
    def env(name, default=...):
      try:
        return os.environ[name]
      except KeyError:
        if default is ...:
          raise SystemExit(f"Please set \{name}")
        return default
    """
  job = "from conf import env\nif env('SMS', 'no') == 'yes':\n  send(env('SMS_TOKEN'))"
  found = sheet_of_all([("jobs/conf.py", conf), ("jobs/job.py", job)])
  expect summary(found) == "SMS optional; SMS_TOKEN when SMS is 'yes'"
  expect found.settings[1].needs[0].place.text() == "jobs/conf.py:6"
}

test "a real default, even None, isn't taken for an imported marker" {
  source = """
    from dataclasses import MISSING
    def env(name, default=MISSING):
      if name in os.environ:
        return os.environ[name]
      if default is not MISSING:
        return default
      raise KeyError(name)
    send(env("HOST"), int(env("TRIES", 3)))
    copy_to = env("COPY_TO", None)
    if copy_to:
      send(copy_to)
    """
  expect listing(source) == """
    COPY_TO
      Type: text.
      Optional.
      Read at a.py:9.

    HOST
      Type: text.
      Required. Without it, a.py:7 stops with an error.
      Read at a.py:8.

    TRIES
      Type: a whole number.
      Optional.
      Default: 3 at a.py:8.
      Read at a.py:8.

    Found 3 settings.

    """
}
