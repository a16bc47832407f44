import ../describe
import ../helpers { sheet_of }

test "a switch's defaults are shown, though its helper spells out True and False" {
  source = """
    def flag(name, default):
      value = os.getenv(name)
      if value is None: return default
      if value.lower() in ("1", "true"): return True
      if value.lower() in ("0", "false"): return False
      raise ValueError(name)
    if flag("DRY_RUN", True): print("no mail")
    if flag("DRY_RUN", False): print("no texts")
    """
  expect describe.listing(sheet_of(source)) == """
    DRY_RUN
      Type: yes or no; for yes, write "1" or "true"; for no, write "0" or "false".
      Optional.
      Default: True at a.py:7.
      Default: False at a.py:8.
      These defaults conflict, so it's best to set a value.
      Read at a.py:7, a.py:8.

    Found 1 setting.

    """
}
