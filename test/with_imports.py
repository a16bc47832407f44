#!/usr/bin/env python3
"""Does what against_python.py does, for programs whose scripts import each other.

Each program has its helpers in one script and some of its lookups at the top of others, which may
only be imported under a condition. All the programs use the same names for their scripts.
"""
import re
import sys

sys.dont_write_bytecode = True
from against_python import HELPERS, MARKERS, Writer, compare_generated

PROGRAMS = 120
HELPER_NAMES = re.findall(r"^(?:def|class) (\w+)", HELPERS, re.MULTILINE)


class ImportingWriter(Writer):
    def path_of(self, name):
        return self.rng.choice([f"{name}.py", f"lib/{name}.py", f"{name}/__init__.py"])

    def imports(self, importer, path, names):
        """Returns a statement that imports from `path`, and what then goes before each name."""
        module = path.removesuffix(".py").removesuffix("/__init__").replace("/", ".")
        package, _, last = module.rpartition(".")
        forms = [(f"import {module}", f"{module}."), (f"import {module} as {last}_", f"{last}_."),
                 (f"from {module} import {', '.join(names)}", "")]
        if names == HELPER_NAMES:  # Python only allows this at the top of a script.
            forms.append((f"from {module} import *", ""))
        if package:
            forms.append((f"from {package} import {last}", f"{last}."))
        if package and importer.startswith("lib/"):
            forms += [(f"from . import {last}", f"{last}."), (f"from .{last} import {', '.join(names)}", "")]
        return self.rng.choice(forms)

    def with_helpers(self, importer, lines):
        statement, prefix = self.imports(importer, self.helpers, HELPER_NAMES)
        calls = rf"(?<![\w.])(?=(?:{'|'.join(HELPER_NAMES)})\()"
        return "\n".join([statement, re.sub(calls, prefix, "\n".join(lines)), ""])

    def files(self):
        self.helpers, config, extra = (self.path_of(name) for name in ("helpers", "config", "extra"))

        # The tool takes a None that nothing uses for one that an unseen script does.
        def top(name):
            return ["x = y = '5'", f"x = {self.value(1)}", f"if {self.test(0)}: y = {self.value(0)}",
                    f"{name} = {self.fill(['x', 'y', '<value>'], 1)}", "print([x, y])"]

        first, prefix = self.imports("main.py", config, ["FIRST"])
        second, late_prefix = self.imports("main.py", extra, ["SECOND"])
        main = [first, "def late():", f"    {second}", f"    return {late_prefix}SECOND",
                "def job():", f"    x, y = {prefix}FIRST, '5'", f"    if {self.test(0)}: y = late()",
                *self.block(1), self.rng.choice(["job()", "if __name__ == '__main__': job()"])]
        files = {
            "main.py": self.with_helpers("main.py", main),
            self.helpers: f"{self.rng.choice(MARKERS)}\n{HELPERS}",
            config: self.with_helpers(config, top("FIRST")),
            extra: self.with_helpers(extra, top("SECOND")),
        }
        if any(path.startswith("lib/") for path in files):
            files["lib/__init__.py"] = self.rng.choice(["", f"send(os.getenv({self.names[0]!r}, '5'))"])
        return files


compare_generated(ImportingWriter, PROGRAMS)
