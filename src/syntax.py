"""Parses scripts with ast, and rewrites each tree in the few forms that syntax.stet declares."""
import ast
import itertools
import re
import sys
import warnings

from stet import (
    Argument, Attempt, Bitwise, Class, Forest, Form, Function, Handler, Import, Literal, Loop,
    Node, Parameter, ParameterKind, Parsed, Relation,
)

# Each operator's relation, and whether it's negated.
RELATIONS = {
    ast.Eq: (Relation.equal, False), ast.NotEq: (Relation.equal, True),
    ast.Is: (Relation.same, False), ast.IsNot: (Relation.same, True),
    ast.In: (Relation.member, False), ast.NotIn: (Relation.member, True),
    ast.Lt: (Relation.less, False), ast.LtE: (Relation.at_most, False),
    ast.Gt: (Relation.greater, False), ast.GtE: (Relation.at_least, False),
}

# The form of each operator that's followed.
OPERATORS = {
    ast.Add: Form.plus, ast.Div: Form.divided,
    ast.BitAnd: lambda left, right: Form.bitwise(left, Bitwise.both, right),
    ast.BitOr: lambda left, right: Form.bitwise(left, Bitwise.either, right),
}

# No Python variable can have this name.
TEMPORARY = "<temporary>"

STANDARD_MODULES = sys.stdlib_module_names | {"__main__"}


def parse(sources):
    warnings.simplefilter("ignore")  # Python would warn of such things as "\d" in a string.
    sys.setrecursionlimit(5000)  # Each `elif` is nested in the one before it.
    nodes, scripts, imports = [], [], []
    for script, source in enumerate(sources):
        start = len(nodes)
        try:
            lowering = Lowering(script, nodes)
            scripts.append(Parsed.tree(lowering.block(ast.parse(source).body)))
            imports += lowering.imports
        except (RecursionError, MemoryError):
            del nodes[start:]
            scripts.append(Parsed.too_deep)
        except (SyntaxError, ValueError) as error:
            # The error's message is left out, since it can quote the file, and that may be a
            # settings file that was named by mistake.
            scripts.append(Parsed.invalid(getattr(error, "lineno", None) or 1))
    return Forest(nodes, scripts, imports)


def valid_text(text):
    """Replaces any lone surrogates, which Stet's text can't hold."""
    return text.encode(errors="replace").decode()


def literal_of(value):
    """Returns None for a constant that has no Literal, such as a complex number."""
    match value:
        case None:
            return Literal.null
        case bool():
            return Literal.boolean(value)
        case int() if abs(value) < 2**63:
            return Literal.integer(value)
        case float():
            return Literal.decimal(repr(value))
        case str():
            return Literal.text(valid_text(value))


def last_name(node):
    match node:
        case ast.Call(func=inner):
            return last_name(inner)
        case ast.Name(id=name) | ast.Attribute(attr=name):
            return name
    return ""


def called_name(call):
    """Tells the `get` of `os.environ` from that of `requests`."""
    match call.func:
        case ast.Attribute(value=owner, attr="get") if last_name(owner) == "environ":
            return "getenv"
    return last_name(call)


def gives_value(statement):
    return isinstance(statement, (ast.Assign, ast.AnnAssign, ast.Return)) and statement.value is not None


def destinations(statement):
    """Says where a statement puts a value. A None or a False may only be there to report a failure."""
    match statement:
        case ast.stmt(value=None | ast.Constant(value=None | False)):
            return set()
        case ast.Return():
            return {"return"}
        case ast.Assign() | ast.AnnAssign():
            stored = (n for n in own_nodes([statement]) if isinstance(getattr(n, "ctx", None), ast.Store))
            return set(map(ast.unparse, stored))
    return set()


def own_nodes(nodes):
    """Yields these nodes and all below them, except what's inside a function or a class."""
    pending = list(nodes)
    while pending:
        node = pending.pop()
        yield node
        if not isinstance(node, (ast.FunctionDef, ast.AsyncFunctionDef, ast.Lambda, ast.ClassDef)):
            pending.extend(ast.iter_child_nodes(node))


def texts_in(nodes):
    constants = (node.value for node in own_nodes(nodes) if isinstance(node, ast.Constant))
    return [valid_text(value) for value in constants if isinstance(value, str)]


def strict_placeholders(pattern):
    """Says of each placeholder in `pattern % values` whether it does more than print, as %d does."""
    letters = re.findall(r"%(?:\([^)]*\))?[^%a-zA-Z]*([%a-zA-Z])", pattern)
    return [letter not in "sra" for letter in letters if letter != "%"]


def strict_fields(pattern):
    """Returns the positions and labels that `pattern.format` does more with than print."""
    strict, automatic = set(), itertools.count()
    for name, rest in re.findall(r"{(\w*)([^{}]*)", pattern.replace("{{", "")):
        key = name or str(next(automatic))
        if rest and not rest.startswith("!"):
            strict.add(key)
    return strict


class Lowering(ast.NodeVisitor):
    """Each method adds nodes to the forest, and returns the id of the topmost."""

    def __init__(self, script, nodes):
        self.script, self.nodes, self.line, self.imports = script, nodes, 1, []

    def add(self, form):
        self.nodes.append(Node(self.script, self.line, form))
        return len(self.nodes) - 1

    def visit(self, node):
        outer_line = self.line
        self.line = getattr(node, "lineno", outer_line)
        result = getattr(self, "visit_" + type(node).__name__, self.generic_visit)(node)
        self.line = outer_line
        return result

    def each(self, nodes):
        return [self.visit(node) for node in nodes]

    def set_aside(self, nodes):
        """Adds nodes that nothing leads to, so that only the lookups in them are evaluated."""
        self.each(node for node in nodes if node)

    def block(self, statements):
        return self.steps(*self.each(statements))

    def steps(self, *ids):
        return self.add(Form.block(list(ids)))

    def variable(self, name):
        return self.add(Form.variable(name))

    def constant(self, value):
        literal = literal_of(value)
        return self.add(Form.other([]) if literal is None else Form.literal(literal))

    def unknown(self):
        return self.add(Form.other([]))

    def assign(self, name, value):
        return self.add(Form.assignment([self.variable(name)], value))

    def note_import(self, module, level=0, names=()):
        if level > 0 or module.split(".")[0] not in STANDARD_MODULES:
            self.imports.append(Import(self.script, self.line, module, level, list(names)))

    def when(self, condition, yes):
        return self.add(Form.branch(condition, yes, self.steps()))

    def generic_visit(self, node):
        children = ast.iter_child_nodes(node)
        return self.add(Form.other(self.each(c for c in children if isinstance(c, ast.expr))))

    # Expressions

    def visit_Constant(self, node):
        if isinstance(node.value, bytes):
            return self.add(Form.bytes(node.value.decode(errors="replace")))
        return self.variable("Ellipsis") if node.value is ... else self.constant(node.value)

    def visit_Name(self, node):
        return self.variable(node.id)

    def visit_Attribute(self, node):
        return self.add(Form.attribute(self.visit(node.value), node.attr))

    def visit_Subscript(self, node):
        return self.add(Form.subscript(self.visit(node.value), self.visit(node.slice)))

    def operand(self, node, is_strict):
        """Lowers something that's formatted. A strict format raises an exception for None."""
        value = self.visit(node)
        return self.add(Form.other([value])) if is_strict else value

    def item(self, node, is_strict=False):
        if isinstance(node, ast.Starred):
            return Argument.starred(self.visit(node.value))
        return Argument.plain(self.operand(node, is_strict))

    def visit_Call(self, node):
        match last_name(node.func), node.args:
            case "import_module" | "__import__", [ast.Constant(value=str(name)), *_]:
                module = name.lstrip(".")
                self.note_import(valid_text(module), level=len(name) - len(module))
                if name == "os" or (name.isidentifier() and len(node.args) == 1 and not node.keywords):
                    return self.add(Form.imported(name, 0))
        match node:
            case ast.Call(func=ast.Name(id="dict"), args=[first], keywords=[ast.keyword(arg=None, value=second)]):
                return self.visit(ast.Dict([None, None], [first, second]))
        match node.func:
            case ast.Attribute(value=ast.Constant(value=str(pattern)), attr="format"):
                strict = strict_fields(pattern)
            case _:
                strict = set()
        arguments = [self.item(argument, str(at) in strict) for at, argument in enumerate(node.args)]
        for keyword in node.keywords:
            value = self.operand(keyword.value, keyword.arg in strict)
            arguments.append(
                Argument.labeled(keyword.arg, value) if keyword.arg else Argument.double_starred(value))
        return self.add(Form.call(self.visit(node.func), arguments))

    def visit_List(self, node):
        return self.add(Form.sequence([self.item(item) for item in node.elts]))

    visit_Tuple = visit_Set = visit_List

    def visit_Dict(self, node):
        pairs = zip(node.keys, node.values)
        return self.add(Form.dictionary([(k and self.visit(k), self.visit(v)) for k, v in pairs]))

    def join(self, form, ids):
        result = ids[0]
        for following in ids[1:]:
            result = self.add(form(result, following))
        return result

    def visit_BoolOp(self, node):
        form = Form.both if isinstance(node.op, ast.And) else Form.either
        return self.join(form, self.each(node.values))

    def visit_Compare(self, node):
        operands, tests = self.each([node.left, *node.comparators]), []
        for left, operator, right in zip(operands, node.ops, operands[1:]):
            relation, is_negated = RELATIONS[type(operator)]
            test = self.add(Form.comparison(left, relation, right))
            tests.append(self.add(Form.negation(test)) if is_negated else test)
        return self.join(Form.both, tests)

    def visit_UnaryOp(self, node):
        match node:
            case ast.UnaryOp(op=ast.Not()):
                return self.add(Form.negation(self.visit(node.operand)))
            case ast.UnaryOp(op=ast.USub(), operand=ast.Constant(value=int(n) | float(n))):
                return self.constant(-n)
        return self.generic_visit(node)

    def visit_BinOp(self, node):
        match node:
            case ast.BinOp(op=operator) if type(operator) in OPERATORS:
                return self.add(OPERATORS[type(operator)](self.visit(node.left), self.visit(node.right)))
            case ast.BinOp(op=ast.Mod(), left=ast.Constant(value=str(pattern))):
                values = node.right.elts if isinstance(node.right, ast.Tuple) else [node.right]
                return self.fill(pattern, values)
        return self.generic_visit(node)

    def fill(self, pattern, values):
        """Lowers `"a %s" % b` as if it were an f-string."""
        pieces = pattern.split("%s")
        if "%" in "".join(pieces) or len(pieces) != len(values) + 1:
            strict = strict_placeholders(pattern)
            if len(strict) != len(values):
                strict = [any(strict)] * len(values)
            return self.add(Form.formatted([self.unknown(), *map(self.operand, values, strict)]))
        parts = [self.constant(pieces[0])]
        for value, piece in zip(values, pieces[1:]):
            parts += [self.visit(value), self.constant(piece)]
        return self.add(Form.formatted(parts))

    def visit_JoinedStr(self, node):
        return self.add(Form.formatted(self.each(node.values)))

    def visit_FormattedValue(self, node):
        if node.format_spec:
            return self.generic_visit(node)
        value = self.visit(node.value)
        return value if node.conversion == -1 else self.add(Form.formatted([self.unknown(), value]))

    def visit_IfExp(self, node):
        return self.add(Form.branch(*self.each([node.test, node.body, node.orelse])))

    def visit_Yield(self, node):
        return self.add(Form.yielded(self.visit(node.value) if node.value else self.constant(None)))

    visit_YieldFrom = visit_Yield

    def visit_NamedExpr(self, node):
        return self.add(Form.assignment([self.visit(node.target)], self.visit(node.value)))

    def comprehension(self, empty, body, generators):
        body = self.steps(body)
        for generator in reversed(generators):
            for condition in reversed(generator.ifs):
                body = self.when(self.visit(condition), body)
            target, items = self.each([generator.target, generator.iter])
            body = self.add(Form.repeat(Loop(target, items, body, self.steps(), [])))
        start = self.assign(TEMPORARY, self.add(empty))
        return self.add(Form.scoped(self.add(Form.then(self.steps(start, body), self.variable(TEMPORARY)))))

    def visit_ListComp(self, node):
        append = self.add(Form.attribute(self.variable(TEMPORARY), "append"))
        body = self.add(Form.call(append, [self.item(node.elt)]))
        return self.comprehension(Form.sequence([]), body, node.generators)

    visit_SetComp = visit_GeneratorExp = visit_ListComp

    def visit_DictComp(self, node):
        entry = self.add(Form.subscript(self.variable(TEMPORARY), self.visit(node.key)))
        body = self.add(Form.assignment([entry], self.visit(node.value)))
        return self.comprehension(Form.dictionary([]), body, node.generators)

    # Definitions

    def parameters(self, arguments):
        positional = arguments.posonlyargs + arguments.args
        defaults = [None] * (len(positional) - len(arguments.defaults)) + arguments.defaults
        groups = [
            (ParameterKind.positional, positional, defaults),
            (ParameterKind.extra_positional, [arguments.vararg], [None]),
            (ParameterKind.keyword_only, arguments.kwonlyargs, arguments.kw_defaults),
            (ParameterKind.extra_keywords, [arguments.kwarg], [None]),
        ]
        self.set_aside(name.annotation for _, names, _ in groups for name in names if name)
        return [
            Parameter(name.arg, kind, default and self.visit(default))
            for kind, names, fallbacks in groups for name, default in zip(names, fallbacks) if name
        ]

    def visit_Lambda(self, node):
        start, body = len(self.nodes), self.add(Form.leave_function(self.visit(node.body)))
        function = Function("", self.parameters(node.args), start, body, False, texts_in([node.body]))
        return self.add(Form.function(function))

    def define(self, node, form):
        definition = self.add(form)
        for decorator in reversed(node.decorator_list):
            definition = self.add(Form.decorated(self.visit(decorator), definition))
        return self.assign(node.name, definition)

    def visit_FunctionDef(self, node):
        self.set_aside([node.returns])
        yields = any(isinstance(n, (ast.Yield, ast.YieldFrom)) for n in own_nodes(node.body))
        parameters, start, body = self.parameters(node.args), len(self.nodes), self.block(node.body)
        function = Function(node.name, parameters, start, body, yields, texts_in(node.body))
        return self.define(node, Form.function(function))

    visit_AsyncFunctionDef = visit_FunctionDef

    def visit_ClassDef(self, node):
        self.set_aside(keyword.value for keyword in node.keywords)
        annotated = [line.target for line in node.body if isinstance(line, ast.AnnAssign)]
        fields = [target.id for target in annotated if isinstance(target, ast.Name)]
        definition = Class(node.name, self.each(node.bases), fields, self.block(node.body))
        return self.define(node, Form.type_definition(definition))

    def visit_Import(self, node):
        steps = []
        for alias in node.names:
            self.note_import(alias.name)
            module, top = self.add(Form.imported(alias.name, 0)), alias.name.split(".")[0]
            if alias.asname or top == alias.name:
                steps.append(self.assign(alias.asname or top, module))
            else:
                steps += [module, self.assign(top, self.add(Form.imported(top, 0)))]
        return self.steps(*steps)

    def visit_ImportFrom(self, node):
        self.note_import(node.module or "", node.level, (a.name for a in node.names if a.name != "*"))
        module = self.add(Form.imported(node.module or "", node.level))
        return self.steps(*(
            self.add(Form.import_all(module)) if alias.name == "*"
            else self.assign(alias.asname or alias.name, self.add(Form.attribute(module, alias.name)))
            for alias in node.names
        ))

    # Statements

    def visit_Expr(self, node):
        match node.value:
            case ast.IfExp(test=test, body=yes, orelse=no):  # Neither side is there for its value.
                return self.visit(ast.If(test, [ast.Expr(yes)], [ast.Expr(no)]))
        return self.visit(node.value)

    def visit_Await(self, node):
        return self.visit(node.value)

    def visit_Assign(self, node):
        return self.add(Form.assignment(self.each(node.targets), self.visit(node.value)))

    def visit_AnnAssign(self, node):
        self.set_aside([node.annotation])
        return self.visit_NamedExpr(node) if node.value else self.steps()

    def visit_AugAssign(self, node):
        match node:
            case ast.AugAssign(op=ast.Sub(), value=ast.Constant(value=int(step))):  # It may be counting down.
                return self.visit(ast.AugAssign(node.target, ast.Add(), ast.Constant(-step)))
        target, value = self.each([node.target, node.value])
        form = OPERATORS.get(type(node.op))
        result = self.add(form(target, value) if form else Form.other([target, value]))
        return self.add(Form.assignment([target], result))

    def visit_Delete(self, node):
        reads = self.each(target for target in node.targets if isinstance(target, ast.Subscript))
        return self.steps(*reads, self.add(Form.assignment(self.each(node.targets), self.unknown())))

    def visit_Global(self, node):
        return self.add(Form.outer_names(node.names, isinstance(node, ast.Global)))

    visit_Nonlocal = visit_Global

    def visit_If(self, node):
        return self.add(Form.branch(self.visit(node.test), self.block(node.body), self.block(node.orelse)))

    def visit_Assert(self, node):
        message = self.each([node.msg] if node.msg else [])
        failure = self.steps(*message, self.add(Form.throw("AssertionError")))
        return self.add(Form.branch(self.visit(node.test), self.steps(), failure))

    def matches(self, pattern):
        """Returns a test of whether the temporary variable matches the pattern."""
        subject = self.variable(TEMPORARY)
        match pattern:
            case ast.MatchValue(value=value):
                return self.add(Form.comparison(subject, Relation.equal, self.visit(value)))
            case ast.MatchSingleton(value=value):
                return self.add(Form.comparison(subject, Relation.same, self.constant(value)))
            case ast.MatchOr(patterns=choices):
                return self.join(Form.either, [self.matches(choice) for choice in choices])
            case ast.MatchAs(pattern=inner, name=name):
                test = self.matches(inner) if inner else self.constant(True)
                return self.add(Form.then(self.assign(name, subject), test)) if name else test
        return self.add(Form.other([subject]))

    def visit_Match(self, node):
        rest = self.steps()
        for case in reversed(node.cases):
            test = self.matches(case.pattern)
            if case.guard:
                test = self.add(Form.both(test, self.visit(case.guard)))
            rest = self.add(Form.branch(test, self.block(case.body), rest))
        return self.steps(self.assign(TEMPORARY, self.visit(node.subject)), rest)

    def loop(self, node, target, items, body):
        names = (n for n in own_nodes(node.body) if isinstance(n, ast.Name))
        changes = sorted({name.id for name in names if isinstance(name.ctx, ast.Store)})
        return self.add(Form.repeat(Loop(target, items, body, self.block(node.orelse), changes)))

    def visit_For(self, node):
        return self.loop(node, self.visit(node.target), self.visit(node.iter), self.block(node.body))

    visit_AsyncFor = visit_For

    def visit_While(self, node):
        turn = Form.branch(self.visit(node.test), self.block(node.body), self.add(Form.next_turn))
        return self.loop(node, None, None, self.add(turn))

    def visit_With(self, node):
        entries = []
        for item in node.items:
            targets = self.each([item.optional_vars] if item.optional_vars else [])
            manager = self.add(Form.assignment(targets, self.visit(item.context_expr)))
            entries.append(self.add(Form.attribute(manager, "__enter__")))
        body = self.block(node.body)
        for item in node.items:
            match item.context_expr:
                case ast.Call(func=function, args=[_, *_] as types) if last_name(function) == "suppress":
                    handler = Handler([last_name(t) for t in types], self.steps(), False, False)
                    attempt = Attempt(body, False, [], [handler], self.steps(), self.steps())
                    body = self.add(Form.attempt(attempt))
        return self.steps(*entries, body)

    visit_AsyncWith = visit_With

    def visit_Try(self, node):
        handlers, wanted = [], {"return"}.union(*map(destinations, node.body))
        for handler in node.handlers:
            types = handler.type.elts if isinstance(handler.type, ast.Tuple) else [handler.type]
            self.set_aside(types)
            exceptions = [last_name(t) for t in types if t]
            has_value = any(map(gives_value, handler.body))
            has_fallback = any(destinations(statement) & wanted for statement in handler.body)
            handlers.append(Handler(exceptions, self.block(handler.body), has_value, has_fallback))
        calls = [called_name(inner) for inner in own_nodes(node.body) if isinstance(inner, ast.Call)]
        only_assigns = all(map(gives_value, node.body))
        body, otherwise, final = (self.block(part) for part in (node.body, node.orelse, node.finalbody))
        return self.add(Form.attempt(Attempt(body, only_assigns, calls, handlers, otherwise, final)))

    visit_TryStar = visit_Try

    def visit_Return(self, node):
        return self.add(Form.leave_function(self.visit(node.value) if node.value else self.constant(None)))

    def visit_Break(self, node):
        return self.add(Form.leave_loop)

    def visit_Continue(self, node):
        return self.add(Form.next_turn)

    def visit_Raise(self, node):
        self.set_aside([node.cause])
        name = last_name(node.exc)
        if name == "SystemExit":
            arguments = [self.item(argument) for argument in getattr(node.exc, "args", [])]
            return self.add(Form.call(self.variable("exit"), arguments))
        return self.steps(*self.each([node.exc] if node.exc else []), self.add(Form.throw(name)))
