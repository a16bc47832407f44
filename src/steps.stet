// What scripts do to a setting's text, and what Python would make of a given value. The same code
// works out a default in a script and judges a value in a settings file, which Python never sees.
import json
import unicode
import ./syntax { Literal }

pub type Order = less | at_most | greater | at_least

// A call of `split`, `rsplit`, `partition` or `rpartition`. An empty separator stands for any
// whitespace, and a negative `max_splits` is no limit.
pub data Cut {
  separator: Text,
  max_splits: Int = -1,
  is_from_end: Bool = false,
  keeps_separator: Bool = false,
}

pub type Step =
  | exists
  | lower
  | upper
  | strip
  | trim(characters: Text, at_start: Bool, at_end: Bool)
  | replace(Text, Text)
  | length
  | to_integer
  | to_number
  | to_boolean
  | parse_boolean  // distutils' strtobool
  | parse_json
  | negate
  | is_digits
  | one_of(List<Literal>)
  | ordered(Order, Literal)
  | starts_with(Text)
  | ends_with(Text)
  | contains(Text)
  | split(Cut)               // one that makes the setting a list
  | each_part                // the steps after this apply to each part of a split
  | cut(Cut)                 // any other split
  | unpack(Cut, count: Int)  // raises unless there are that many parts
  | count_parts(Cut)
  | one_part(Cut, index: Int, count: Int?)  // unknown if there isn't one, or there aren't `count`

// Text can double at each step, so it's only worked out up to the most that Linux allows a
// variable.
pub const max_text_size = 131_072

// These turn text into much the same text.
pub fn Step.is_tidying(self) -> Bool {
  self is :lower | :upper | :strip | :trim(_, _, _) | :replace(_, _)
}

// These raise an exception if they're given the wrong text.
pub fn Step.is_conversion(self) -> Bool {
  self is :to_integer | :to_number | :parse_boolean | :parse_json | :unpack(_, _)
}

// Whether these steps take a value apart, so that they say nothing about the whole of it.
pub fn takes_apart(steps: [Step]) -> Bool {
  steps.any(step => step is :cut(_) | :count_parts(_) | :one_part(_, _, _))
}

pub fn Step.is_test(self) -> Bool {
  self is :exists
    | :to_boolean
    | :parse_boolean
    | :negate
    | :is_digits
    | :one_of(_)
    | :ordered(_, _)
    | :starts_with(_)
    | :ends_with(_)
    | :contains(_)
}

// `unknown` is a value that has no Literal, such as a list.
pub type Outcome = gives(Literal) | raises | unknown

// Whether a setting is set, and true after these steps.
pub data Test { name: Text, steps: List<Step> }

// Whether these steps ask what a text says, and not just whether there's any, or how much.
pub fn reads_words(steps: [Step]) -> Bool {
  not steps.has(:length) and steps.any(step => match step {
    :one_of(choices) => choices.any(choice => choice is not :null | :text(""))
    :exists | :to_boolean | :negate => false
    else => not step.is_tidying()
  })
}

// Returns none if that can't be told. `value` is none for a setting that isn't set.
pub fn Test.passes(self, value: Str?) -> Bool? {
  text = value else return false
  :gives(literal) = run(@steps, :text(text)) else return none
  is_true(literal)
}

pub fn is_true(literal: Literal) -> Bool {
  match literal {
    :null => false
    :text(text) => not text.is_empty()
    else => number_of(literal) != 0.0
  }
}

// Python's `str`.
pub fn text_of(literal: Literal) -> Text {
  match literal {
    :null => "None"
    :boolean(is_on) => if is_on { "True" } else { "False" }
    :integer(number) => "{number}"
    :decimal(text) | :text(text) => text
  }
}

fn number_of(literal: Literal) -> F64? {
  match literal {
    :boolean(is_on) => if is_on { 1.0 } else { 0.0 }
    :integer(number) => F64(number)
    :decimal(text) => text.to_float() else text.to_inf_or_nan()
    :null | :text(_) => none
  }
}

// Returns what a person means by a word such as "Yes" or "off".
pub fn meaning(word: Str) -> Bool? {
  match word.lower_ascii() {
    "1" | "true" | "t" | "yes" | "y" | "on" | "enabled" => true
    "0" | "false" | "f" | "no" | "n" | "off" | "disabled" => false
    else => none
  }
}

pub fn parts(text: Str, separator: Str) -> List<Text> {
  if separator.is_empty() { return text.words().map(word => Text(word)) }
  text.split_text(separator).map(part => Text(part))
}

fn reversed(text: Str) -> Text {
  var backward = ""
  for c in reverse text.char_list() { backward.push_char(c) }
  backward
}

pub fn Cut.parts_of(self, text: Str) -> List<Text> {
  if @is_from_end {
    forward = Cut { ..self, separator: reversed(@separator), is_from_end: false }
    return forward.parts_of(reversed(text)).map(part => reversed(part)).reversed()
  }

  if @keeps_separator {
    (before, some(after)) = text.cut_text(@separator) else return [Text(text), "", ""]
    return [Text(before), copy @separator, Text(after)]
  }

  var all = parts(text, @separator)
  if 0 <= @max_splits < all.size { all.push(all.split_off(@max_splits).join(@separator)) }
  all
}

pub fn run(steps: [Step], value: Literal) -> Outcome {
  [first, ..] = steps else return :gives(value)
  if steps is [:split(cut), :each_part, ..] and value is :text(text) {
    // Scripts usually skip blank parts, so those get the benefit of the doubt.
    is_bad = cut.parts_of(text)
      .any(part => not part.is_blank() and run(steps[2..], :text(part)) is :raises)
    return if is_bad { :raises } else { :unknown }
  }

  match apply(first, value) {
    :gives(next) => run(steps[1..], next)
    outcome => outcome
  }
}

fn answer(is_so: Bool) -> Outcome { :gives(:boolean(is_so)) }

pub fn apply(step: Step, value: Literal) -> Outcome {
  match (step, value) {
    (:exists, _) => answer(true)
    (:to_boolean, _) => answer(is_true(value))
    (:negate, _) => answer(not is_true(value))
    (:one_of(choices), _) => answer(is_among(value, choices))
    (:ordered(order, limit), _) => compare(value, order, limit)
    (:to_integer, :integer(_)) => :gives(value)
    (:to_integer, :boolean(is_on)) => :gives(:integer(if is_on { 1 } else { 0 }))
    (:to_integer, :decimal(_)) => truncate(value)
    (:to_number, :integer(_) | :boolean(_) | :decimal(_)) => :gives(value)
    (_, :text(text)) => apply_to_text(step, text)
    else => :raises
  }
}

fn apply_to_text(step: Step, text: Str) -> Outcome {
  match step {
    :lower => :gives(:text(unicode.lower(text)))
    :upper => :gives(:text(unicode.upper(text)))
    :strip => :gives(:text(unicode.trim(text)))
    :trim(characters, at_start, at_end) => :gives(:text(trim(text, characters, at_start, at_end)))
    :replace(from, to) if not from.is_empty() => {
      is_too_long = to.size > from.size
        and text.count(from) > (max_text_size - text.size) / (to.size - from.size)
      if is_too_long { :unknown } else { :gives(:text(text.replace(from, to))) }
    }
    :length => :gives(:integer(text.char_count()))
    :to_integer | :to_number => parse_number(text, is_whole: step is :to_integer)
    :parse_boolean => {
      is_on = meaning(text) else return :raises
      if text.size > "false".size { :raises } else { apply(:to_integer, :boolean(is_on)) }
    }
    :parse_json => parse_json(text)
    :unpack(cut, count) => if cut.parts_of(text).size == count { :unknown } else { :raises }
    :count_parts(cut) => :gives(:integer(cut.parts_of(text).size))
    :one_part(cut, index, count) => {
      all = cut.parts_of(text)
      if count is some(wanted) and wanted != all.size { return :unknown }
      :gives(:text(all.get(if index < 0 { all.size + index } else { index }) else return :unknown))
    }
    :is_digits if text.is_ascii() =>
      answer(not text.is_empty() and text.bytes.all(byte => byte.is_digit()))
    :starts_with(start) => answer(text.starts_with(start))
    :ends_with(end) => answer(text.ends_with(end))
    :contains(piece) => answer(text.contains(piece))
    else => :unknown
  }
}

fn trim(text: Str, characters: Str, at_start: Bool, at_end: Bool) -> Text {
  (all, unwanted) = (text.char_list(), characters.char_list())
  first = all.find_where(c => not unwanted.has(c)) else return ""
  last = all.find_last_where(c => not unwanted.has(c)) else return ""
  var kept = ""
  for at, c in all {
    if (at >= first or not at_start) and (at <= last or not at_end) { kept.push_char(c) }
  }

  kept
}

pub fn is_equal(a: Literal, b: Literal) -> Bool {
  if (number_of(a), number_of(b)) is (some(x), some(y)) { x == y } else { a == b }
}

pub fn is_among(value: Literal, choices: [Literal]) -> Bool {
  choices.any(choice => is_equal(value, choice))
}

fn compare(value: Literal, order: Order, limit: Literal) -> Outcome {
  if (value, limit) is (:text(_), :text(_)) { return :unknown }
  (some(a), some(b)) = (number_of(value), number_of(limit)) else return :raises
  answer(match order {
    :less => a < b
    :at_most => a <= b
    :greater => a > b
    :at_least => a >= b
  })
}

fn truncate(value: Literal) -> Outcome {
  number = number_of(value) else return :raises
  if not number.is_finite() { return :raises }
  :gives(:integer(number.trunc().to_int() else return :unknown))
}

// Python's `int` and `float` allow spaces around a number, and an underscore between two digits.
// They also allow the digits of other scripts, which are refused here.
fn parse_number(text: Str, is_whole: Bool) -> Outcome {
  spelled = unicode.trim(text)
  for at, byte in spelled.bytes {
    is_between_digits =
      0 < at < spelled.size - 1 and spelled[at - 1].is_digit() and spelled[at + 1].is_digit()
    if byte == '_' and not is_between_digits { return :raises }
  }

  plain = spelled.replace("_", "")
  if not is_whole {
    if plain.to_float() is none and plain.to_inf_or_nan() is none { return :raises }
    return :gives(:decimal(plain))
  }

  digits = plain.strip_prefix("-") else plain.trim_prefix("+")
  if digits.is_empty() or not digits.bytes.all(byte => byte.is_digit()) { return :raises }
  :gives(:integer(plain.to_int() else return :unknown))
}

fn parse_json(text: Str) -> Outcome {
  _ = json.parse_with(text, json.Options { allow_duplicates: true }) catch _ { return :raises }
  :unknown
}
