// Puts the sheet into words for someone who doesn't read Python.
import json
import printf
import ./sheet { Default, Fact, Gap, Parts, Setting, Sheet }
import ./steps { Order }
import ./syntax { Literal }

// Scripts and their names may hold line breaks or terminal escapes.
pub fn as_lines(lines: [Text]) -> Text {
  lines.map(line => printf.replace_control_chars(line) + "\n").join("")
}

fn literal_words(literal: Literal) -> Text {
  if literal is :text(text) { json.encode(text) } else { steps.text_of(literal) }
}

// Returns a list such as `"a", "b" or "c"`.
pub fn choice_words(choices: [Literal]) -> Text {
  words = choices.map(literal_words)
  last = words.last() else return "one of an empty list"
  if words.size == 1 { last } else { "{words[..words.size - 1].join(", ")} or {last}" }
}

table order_words(order: Order) -> Str {
  :less     => "less than"
  :at_most  => "at most"
  :greater  => "more than"
  :at_least => "at least"
}

fn fact_words(fact: Fact) -> Text {
  test = fact.test
  var subject = copy test.name
  for step in test.steps {
    match step {
      :one_part(_, _, _) => subject = "a part of {subject}"
      :count_parts(_) => subject = "the number of parts in {subject}"
      :length => subject = "the length of {subject}"
      else => {}
    }
  }

  state = match test.steps.last() else :strip {
    :exists => "set"
    :one_of(choices) => choice_words(choices)
    :ordered(order, limit) => "{order_words(order)} {literal_words(limit)}"
    :starts_with(start) => "text that starts with {literal_words(:text(start))}"
    :ends_with(end) => "text that ends with {literal_words(:text(end))}"
    :contains(piece) => "text that contains {literal_words(:text(piece))}"
    :is_digits => "all digits"
    :to_integer | :to_number | :length | :count_parts(_) => "a number other than 0"
    :parse_boolean | :to_boolean | :parse_json => "on"
    :negate => "off"
    :lower
      | :upper
      | :strip
      | :trim(_, _, _)
      | :replace(_, _)
      | :split(_)
      | :each_part
      | :cut(_)
      | :one_part(_, _, _)
      | :unpack(_, _) => "filled in"
  }

  "{subject} {if fact.holds { "is" } else { "isn't" }} {state}"
}

pub fn situation_words(facts: [Fact]) -> Text { facts.map(fact_words).join(" and ") }

table parts_words(parts: Parts) -> Str {
  :texts         => "a list"
  :numbers       => "a list of numbers"
  :whole_numbers => "a list of whole numbers"
}

pub fn kind_words(setting: Setting) -> Text {
  match setting.kind {
    :text => "text"
    :whole_number => "a whole number"
    :number => "a number"
    :switch => "yes or no{switch_words(setting, true)}{switch_words(setting, false)}"
    :presence => "a flag, which any value turns on, even \"false\""
    :choice(words) => "a choice, where the scripts look for {choice_words(words)}"
    :list("", parts) => "{parts_words(parts)}, separated by spaces"
    :list(separator, parts) =>
      "{parts_words(parts)}, separated by {literal_words(:text(separator))}"
    :json => "JSON"
    :path => "the path of a file or a folder"
    :address => "a web address"
  }
}

fn switch_words(setting: Setting, is_on: Bool) -> Text {
  all = Set.of(setting.comparisons.flat_map(comparison => comparison.words)).keys()
  words = all.filter(word => steps.meaning(steps.text_of(word)) == is_on)
  if words.is_empty() {
    ""
  } else {
    "; for {if is_on { "yes" } else { "no" }}, write {choice_words(words)}"
  }
}

fn requirement_lines(setting: Setting) -> List<Text> {
  if setting.requirement() is :optional { return ["Optional."] }
  setting.needs.map(need => {
    when = if need.when.is_empty() { "" } else { " when {situation_words(need.when)}" }
    "Required{when}. Without it, {need.place} {need.reason.words}."
  })
}

pub fn default_words(default: Default) -> Text {
  value = match default.fallback {
    :literal(literal) => literal_words(literal)
    :setting(name) => "the value of {name}"
    :computed => "a value that the script works out"
  }

  "{value} at {default.place}"
}

fn default_line(default: Default) -> Text { "Default: {default_words(default)}." }

fn default_lines(setting: Setting) -> List<Text> {
  var lines = setting.defaults.map(default => default_line(default))
  if setting.has_conflict() {
    lines.push("These defaults conflict, so it's best to set a value.")
  }

  lines
}

pub fn setting_lines(setting: Setting) -> List<Text> {
  // Every default is shown with its place, whether or not it's judged to conflict.
  claim every default in setting.defaults { result.has(default_line(default)) }

  // It says "Optional." just if the setting is never needed.
  claim result.has("Optional.") == setting.needs.is_empty()

  var lines: List<Text> = ["Type: {kind_words(setting)}."]
  lines.append(requirement_lines(setting) + default_lines(setting))
  lines.push("Read at {setting.places.map(place => place.text()).join(", ")}.")
  lines
}

fn gap_line(gap: Gap) -> Text {
  place = if gap.kind is :link { gap.place.script } else { gap.place.text() }
  "  {place} {gap.kind.words}."
}

pub fn gap_lines(gaps: [Gap]) -> List<Text> {
  claim every gap in gaps { result.has(gap_line(gap)) }

  if gaps.is_empty() { return [] }
  var lines: List<Text> = ["The scripts may read more settings than were found:"]
  lines + gaps.map(gap => gap_line(gap))
}

pub fn prefixed(prefix: Str, lines: [Text]) -> List<Text> {
  claim result.size == lines.size and every at, line in lines { result[at].ends_with(line) }

  lines.map(line => "{prefix}{line}")
}

fn indented_lines(setting: Setting) -> List<Text> {
  claim every default in setting.defaults {
    any line in result { line.ends_with(default_line(default)) }
  }

  prefixed("  ", setting_lines(setting))
}

fn listing_lines(found: Sheet) -> List<Text> {
  // No setting, default or gap is left out.
  claim every setting in found.settings {
    result.has(setting.name) and every line in indented_lines(setting) { result.has(line) }
  }

  claim every gap in found.gaps { result.has(gap_line(gap)) }

  var lines = List<Text>()
  for at, setting in found.settings {
    // This spares the prover a long search.
    invariant every done in found.settings[..at] {
      lines.has(done.name) and every line in indented_lines(done) { lines.has(line) }
    }

    lines.push(setting.name)
    lines.append(indented_lines(setting))
    lines.push("")
  }

  lines.push("Found {found.settings.size.with_noun("setting", "settings")}.")
  lines + gap_lines(found.gaps)
}

pub fn listing(found: Sheet) -> Text { as_lines(listing_lines(found)) }
