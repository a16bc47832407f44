// Infers each setting's type from how the scripts convert and compare it.
import ./sheet { Comparison, Kind }
import ./steps { Step }
import ./syntax { Literal }
import ./trace { Trace, Use }

// Returns what one chain of steps shows about a setting.
fn clue(taken: [Step]) -> Kind? {
  if steps.takes_apart(taken) { return none }
  conversion = try taken.first_where(step => step.is_conversion() or step is :split(_))
  match conversion {
    :split(cut) if taken.has(:to_integer) => :list(cut.separator, :whole_numbers)
    :split(cut) if taken.has(:to_number) => :list(cut.separator, :numbers)
    :split(cut) => :list(cut.separator, :texts)
    :to_integer => :whole_number
    :to_number => :number
    :parse_json => :json
    :unpack(_, _) => none
    else => :switch
  }
}

// A value has to suit all of its uses, so the strictest decides.
table strictness(kind: Kind) -> Int {
  :whole_number            => 7
  :number                  => 6
  :list(_, :whole_numbers) => 5
  :list(_, :numbers)       => 4
  :json                    => 3
  :switch                  => 2
  else                     => 1
}

// Returns the comparisons of a setting's text with words.
pub fn comparisons(uses: [Use]) -> List<Comparison> {
  var found = List<Comparison>()
  for use in uses {
    [.., :one_of(choices)] = use.steps else continue
    before = use.steps[..use.steps.size - 1]
    words = choices.filter(choice => choice is :text(word) and not word.is_empty())
    if not words.is_empty() and before.all(step => step.is_tidying()) {
      found.push_unique(Comparison { steps: use.steps, words, place: use.lookup_place })
    }
  }

  found
}

fn is_switch_word(word: Literal) -> Bool { steps.meaning(steps.text_of(word)) is not none }

pub fn kind_of(seen: Trace, name: Str, uses: [Use], is_optional: Bool) -> Kind {
  if uses.filter_map(use => clue(use.steps)).max_by(strictness) is some(kind) { return kind }

  lookups = seen.lookups.filter(lookup => lookup.name == name)
  is_used = lookups.any(lookup => lookup.is_used)
  words = Set.of(comparisons(uses).flat_map(comparison => comparison.words)).keys()
  if not words.is_empty() and words.all(is_switch_word) and not is_used { return :switch }
  if lookups.filter_map(lookup => lookup.hint).first() is some(kind) { return kind }

  // `if host == "localhost"` doesn't make a host a choice.
  if words.size > 1 or (words.size == 1 and not is_used) { return :choice(words) }

  is_only_tested = not is_used
    and not uses.is_empty()
    and uses.all(
      use => use.steps.all(step => step is :exists | :to_boolean | :negate | :strip | :lower)
    )
    and uses.any(use => use.steps.any(step => step.is_test()))
  if is_only_tested and is_optional { :presence } else { :text }
}
