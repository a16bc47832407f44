// What a check can give away about a file: the answers to the scripts' own questions, and no more.
part of review

spec fn agree_on(facts: [Fact], a: Filled, b: Filled) -> Bool {
  every fact in facts { a.passes(fact.test) == b.passes(fact.test) }
}

// The two files set this on the same line, and their values fare alike in the scripts.
spec fn agree_about(setting: Setting, a: Filled, b: Filled) -> Bool {
  name = setting.name
  a.line_of(name) == b.line_of(name)
    and a.is_left_blank(name) == b.is_left_blank(name)
    and a.has_variable(name) == b.has_variable(name)
    and a.passes(Test { name, steps: [] }) == b.passes(Test { name, steps: [] })
    and (setting.kind is not :switch | :presence or a.meaning(name) == b.meaning(name))
    and every need in setting.needs { agree_on(need.when, a, b) }
    and every comparison in setting.comparisons {
      a.passes(Test { name, steps: comparison.steps })
        == b.passes(Test { name, steps: comparison.steps })
    }
    and every conversion in setting.conversions {
      a.raises(name, conversion.steps) == b.raises(name, conversion.steps)
        and agree_on(conversion.when, a, b)
    }
}

proof fn same_flaw(setting: Setting, a: Filled, b: Filled) {
  require agree_about(setting, a, b)

  claim flaw_of(setting, a) == flaw_of(setting, b)
}

spec fn look_alike(known: Sheet, a: Filled, b: Filled) -> Bool {
  every setting in known.settings { agree_about(setting, a, b) }
    and every rejection in known.rejections { agree_on(rejection.when, a, b) }
    and a.malformed_lines == b.malformed_lines
    and a.replaced_lines == b.replaced_lines
    and strays(known, a) == strays(known, b)
}

proof fn same_answers(known: Sheet, a: Filled, b: Filled) {
  require look_alike(known, a, b)

  claim if answers_of(known, a) returns first {
    if answers_of(known, b) returns second { first == second }
  }

  prove every setting in known.settings { flaw_of(setting, a) == flaw_of(setting, b) } by {
    same_flaw(setting, a, b)
  }
}

// So a password can be swapped for any other, and the findings stay the same, so long as the
// same is seen of their paths.
pub proof fn findings_keep_secrets(known: Sheet, a: Filled, b: Filled, looked: Survey) {
  require look_alike(known, a, b)

  claim if findings(known, a, looked) returns first {
    if findings(known, b, looked) returns second { first == second }
  }

  same_answers(known, a, b)
}
