// A u16 is the truth table of a condition over four variables, of which 1 and 3 are opaque. Bit
// `row` is its value when each variable has that bit of `row`.

fn four_variables() -> Logic {
  var logic = Logic.new()
  for variable in 0..4 { _ = logic.add_variable(is_opaque: variable % 2 == 1) }
  logic
}

fn has_bit(bits: Int, at: Int) -> Bool { ((bits >> at) & 1) == 1 }

fn Logic.of_rows(edit self, is_true: fn(Int) -> Bool) -> Condition {
  var union = no
  for row in 0..16 {
    cube = List.filled_by(4, variable => (variable, has_bit(row, variable)))
    if is_true(row) { union = @either(union, @of_cube(cube)) }
  }

  union
}

fn Logic.of_table(edit self, rows: u16) -> Condition { @of_rows(row => has_bit(rows, row)) }

// Reads a diagram without any of the operations that are being tested.
fn Logic.table_of(self, condition: Condition) -> u16 {
  var rows: u16 = 0
  for row in 0..16 {
    var at = condition
    while at != no and at != yes {
      decision = @decisions[Int(at)]
      at = if has_bit(row, decision.variable) { decision.high } else { decision.low }
    }

    if at == yes { rows |= u16(1 << row) }
  }

  rows
}

test "the operators match truth tables" (a: u16, b: u16) {
  var logic = four_variables()
  (x, y) = (logic.of_table(a), logic.of_table(b))
  (both, either, without) = (logic.both(x, y), logic.either(x, y), logic.without(x, y))
  expect [both, either, without].map(c => logic.table_of(c)) == [a & b, a | b, a & ~b]
  expect logic.opposite(x) == logic.of_table(~a)
}

test "variables are projected, forgotten and assumed" (a: u16) {
  var logic = four_variables()
  x = logic.of_table(a)
  expect logic.project(x) == logic.of_rows(row => [0, 2, 8, 10].any(v => has_bit(a, (row & 5) | v)))
  expect logic.forget(x, [1, 3]) == logic.project(x)
  expect logic.assume_false(x, [0, 1]) == logic.of_rows(row => has_bit(a, row & 12))
  for variable in 0..4 {
    expect logic.support(x).has(variable) == (logic.forget(x, [variable]) != x)
  }
}

test "a cover stays between its bounds, and its cubes can't be shortened" (a: u16, b: u16) {
  var logic = four_variables(), union: u16 = 0
  (lower, upper) = (logic.of_table(a), logic.of_table(a | b))
  for cube in logic.cover(lower, upper) {
    covered = logic.of_cube(cube)
    union |= logic.table_of(covered)
    for dropped in cube {
      expect logic.without(logic.of_cube(cube.filter(kept => kept != dropped)), upper) != no
    }
  }

  expect (a & ~union) == 0 and (union & ~(a | b)) == 0
}

test "a condition may hold just if some row that fits what's given has it" (
  a: u16,
  b: u16,
  fixed: u8,
  values: u8,
) {
  var logic = four_variables()
  (x, y) = (logic.of_table(a), logic.of_table(b))
  rows =
    List.filled_by(16, row => row).filter(row => (row & Int(fixed)) == (Int(values & fixed) & 15))
  expect logic.may_hold(x, y, at => if has_bit(fixed, at) {
    some(has_bit(values, at))
  } else {
    none
  }) == rows.any(row => has_bit(a & ~b, row))
}
