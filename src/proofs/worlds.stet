// The claims about conditions hold in every world that fits. This shows that they leave none out.
part of logic

spec fn world_of(decisions: [Decision], variables: SpecSet<Variable>) -> World {
  claim result.variables == variables
  claim every condition: Condition {
    if result.has(condition) { Int(condition) < max(decisions.size, 2) }
  }

  claim if is_founded(decisions) { follows(decisions, result) }

  if decisions.size <= 2 {
    return World { variables, conditions: SpecSet<Condition>().with_key(yes) }
  }

  id = decisions.size - 1
  world = world_of(decisions[..id], variables)
  if world.has(world.branch(decisions[id])) {
    World { variables, conditions: world.conditions.with_key(Condition(id)) }
  } else {
    world
  }
}

pub proof fn any_values_have_a_world(logic: Logic, variables: SpecSet<Variable>) {
  claim any world: World { world.variables == variables and logic.fits(world) }

  prove logic.fits(world_of(logic.decisions, variables))
}
