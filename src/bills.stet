// Bills of materials: which parts some assemblies take, by the standard and as they were built.
import json { Json }
import sql { Row }
import ./fields { Code, Quantity }

// How many of a part go into one assembly.
pub data Component { assembly: Text, part: Text, quantity: Quantity }
pub Component is Row

// A quantity for each part, or a count for each assembly.
pub type Tally = Map<Text, Int>

pub fn count_of(tally: Tally, code: Str) -> Int {
  claim result == if tally.has(code) { tally[code] } else { 0 }

  tally.get(code) else 0
}

// The standard parts for these assemblies. `components` has to have all of theirs.
pub fn expand(assemblies: Tally, components: [Component]) -> Tally {
  claim every part: Text {
    count_of(result, part) == components.sum(component => {
      if component.part == part {
        component.quantity * count_of(assemblies, component.assembly)
      } else {
        0
      }
    })
  }

  var parts = Tally()
  for component in components {
    parts.get_or_insert(component.part, 0) += component.quantity
      * count_of(assemblies, component.assembly)
  }

  parts
}

// `substitute` may be put up where an assembly calls for `part`.
pub data Approval { part: Text, substitute: Text }
pub Approval is Row

// `quantity` of `substitute` were put up, in place of as many of `part`.
pub data Substitution { part: Code, substitute: Code, quantity: Quantity }
pub Substitution is Json
pub Substitution is Row

// Each holds the substitution's position, or the part, that's at fault.
pub type Mismatch = not_approved(Size) | more_than_standard(Size) | more_than_put_up(Text)

spec fn is_approved(made: Substitution, approvals: [Approval]) -> Bool {
  any approval in approvals {
    approval.part == made.part and approval.substitute == made.substitute
  }
}

spec fn replaced(substitutions: [Substitution], part: Str) -> Int {
  substitutions.sum(made => if made.part == part { made.quantity } else { 0 })
}

spec fn stood_in(substitutions: [Substitution], part: Str) -> Int {
  substitutions.sum(made => if made.substitute == part { made.quantity } else { 0 })
}

// The parts that were put up. Only a standard part can be replaced, so approvals don't chain.
pub fn substitute(standard: Tally, substitutions: [Substitution], approvals: [Approval]) -> Tally {
  // It's refused just if one isn't approved, or they replace more of a part than there is.
  claim succeeds == every made in substitutions {
    is_approved(made, approvals)
      and replaced(substitutions, made.part) <= count_of(standard, made.part)
  }

  claim if fails Mismatch.not_approved(index) {
    index < substitutions.size and not is_approved(substitutions[index], approvals)
  }

  claim every part: Text {
    if succeeds {
      count_of(result, part)
        == count_of(standard, part) - replaced(substitutions, part) + stood_in(substitutions, part)
    }
  }

  var parts = copy standard
  for index, made in substitutions {
    invariant every part: Text {
      count_of(parts, part) == count_of(standard, part) - replaced(substitutions[..index], part)
    }

    invariant every earlier in substitutions[..index] { count_of(parts, earlier.part) >= 0 }

    if not approvals.has(Approval { part: made.part, substitute: made.substitute }) {
      fail Mismatch.not_approved(index)
    }

    if made.quantity > count_of(parts, made.part) { fail Mismatch.more_than_standard(index) }
    parts.get_or_insert(made.part, 0) -= made.quantity
  }

  for index, made in substitutions {
    invariant every part: Text {
      count_of(parts, part)
        == count_of(standard, part)
          - replaced(substitutions, part)
          + stood_in(substitutions[..index], part)
    }

    parts.get_or_insert(made.substitute, 0) += made.quantity
  }

  parts
}

// The new stock among the parts that were put up, if `reused` of them were old.
pub fn new_stock(put_up: Tally, reused: Tally) -> Tally {
  claim succeeds == every part, quantity in reused { quantity <= count_of(put_up, part) }
  claim every part: Text {
    if succeeds {
      count_of(result, part) == count_of(put_up, part) - count_of(reused, part)
    }
  }

  var parts = copy put_up
  for part, quantity in reused {
    if quantity > count_of(parts, part) { fail Mismatch.more_than_put_up(part) }
    parts.get_or_insert(part, 0) -= quantity
  }

  parts
}
