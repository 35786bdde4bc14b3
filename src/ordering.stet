// The order in which concepts are priced. graph's postorder would do, but it has no claim that
// parts come first, and the proof of every price depends on that.
import ./budget { Budget, Id, Line }

// `founded` has each concept after its parts, except that a quoted one needs none of them. The rest
// are on a cycle, or depend on one.
pub data Order { founded: List<Id>, circular: List<Id> }

pub fn parts_first(budget: Budget) -> Order {
  claim terminates
  claim every id: Id {
    (id < budget.concepts.size) == (result.founded.has(id) or result.circular.has(id))
  }

  claim every at, id in result.founded {
    not result.founded[..at].has(id) and needs_only(budget, id, result.founded[..at])
  }

  claim every id in result.circular {
    not result.founded.has(id) and needs_one_of(budget, id, result.circular)
  }

  // Each concept checks its lines from the last. At a part that isn't placed yet, it waits.
  count = budget.concepts.size
  var founded = List<Id>(), is_placed = List.filled(count, false)
  var unchecked: List<Size> =
    budget.concepts.map(concept => if concept.is_composite() { concept.lines.size } else { 0 })
  var waiting_for = List.filled(count, List<Id>())
  var pending: List<Id> = List.filled_by(count, id => id)
  while not pending.is_empty() {
    decreases (is_placed.count(placed => not placed), unchecked.sum(), pending.size)
    invariant every id: Id { founded.has(id) == (id < count and is_placed[id]) }

    // The parts of the lines that have been checked are all placed.
    invariant every id, concept in budget.concepts {
      if concept.is_composite() {
        unchecked[id] <= concept.lines.size and every at in unchecked[id]..concept.lines.size {
          if needed_part(budget, concept.lines[at]) is some(part) { is_placed[part] }
        }
      } else {
        unchecked[id] == 0
      }
    }

    // No concept is forgotten. So once none is pending, those that are left wait for each other.
    invariant every id, concept in budget.concepts {
      is_placed[id]
        or pending.has(id)
        or (unchecked[id] > 0
          and needed_part(budget, concept.lines[unchecked[id] - 1]) is some(part)
          and not is_placed[part]
          and waiting_for[part].has(id))
    }

    id = pending.remove(pending.size - 1)
    if is_placed[id] { continue }

    if unchecked[id] == 0 {
      founded.push(id)
      is_placed[id] = true
      pending.extend(waiting_for[id])
    } else if needed_part(budget, budget.concepts[id].lines[unchecked[id] - 1]) is some(part)
        and not is_placed[part] {
      waiting_for[part].push(id)
    } else {
      unchecked[id] -= 1
      pending.push(id)
    }
  }

  var circular = List<Id>()
  for id in 0..count {
    if not is_placed[id] { circular.push(id) }
  }

  Order { founded, circular }
}

// The concept whose price a line takes. A percentage has no price of its own.
pub fn needed_part(budget: Budget, line: Line) -> Id? {
  id = try line.concept
  if (try budget.concepts.get(id)).kind is :percentage(_) { none } else { id }
}

// The terms of the claims.

pub spec fn needs_only(budget: Budget, id: Id, parts: [Id]) -> Bool {
  concept = budget.concepts.get(id) else return false
  concept.quote is not none or every line in concept.lines {
    if needed_part(budget, line) is some(part) { parts.has(part) } else { true }
  }
}

pub spec fn needs_one_of(budget: Budget, id: Id, parts: [Id]) -> Bool {
  concept = budget.concepts.get(id) else return false
  concept.quote is none
    and any line in concept.lines { needed_part(budget, line) is some(part) and parts.has(part) }
}
