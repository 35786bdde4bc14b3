// Reports circular references.
import graph { Graph }
import ./budget { Budget, Id }
import ./problems { Problems }

// Reports every line that's on a cycle. Only the first of each tangle gets a whole path, which
// keeps the output in proportion to the file.
pub fn check(budget: Budget, edit problems: Problems) {
  dependencies = dependencies_in(budget)
  tangles = dependencies.cycles()
  inner = dependencies.filter_edges((from, edge) => tangles[from] == tangles[edge.target])
  var traced = Set<Int>()
  for id, concept in budget.concepts {
    tangle = tangles[id] else continue
    for line in concept.lines {
      part = line.concept else continue
      if tangles[part] != tangle { continue }

      route = if traced.has(tangle) {
        "{concept.code} uses {line.code}, which leads back to it"
      } else {
        "{concept.code} -> {path_text(budget, inner, part, id)}"
      }

      traced.add(tangle)
      problems.error(line.source_line, "circular reference: {route}")
    }
  }
}

// A graph with an edge from each concept to each of its parts.
fn dependencies_in(budget: Budget) -> Graph {
  Graph.of(budget.concepts, (edges, concept) => {
    for line in concept.lines {
      if line.concept is some(part) { edges.add(part) }
    }
  })
}

fn path_text(budget: Budget, dependencies: Graph, from: Id, to: Id) -> Text {
  if from == to { return budget.concepts[to].code }
  path = dependencies.shortest_path(from, id => id == to) else panic("both are on one cycle")
  path.map(id => budget.concepts[id].code).join(" -> ")
}
