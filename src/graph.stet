// The graph of which attributes can appear together in one listing.
import bitset { BitSet }
import ./schema { Schema }

// Both lists are indexed by attribute id. An attribute of width 0 has no neighbors.
pub data Graph { widths: List<Size>, neighbors: List<List<Size>> }

pub fn Graph.of(schema: Schema) -> Graph {
  var rows = List.filled(schema.attributes.size, BitSet.new())
  for scope in schema.scopes {
    for id in scope.core.iter() { rows[id].add_all(scope.attributes) }

    // Any two groups that aren't rivals can be on together, so there's no need to try each
    // combination of groups.
    for group in scope.groups {
      var companions = copy scope.core
      for other in scope.groups {
        if not schema.are_rivals(group, other) {
          companions.add_all(schema.groups[other].attributes)
        }
      }

      for id in schema.groups[group].attributes.iter() { rows[id].add_all(companions) }
    }
  }

  for id, edit row in rows { row.remove(id) }
  Graph { widths: schema.widths(), neighbors: rows.map(row => row.list()) }
}
