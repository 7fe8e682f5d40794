// The graph of which attributes can appear together in one listing.
import bitset { BitSet }
import ./schema { Schema }

// Both lists are indexed by attribute id. An attribute of width 0 has no neighbors.
pub data Graph { widths: List<Size>, neighbors: List<List<Size>> }

pub fn Graph.of(schema: Schema) -> Graph {
  claim schema.has_widths(result.widths)

  var rows = List.filled(schema.attributes.size, BitSet.new())
  for scope in schema.scopes {
    for id in scope.core.iter() { rows[id].add_all(scope.attributes) }

    // Any two groups that aren't rivals can be on together, so there's no need to try each
    // combination of groups.
    for group in scope.groups {
      var companions = copy scope.core
      for other in scope.groups {
        if not schema.are_rivals(group, other) {
          companions.add_all(schema.groups[other].attributes)
        }
      }

      for id in schema.groups[group].attributes.iter() { rows[id].add_all(companions) }
    }
  }

  for id, edit row in rows { row.remove(id) }
  Graph { widths: schema.widths(), neighbors: rows.map(row => row.list()) }
}

// No packing is smaller than this, since it's the width of some attributes that are all neighbors
// of each other. They're gathered greedily, starting from each attribute in turn.
pub fn Graph.lower_bound(self) -> Size {
  rows = @neighbors.map(ids => BitSet.of(ids))
  var bound: Size = 0
  for id, neighbors in @neighbors {
    var candidates = copy rows[id], total = @widths[id]
    for other in neighbors.sorted_by(it => -@widths[it]) {
      if candidates.has(other) {
        candidates.retain_all(rows[other])
        total += @widths[other]
      }
    }

    bound = max(bound, total)
  }

  bound
}
