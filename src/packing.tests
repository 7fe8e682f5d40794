import ../bench/catalog
import ./model
import ./samples { random_tree }
import ./schema { Schema }

fn is_proper(graph: Graph, offsets: Offsets) -> Bool {
  for id, width in graph.widths {
    if width == 0 { continue }
    offset = offsets[id] else return false
    if not is_free(graph, offsets, id, offset) { return false }
  }

  true
}

fn is_free(graph: Graph, offsets: Offsets, id: Size, offset: Size) -> Bool {
  graph.neighbors[id].all(other => {
    start = offsets[other] else return true
    start + graph.widths[other] <= offset or offset + graph.widths[id] <= start
  })
}

// Small enough to try every packing.
fn tiny_graph(edit rng: Rng) -> Graph {
  count = 6
  var graph = Graph {
    widths: List.filled_by(count, _ => rng.between(1, 3)),
    neighbors: List.filled(count, []),
  }

  add_edges(edit graph, edit rng, 9)
  graph
}

fn add_edges(edit graph: Graph, edit rng: Rng, tries: Size) {
  for _ in 0..tries {
    (a, b) = (rng.below(graph.widths.size), rng.below(graph.widths.size))
    if a == b { continue }
    graph.neighbors[a].push_unique(b)
    graph.neighbors[b].push_unique(a)
  }
}

// Tries every offset for each attribute from `id` on.
fn can_fit(graph: Graph, room: Int, edit offsets: Offsets, id: Size = 0) -> Bool {
  if id == graph.widths.size { return true }
  for offset in 0..=room - graph.widths[id] {
    if not is_free(graph, offsets, id, offset) { continue }
    offsets[id] = offset
    if can_fit(graph, room, edit offsets, id + 1) { return true }
    offsets[id] = none
  }

  false
}

test "neighbors never overlap" (seed: u64) {
  var rng = random.new(seed)
  graph = Graph.of(Schema.new(random_tree(edit rng)))
  expect is_proper(graph, pack(graph))
}

test "a plain tree takes exactly the bytes of its largest listing" (seed: u64) {
  var rng = random.new(seed)
  var tree = random_tree(edit rng), seen = Set<Text>()
  for edit category in tree.categories {
    category.groups = []
    category.attributes.retain(name => seen.add(name))
  }

  largest = model.possible_listings(tree)
    .map(names => {
      tree.attributes.sum(it => if names.has(it.name) { it.kind.width() } else { 0 })
    })
    .max()

  graph = Graph.of(Schema.new(tree))
  expect size_of(graph, pack(graph)) == largest
}

test "on 300 tiny graphs, trying every packing finds none that's smaller" {
  var rng = random.new(each(0..300))
  graph = tiny_graph(edit rng)
  offsets = pack(graph)
  var empty: Offsets = List.filled(graph.widths.size, none)
  expect is_proper(graph, offsets)
  expect not can_fit(graph, size_of(graph, offsets) - 1, edit empty)
  expect graph.lower_bound() <= size_of(graph, offsets)
}

test "700 attributes fit in less than a tenth of their total width" {
  set_time_limit(120s)
  var rng = random.new(1)
  graph = Graph.of(Schema.new(catalog.large_tree(edit rng)))
  offsets = pack(graph)
  expect is_proper(graph, offsets)
  expect size_of(graph, offsets) * 10 < graph.widths.sum()
}

// A tiny graph that has gained edges and an attribute since it was packed, with its homes and room.
fn changed_graph(seed: u64) -> (Graph, Offsets, Size) {
  var rng = random.new(seed)
  var graph = tiny_graph(edit rng)
  var homes = pack(graph)
  room = size_of(graph, homes) + rng.below(3)
  graph.widths.push(rng.between(1, 3))
  graph.neighbors.push([])
  homes.push(none)
  add_edges(edit graph, edit rng, 6)
  (graph, homes, room)
}

// Tries every set of attributes to leave at home, and every offset for the others.
fn fewest_possible_moves(graph: Graph, homes: Offsets, room: Size) -> Int? {
  var offsets: Offsets = List.filled(homes.size, none)
  for moves in 0..=homes.size {
    if can_fit_with_moves(graph, homes, room, moves, edit offsets) { return moves }
  }

  none
}

fn can_fit_with_moves(
  graph: Graph,
  homes: Offsets,
  room: Size,
  moves: Int,
  edit offsets: Offsets,
  id: Size = 0,
) -> Bool {
  if id == homes.size { return true }
  for offset in 0..=room - graph.widths[id] {
    left = moves - Int(homes[id] is some(home) and home != offset)
    if left < 0 or not is_free(graph, offsets, id, offset) { continue }
    offsets[id] = offset
    if can_fit_with_moves(graph, homes, room, left, edit offsets, id + 1) { return true }
    offsets[id] = none
  }

  false
}

test "after a change, neighbors don't overlap, and nothing has left a home that's free" (
  seed: u64,
) {
  (graph, homes, room) = changed_graph(seed)
  enough = max(room, size_of(graph, pack(graph)))
  for offsets in [repack_within(graph, homes, enough), repack_growing(graph, homes, room)] {
    expect is_proper(graph, offsets)
    for id, home in homes {
      if home is some(offset) and offsets[id] != home {
        expect not is_free(graph, offsets, id, offset)
      }
    }
  }
}

test "on 200 tiny graphs, trying every packing in a fixed room finds none with fewer moves" {
  set_time_limit(120s)
  var misses = List<Int>()
  for seed in 0..200 {
    (graph, homes, room) = changed_graph(u64(seed))
    moves: Int? = {
      offsets = repack_within(graph, homes, room)
      expect is_proper(graph, offsets) and size_of(graph, offsets) <= room
      some(moved(homes, offsets).size)
    } catch NoRoom(_) {
      none
    }

    if moves != fewest_possible_moves(graph, homes, room) { misses.push(seed) }
  }

  expect misses == []
}

test "on 200 tiny graphs, a growing room gets the fewest moves, and then the least growth" {
  set_time_limit(120s)
  var misses = List<Int>()
  for seed in 0..200 {
    (graph, homes, room) = changed_graph(u64(seed))
    offsets = repack_growing(graph, homes, room)
    (moves, size) = (moved(homes, offsets).size, size_of(graph, offsets))
    expect moves == fewest_possible_moves(graph, homes, room + graph.widths.sum())
    var empty: Offsets = List.filled(homes.size, none)
    if size > room and can_fit_with_moves(graph, homes, size - 1, moves, edit empty) {
      misses.push(seed)
    }
  }

  expect misses == []
}
