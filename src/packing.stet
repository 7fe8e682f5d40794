// Gives each attribute an offset, so that no two neighbors in the graph overlap.
//
// Finding the smallest such packing is NP-hard. So this starts from a greedy one, and then keeps
// asking a local search to fit it into one byte less. The search is limited by a count of steps and
// has a fixed seed, so the same graph always gets the same offsets.
part repacking

import random { Rng }
import ./graph { Graph }

// Indexed by attribute id. In a finished packing, only an attribute of width 0 has no offset.
pub type Offsets = List<Size?>

const steps_per_attribute = 100

// A packing of up to this many bytes is soon searched a byte at a time.
const max_small_size = 1 << 16

// Every attribute that needs room has an offset.
pub spec fn is_complete(graph: Graph, offsets: [Size?]) -> Bool {
  offsets.size == graph.widths.size
    and every id, width in graph.widths { width == 0 or offsets[id] is not none }
}

// No attribute that has an offset sticks out of the room.
pub spec fn stay_within(graph: Graph, offsets: [Size?], room: Int) -> Bool {
  offsets.size == graph.widths.size and every id, offset in offsets {
    if offset is some(start) { start + graph.widths[id] <= room }
  }
}

pub spec fn fits(graph: Graph, offsets: [Size?], room: Int) -> Bool {
  is_complete(graph, offsets) and stay_within(graph, offsets, room)
}

pub fn pack(graph: Graph) -> Offsets {
  claim is_complete(graph, result)

  no_homes: Offsets = List.filled(graph.widths.size, none)
  var best = copy no_homes
  place_in_lowest_gaps(graph, edit best)
  bound = graph.lower_bound()
  while size_of(graph, best) > bound {
    var search =
      Search.new(graph, no_homes, best, size_of(graph, best) - 1, steps_per_attribute * best.size)
    if not search.squeeze() { break }
    best = search.offsets
    if size_of(graph, best) > max_small_size { slide_down(graph, edit best) }
  }

  best
}

// A search leaves attributes flush against the end of its room, though there may be a long gap
// below them. Closing those gaps saves a search for each of their bytes.
fn slide_down(graph: Graph, edit offsets: Offsets) {
  proved require is_complete(graph, offsets)
  claim is_complete(graph, offsets)

  ids = List.filled_by(offsets.size, id => id).filter(id => offsets[id] is not none)
  for id in ids.sorted_by(it => offsets[it] else panic("it has an offset")) {
    offsets[id] = lowest_gap(graph, offsets, id)
  }
}

// The number of bytes that a packing spans.
pub fn size_of(graph: Graph, offsets: Offsets) -> Size {
  claim if offsets.size == graph.widths.size { stay_within(graph, offsets, result) }
  claim result == 0 or not stay_within(graph, offsets, result - 1)

  var size: Size = 0
  for id, offset in offsets {
    if offset is some(start) { size = max(size, start + graph.widths[id]) }
  }

  size
}

// Places the attributes that have no offset yet, starting with those that have the most bytes
// around them. In a plain tree that puts ancestors first, which wastes nothing.
fn place_in_lowest_gaps(graph: Graph, edit offsets: Offsets) {
  proved require offsets.size == graph.widths.size
  claim is_complete(graph, offsets)

  var unplaced = List<Size>()
  for id, offset in offsets {
    if offset is none and graph.widths[id] > 0 { unplaced.push(id) }
  }

  unplaced.sort_by_int(
    id => -graph.widths[id] - graph.neighbors[id].sum(other => graph.widths[other])
  )
  for done, id in unplaced {
    invariant every it, width in graph.widths {
      width == 0 or offsets[it] is not none or unplaced[done..].has(it)
    }

    offsets[id] = lowest_gap(graph, offsets, id)
  }
}

fn lowest_gap(graph: Graph, offsets: Offsets, id: Size) -> Size {
  var taken = graph.neighbors[id].filter_map(other => (try offsets[other], graph.widths[other]))
  taken.sort_by_int(((start, _)) => start)
  var gap: Size = 0
  for (start, width) in taken {
    if gap + graph.widths[id] <= start { break }
    gap = max(gap, start + width)
  }

  gap
}

// Fits a packing into `room` bytes. Each step puts a waiting attribute where it does least harm,
// and evicts the neighbors that are in its way, so the placed attributes never overlap.
type Search {
  graph: read Graph,
  // Where each attribute was before the tree changed.
  homes: [Size?],
  room: Size,
  offsets: Offsets,
  waiting: List<Size> = [],
  // An attribute costs more to evict each time, which keeps the search from going in circles.
  evictions: List<Int>,
  // What it costs, on top of that, to take an attribute from its home.
  move_cost: Int,
  steps_left: Int,
  rng: Rng,
  // Scratch space for `cheapest_offset`.
  edges: List<CostEdge> = [],
}

// Every attribute that needs room is placed or waiting, and could fit by itself.
spec fn Search.is_under_way(self) -> Bool { @is_under_way_but_for(none) }

spec fn Search.is_under_way_but_for(self, in_hand: Size?) -> Bool {
  stay_within(@graph, @homes, @room)
    and stay_within(@graph, @offsets, @room)
    and every id in @waiting { id < @offsets.size and @graph.widths[id] <= @room }
    and every id, width in @graph.widths {
      width == 0 or @offsets[id] is not none or @waiting.has(id) or id == in_hand
    }
}

// A search never changes what it was asked to do.
spec fn Search.has_task_of(self, other: Search) -> Bool {
  identical(@graph, other.graph) and @homes == other.homes and @room == other.room
}

// The cost of a place changes by this much, from this offset on.
data CostEdge { offset: Int, change: Int }

fn Search.new(
  graph: Graph,
  homes: [Size?],
  take offsets: Offsets,
  room: Size,
  steps: Int,
  move_cost: Int = 0,
) -> Search {
  evictions = List.filled(graph.widths.size, 0)
  Search {
    graph,
    homes,
    room,
    offsets,
    evictions,
    move_cost,
    steps_left: steps,
    rng: random.new(move_cost),
  }
}

// Brings in the attributes that stick out of the room. Returns false if it finds no way to.
fn Search.squeeze(edit self) -> Bool {
  proved require stay_within(@graph, @homes, @room)
    and is_complete(@graph, @offsets)
    and @waiting == []
  claim @has_task_of(old self)
  claim if result { @is_under_way() and @waiting == [] }

  for id in 0..@offsets.size {
    width = @graph.widths[id]
    if width > @room { return false }
    if @offsets[id] is some(start) and start + width > @room { @evict(id) }
  }

  @settle(@steps_left)
}

// Returns false if some attributes are still waiting after `max_steps`.
fn Search.settle(edit self, max_steps: Int) -> Bool {
  proved require @is_under_way()
  claim @has_task_of(old self) and @is_under_way()
  claim if result { @waiting == [] }

  for _ in 0..max_steps {
    invariant @has_task_of(old self) and @is_under_way()

    widest = @waiting.find_max_by(id => @graph.widths[id]) else return true
    id = @waiting.swap_remove(widest)
    @place(id, @cheapest_offset(id))
  }

  @waiting.is_empty()
}

fn Search.place(edit self, id: Size, offset: Size) {
  proved require @is_under_way_but_for(id)
    and id < @offsets.size
    and offset + @graph.widths[id] <= @room
  claim @has_task_of(old self) and @is_under_way()

  graph = @graph
  for other in graph.neighbors[id] {
    if @offsets[other] is some(start) and overlap(graph, id, offset, other, start) { @evict(other) }
  }

  @offsets[id] = offset
  @steps_left -= 1
}

fn overlap(graph: Graph, id: Size, offset: Size, other: Size, other_offset: Size) -> Bool {
  offset < other_offset + graph.widths[other] and other_offset < offset + graph.widths[id]
}

fn Search.evict(edit self, id: Size) {
  @offsets[id] = none
  @evictions[id] += 1
  @waiting.push(id)
}

// A wide attribute with many neighbors is the hardest to find another place for.
fn difficulty(graph: Graph, id: Size) -> Int { graph.widths[id] * graph.neighbors[id].size }

fn Search.eviction_cost(self, id: Size) -> Int {
  is_at_home = @offsets[id] == @homes[id]
  (1 + @evictions[id]) * difficulty(@graph, id) + Int(is_at_home) * @move_cost
}

// Sweeps over the stretches of offsets that have the same neighbors in their way, so its time
// doesn't depend on the size of the record.
fn Search.cheapest_offset(edit self, id: Size) -> Size {
  proved require stay_within(@graph, @homes, @room)
    and id < @homes.size
    and @graph.widths[id] <= @room
  claim result + @graph.widths[id] <= @room
  claim @has_task_of(old self) and @offsets == old @offsets and @waiting == old @waiting

  width = @graph.widths[id]
  end = @room - width + 1
  @edges.clear()
  @edges.push(CostEdge { offset: end, change: 0 })
  for other in @graph.neighbors[id] {
    start = @offsets[other] else continue
    cost = @eviction_cost(other)
    @edges.push(CostEdge { offset: max(0, start - width + 1), change: cost })
    @edges.push(CostEdge { offset: start + @graph.widths[other], change: -cost })
  }

  @edges.sort_by_int(edge => edge.offset)
  var from = 0, cost = 0, best = 0, best_cost = Int.max_value(), ties = 0
  var home_cost = Int.max_value()
  for done, edge in @edges {
    invariant best < end
      and (from == end or any later in done..@edges.size { @edges[later].offset == end })

    if from == end { break }
    if @homes[id] is some(home) and from <= home < edge.offset { home_cost = cost }
    if edge.offset > from and cost <= best_cost {
      ties = if cost < best_cost { 1 } else { ties + 1 }
      best_cost = cost

      // Either end of a stretch is flush against something, and leaves the gap in one piece.
      match @rng.below(2 * ties) {
        0 => best = from
        1 => best = edge.offset - 1
        else => {}
      }
    }

    from = edge.offset
    cost += edge.change
  }

  if @homes[id] is some(home) and home_cost - @move_cost < best_cost { home } else { best }
}
