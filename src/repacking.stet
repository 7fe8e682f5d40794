// Packs a graph that has changed. An attribute's home is the offset that it had before, and it
// counts as a move if it ends up anywhere else.
part of packing

import ./cover { Clash }

// How far the evictions may spread when one attribute is sent home, before that's undone.
const steps_per_return = 30

// One search can get stuck with twice the moves of another, so several short ones do better than a
// long one. They differ in what a move costs, as a multiple of the average eviction.
const move_weights = [8, 2, 32, 4, 16, 1]

// `smallest` is the size of the smallest packing that was found.
pub data NoRoom { smallest: Size }

// Makes the fewest moves, and then goes as little past `room` as it can without making more.
pub fn repack_growing(graph: Graph, homes: Offsets, room: Size) -> Offsets {
  proved require homes.size == graph.widths.size
  claim is_complete(graph, result)

  var best = with_fewest_moves(graph, homes)

  // The least room is tried first, since any growth means converting every listing.
  var low = max(room, graph.lower_bound())
  var attempt = low
  while low < size_of(graph, best) {
    match fit(graph, homes, attempt, max_moves: moved(homes, best).size) {
      some(found) => best = found
      none => low = attempt + 1
    }

    attempt = (low + size_of(graph, best)) / 2
  }

  best
}

// Makes as few moves as it can within `room`. Nothing fits in a room that's negative.
pub fn repack_within(graph: Graph, homes: Offsets, room: Int) -> Offsets fails NoRoom {
  proved require homes.size == graph.widths.size
  claim if succeeds { room >= 0 and fits(graph, result, room) }
  claim if fails no_room { no_room.smallest > room }

  if room >= 0 and fit(graph, homes, room, max_moves: homes.size) is some(found) { return found }

  // The homes may be what led that search astray, so this one ignores them.
  packed = pack(graph)
  if size_of(graph, packed) > room { fail NoRoom { smallest: size_of(graph, packed) } }
  repack_from(graph, homes, room, packed)
}

// Sends as many attributes home as it can, starting from a packing that already fits in `room`.
pub fn repack_from(graph: Graph, homes: Offsets, room: Size, start: Offsets) -> Offsets {
  proved require homes.size == graph.widths.size and fits(graph, start, room)
  claim fits(graph, result, room)

  reachable = homes_within(graph, homes, room)
  var search = short_search(graph, reachable, start, room, move_weights[0])
  search.reduce_moves(0)
  search.offsets
}

// The attributes that have left their homes.
pub fn moved(homes: [Size?], offsets: Offsets) -> List<Size> {
  var ids = List<Size>()
  for id, home in homes {
    if home is not none and offsets[id] != home { ids.push(id) }
  }

  ids
}

fn fit(graph: Graph, homes: Offsets, room: Size, max_moves: Size) -> Offsets? {
  proved require homes.size == graph.widths.size
  claim if result is some(found) { fits(graph, found, room) }

  reachable = homes_within(graph, homes, room)
  start = with_fewest_moves(graph, reachable)
  fewest = moved(reachable, start).size

  // Like `fewest`, this leaves out the attributes whose homes are out of reach.
  var allowed = max_moves - moved(homes, reachable).size
  var best: Offsets? = none
  for weight in move_weights {
    if allowed < fewest { break }
    var search = short_search(graph, reachable, start, room, weight)
    if not search.squeeze() { continue }
    search.reduce_moves(fewest)
    moves = moved(reachable, search.offsets).size
    if moves <= allowed {
      best = search.offsets
      allowed = moves - 1
    }
  }

  best
}

fn short_search(graph: Graph, homes: [Size?], start: Offsets, room: Size, weight: Int) -> Search {
  count = homes.size
  average = List.filled_by(count, id => difficulty(graph, id)).sum() / max(count, 1)
  Search.new(graph, homes, start, room, steps: 500 + 25 * count, move_cost: weight * (average + 1))
}

// An attribute whose home sticks out of the room has to move anyway, so it's treated as new.
fn homes_within(graph: Graph, homes: Offsets, room: Size) -> Offsets {
  proved require homes.size == graph.widths.size
  claim stay_within(graph, result, room)

  List.filled_by(homes.size, id => {
    if homes[id] is some(home) and home + graph.widths[id] <= room { home } else { none }
  })
}

// With unlimited room, an attribute only has to move to resolve a clash.
fn with_fewest_moves(graph: Graph, homes: Offsets) -> Offsets {
  proved require homes.size == graph.widths.size
  claim is_complete(graph, result)

  var offsets = copy homes
  for id in cover.smallest_cover(homes.size, clashes(graph, homes)) { offsets[id] = none }
  place_in_lowest_gaps(graph, edit offsets)
  return_to_vacant_homes(graph, homes, edit offsets)
  offsets
}

// An attribute with fewer neighbors tends to be in fewer listings, so it's the cheaper one to move.
fn clashes(graph: Graph, homes: Offsets) -> List<Clash> {
  var found = List<Clash>()
  for id, neighbors in graph.neighbors {
    home = homes[id] else continue
    for other in neighbors {
      is_cheaper = (neighbors.size, id) < (graph.neighbors[other].size, other)
      if is_cheaper and homes[other] is some(start) and overlap(graph, id, home, other, start) {
        found.push(Clash { cheaper: id, dearer: other })
      }
    }
  }

  found
}

// Sends one attribute home at a time, and finds new places for those in its way. A change that
// saves nothing is kept too, since it may open the way for one that does.
fn Search.reduce_moves(edit self, goal: Size) {
  proved require @is_under_way() and @waiting == []
  claim @has_task_of(old self) and fits(@graph, @offsets, @room)

  var away = moved(@homes, @offsets)
  while away.size > goal and @steps_left > 0 {
    invariant @has_task_of(old self) and @is_under_way() and @waiting == []

    before = copy @offsets
    id = away[@rng.below(away.size)]
    @evictions.fill(0)
    @place(id, @homes[id] else panic("an attribute that moved has a home"))
    if not @settle(steps_per_return) or moved(@homes, @offsets).size > away.size {
      @offsets = before
      @waiting.clear()
    }

    away = moved(@homes, @offsets)
  }

  return_to_vacant_homes(@graph, @homes, edit @offsets)
}

// However early a search stopped, this leaves no attribute moved for nothing.
fn return_to_vacant_homes(graph: Graph, homes: [Size?], edit offsets: Offsets) {
  claim are_kept_or_home(old offsets, offsets, homes)

  var has_changed = true
  while has_changed {
    has_changed = false
    for id in moved(homes, offsets) {
      if homes[id] is some(home) and is_vacant(graph, offsets, id, home) {
        offsets[id] = home
        has_changed = true
      }
    }
  }
}

spec fn are_kept_or_home(before: [Size?], after: [Size?], homes: [Size?]) -> Bool {
  after.size == before.size and every id, offset in after {
    offset == before[id] or (offset is not none and homes.get(id) == some(offset))
  }
}

fn is_vacant(graph: Graph, offsets: Offsets, id: Size, offset: Size) -> Bool {
  not graph.neighbors[id].any(other => {
    offsets[other] is some(start) and overlap(graph, id, offset, other, start)
  })
}
