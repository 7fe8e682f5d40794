// Compares a history with a site that keeps none, and converts every listing at every change.
import random
import sharedslots { History, Layout, Migration, Reached, Refusal, RefusedRecord, Tree }
import ../src/samples { mutate, pick, random_renames, random_tree, renamed }
import ./helpers { random_listing, random_sizing, zeros }

// A record that's never converted, and what the site without a history has made of it.
data Tracked { stored: List<u8>, version: Int, outcome: Outcome }

type Outcome = converted(List<u8>) | refused(Refusal)

fn can_read(layout: Layout, record: [u8]) -> Bool {
  _ = layout.category_of(record) catch _ { return false }
  true
}

fn Tracked.follow(edit self, migration: Migration, next_version: Int) {
  if can_read(migration.layout, @stored) { @version = next_version }
  :converted(record) = @outcome else return
  next = migration.convert(record) catch reason {
    reached = Reached { version: next_version - 1, record }
    @outcome = :refused(Refusal { reason, reached })
    return
  }

  @outcome = :converted(next)
}

fn outcome_in(history: History, record: [u8]) -> Outcome {
  :converted(history.update(record) catch refusal { return :refused(refusal) })
}

// `tracked` are all of one size, and none has been forgotten.
fn compare_store(history: History, tracked: [Tracked]) {
  var expected = List<u8>(), refused = List<RefusedRecord>()
  for index, it in tracked {
    match it.outcome {
      :converted(record) => expected.extend(record)
      :refused(refusal) => refused.push(RefusedRecord { index, refusal })
    }
  }

  size = tracked[0].stored.size
  stored = tracked.flat_map(it => copy it.stored)
  var records = copy stored
  if not refused.is_empty() {
    expect history.update_all(edit records, size) fails :refused(refused)
    expect records == stored
    return
  }

  changed = tracked.count(it => it.outcome != :converted(it.stored))
  expect history.update_all(edit records, size) == changed and records == expected
  if records.any(byte => byte != 0) {
    expect (history.update_all(edit records, size) catch :reads_at_size(_) { 0 }) == 0
    expect records == expected
  }
}

fn compare(history: History, tracked: [Tracked]) {
  for it in tracked {
    if it.version < history.oldest_version {
      expect history.update(it.stored) fails Refusal { reached: none, .. }
    } else {
      expect history.version_of(it.stored) == it.version
      expect outcome_in(history, it.stored) == it.outcome
    }
  }

  remembered = tracked.filter(it => it.version >= history.oldest_version)
  for _, same_size in remembered.group_by(it => it.stored.size) {
    compare_store(history, same_size)
    convertible = same_size.filter(it => it.outcome is :converted(_))
    if not convertible.is_empty() { compare_store(history, convertible) }
  }
}

test "a listing ends up as if it had been converted at every change" (seed: u64) {
  set_time_limit(120s)
  var rng = random.new(seed)
  var tree = random_tree(edit rng)
  var layout = Layout.new(tree), trees: List<Tree> = [tree], tracked = List<Tracked>()
  var history = History.new(layout)
  for version in 1..=8 {
    listings = List.filled_by(3, _ => random_listing(edit rng, layout))
    for stored in listings + [zeros(layout.record_size)] {
      tracked.push(Tracked { stored, version, outcome: :converted(stored) })
    }

    merged = pick(edit rng, tree.categories).name
    if rng.chance(0.2) { tree = pick(edit rng, trees) } else { mutate(edit tree, edit rng) }
    var renames = Map<Text, Text>()
    if rng.chance(0.5) { renames = random_renames(edit rng, layout.tree(), tree) }
    tree = renamed(tree, renames)
    trees.push(tree)
    var merges = Map<Text, Text>()
    if rng.chance(0.3) { merges[merged] = pick(edit rng, tree.categories).name }

    // A few sizes come up again and again, so that a store holds listings of many ages.
    sizing = random_sizing(edit rng, tree, 0.75, [:bytes(0), :rounded, :rounded])

    migration = layout.evolve(tree, sizing, merges, renames)
    layout = migration.layout
    for edit it in tracked { it.follow(migration, version + 1) }

    _ = history.change(tree, sizing, merges, renames)
    if rng.chance(0.1) { history.forget_before(rng.between(1, version + 1)) }
    if rng.chance(0.5) { history = History.from_json(history.to_json()) }
    if history.migration_to(version + 1) is some(kept) {
      expect kept.moves == migration.moves
      expect kept.affected_categories() == migration.affected_categories()
    }

    expect history.layout.to_json() == layout.to_json()
    compare(history, tracked)
  }
}
