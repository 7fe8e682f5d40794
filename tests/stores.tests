// Records that are stored end to end, and the sizes that they can be cut at.
import random
import sharedslots {
  Attribute, Category, History, Kind, Layout, Migration, Refusal, RefusedRecord, StoreError, Tree,
  Unconvertible,
}
import ../src/samples { classifieds, mutate, random_tree }
import ./helpers { listing_with, random_listing, zeros }
import ./site {
  Listings, Saving, current_listings, four_versions, layout_in, stored_listings, stored_under,
  with_narrowed_mileage,
}

fn store_of(it: Listings) -> List<u8> {
  it.old_car + zeros(it.van.size) + it.newer_car + it.van + it.home
}

// Also expects that a refused store is left as it was.
fn refusals_of(history: History, stored: [u8], size: Size) -> List<RefusedRecord> {
  var records = copy stored
  _ = history.update_all(edit records, size) catch StoreError.refused(refused) {
    expect records == stored
    return refused
  }

  []
}

test "a store of different ages is brought up to date, and another call leaves it so" {
  history = four_versions(each(Saving.all))
  var records = store_of(stored_listings(history))
  current = store_of(current_listings(history))
  expect history.update_all(edit records, 16) == 5
  expect records.size == 120 and records == current
  expect history.update_all(edit records, 16) fails :reads_at_size(24)
  expect history.update_all(edit records, 24) == 0
  expect records == current
}

test "a store that keeps its size has just its outdated listings changed" {
  history = with_narrowed_mileage(each(Saving.all))
  current = current_listings(history)
  van = stored_under(history, 4, "cars", [("price", 7000), ("mileage", 60_000)])
  var records = current.home + van + zeros(24) + current.old_car
  expect history.update_all(edit records, 24) == 1
  expect records == current.home + current.van + zeros(24) + current.old_car
}

test "every refusal comes with its position, and nothing changes" {
  history = with_narrowed_mileage(each(Saving.all))
  stored = stored_listings(history)
  refused = refusals_of(history, stored.old_car + stored.home + stored.old_car, 16)
  expect refused.map(it => it.index) == [0, 2]
  for it in refused {
    expect history.update(stored.old_car) fails it.refusal
    expect it.refusal.reason == :cannot_hold("mileage") and it.refusal.reached?.version == 4
  }
}

test "bytes that are left over are refused, even if they're a record of another version" {
  history = four_versions(:in_memory)
  home = current_listings(history).home
  refused = refusals_of(history, zeros(3) + home[3..] + home + stored_listings(history).van, 24)
  expect "{StoreError.refused(refused)}"
    == "record 0: no version accepts the record: the record is damaged, or is for another version"
      + " of the layout; record 2: no version accepts the record: the bytes don't match the"
      + " layout's record size"
}

test "a size that no version has is refused, unless the store is empty" {
  history = four_versions(:in_memory)
  expect refusals_of(history, zeros(40), 20).map(it => it.index) == [0, 1]
  expect refusals_of(history, zeros(40), 0).map(it => it.index) == [0]
  expect refusals_of(history, zeros(40), 1 << 56).map(it => it.index) == [0]
  var records = zeros(0)
  expect history.update_all(edit records, each(0, 16, 20, 24)) == 0 and records.is_empty()
}

test "a store of nothing but blanks is resized by every call" {
  history = four_versions(:in_memory)
  var records = zeros(4 * 16)
  expect history.update_all(edit records, 16) == 4 and records == zeros(4 * 24)
  expect history.update_all(edit records, 16) == 6 and records == zeros(6 * 24)
}

// The categories c0, c1 and so on have just a price, and each version has the next of the sizes.
fn resized(category_count: Size, price: Kind, sizes: [Size]) -> History {
  tree = Tree {
    attributes: [Attribute { name: "price", kind: price }],
    categories: List.filled_by(category_count, i => Category {
      name: "c{i}",
      attributes: ["price"],
    }),
  }

  var history = History.new(Layout.new(tree, :fixed(sizes[0])))
  for size in sizes[1..] { _ = history.change(tree, :fixed(size)) }
  history
}

// Each resize issues 255 tags, so c0 has the tag 1 in version 1, and 256 in version 2.
fn shrunk_from_9_to_8() -> History { resized(255, :uint8, [9, 8]) }

fn sized_17_16_and_24() -> History { resized(200, :uint32, [17, 16, 24]) }

test "a repeated call doesn't misread a new tag as an old one, even after later changes" {
  var history = shrunk_from_9_to_8()
  var records = zeros(9) + stored_under(history, 1, "c0", [("price", 0)]) + zeros(7 * 9)
  _ = history.update_all(edit records, 9)
  once = copy records

  // Cut at the old size, these are a blank, a listing with the tag 1, and more blanks.
  expect once.chunks(9).all(record => (history.version_of(record) catch _ { 0 }) == 1)
  for size in [9, 10, 8] {
    expect history.update_all(edit records, 9) fails :reads_at_size(8)
    expect records == once
    _ = history.change(history.layout.tree(), :fixed(size))
  }

  // That's also the nearly empty store which can't be told from one of 9 bytes.
  expect history.update_all(edit records, 8) fails :reads_at_size(9)
}

test "a current store is accepted, though it also reads as listings at an old size" {
  history = shrunk_from_9_to_8()
  var records = zeros(8) + stored_under(history, 2, "c0", [("price", 0)]) + zeros(7 * 8)
  expect history.update_all(edit records, 8) == 0
}

// Sixteen records. Cut at 16 bytes, version 1's are two listings of c55 among blanks.
fn store_under(history: History, version: Int) -> List<u8> {
  listing = stored_under(history, version, "c0", [("price", 4500)])
  zeros(listing.size) + listing + zeros(14 * listing.size)
}

fn change_to(history: History, version: Int) -> Migration {
  history.migration_to(version) else panic("no such change")
}

test "a store that missed a change of size is refused by the next one" {
  history = sized_17_16_and_24()
  var records = store_under(history, 1)
  expect change_to(history, 3).convert_all(edit records, 17) fails Unconvertible {
    index: 0,
    reason: :wrong_size,
  }

  expect records == store_under(history, 1)
}

test "that store is converted once each record has had the change that it missed" {
  history = sized_17_16_and_24()
  var records = List<u8>()
  for record in store_under(history, 1).chunks(17) {
    records.extend(change_to(history, 2).convert(record))
  }

  expect change_to(history, 3).convert_all(edit records, 16) == 16
  expect records == store_under(history, 3)
}

test "a conversion refuses any size but the old layout's, whatever the store holds" {
  history = sized_17_16_and_24()
  stored = each(zeros(0), zeros(16 * 24), store_under(history, 2), store_under(history, 3))
  var records = copy stored
  for size in [0, 1, 8, 17, 24, 32, 1 << 56] {
    expect change_to(history, 3).convert_all(edit records, size) fails Unconvertible {
      index: 0,
      reason: :wrong_size,
    }

    expect records == stored
  }
}

test "a size that only a forgotten version had is wrong, and no other is named" {
  var history = sized_17_16_and_24()
  stored = store_under(history, 1)
  history.forget_before(2)
  var records = copy stored
  refused =
    List.filled_by(16, index => RefusedRecord { index, refusal: Refusal { reason: :wrong_size } })
  expect history.update_all(edit records, 17) fails :refused(refused)
  expect records == stored
}

test "listings that have changed their size aren't converted twice, even among blanks" {
  layout = Layout.new(classifieds(), :fixed(20))
  migration = layout.evolve(classifieds(), :fixed(each(18, 30, 40)))
  home = listing_with(layout, "homes", [], [("price", 9)])
  var records = zeros(20 * each(0..3)) + home
  records.grow_to(20 * layout.record_size, 0)
  _ = migration.convert_all(edit records, layout.record_size)
  once = copy records
  expect migration.convert_all(edit records, layout.record_size) fails Unconvertible { .. }
  expect records == once
}

test "a new tag that reads as an old one, a byte further on, isn't converted twice" {
  history = shrunk_from_9_to_8()
  (layout, migration) = (layout_in(history, 1), change_to(history, 2))
  var records = zeros(9) + listing_with(layout, "c0", [], [("price", 0)]) + zeros(7 * 9)
  _ = migration.convert_all(edit records, layout.record_size)
  once = copy records

  // Cut at the old size, these are a blank, a listing with the tag 1, and more blanks.
  expect once[8..12] == [0, 1, 0, 0]
  expect migration.convert_all(edit records, layout.record_size) fails Unconvertible {
    index: 0,
    reason: :wrong_size,
  }

  expect records == once
}

test "listings that missed a change of size don't pass for blanks in the next change" {
  first = Layout.new(classifieds(), :fixed(20))
  second = first.evolve(classifieds(), :fixed(30)).layout
  stale = zeros(2 * 20) + listing_with(first, "homes", [], [("price", 9)])
  var records = copy stale
  migration = second.evolve(classifieds(), :fixed(each(30, 40)))
  expect migration.convert_all(edit records, 20) fails Unconvertible {
    index: 0,
    reason: :wrong_size,
  }

  expect migration.convert_all(edit records, 30) fails Unconvertible {
    index: 1,
    reason: :unknown_tag,
  }

  expect records == stale
}

test "whatever the sizes, a second conversion changes no listing" (seed: u64) {
  var rng = random.new(seed)
  var tree = random_tree(edit rng)
  layout = Layout.new(tree)
  mutate(edit tree, edit rng)
  size = Layout.new(tree).record_size + rng.below(layout.record_size)
  migration = layout.evolve(tree, :fixed(size))

  // With this many records, both sizes divide the converted bytes.
  var records = zeros(rng.below(3) * layout.record_size) + random_listing(edit rng, layout)
  records.grow_to(layout.record_size * layout.record_size, 0)
  _ = migration.convert_all(edit records, layout.record_size) catch _ { return }
  once = copy records
  expect (migration.convert_all(edit records, layout.record_size) catch _ { 0 }) == 0
  expect records == once
}
