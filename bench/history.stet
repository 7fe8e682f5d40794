// Times a history of 200 versions of a tree of about 700 attributes, with a million listings.
import random
import sharedslots { History, Layout, Tree }
import ./catalog
import ./timing { ms_since }

const listing_count = 1_000_000
const record_size = 256

fn main() {
  var rng = random.new(1)
  var tree = catalog.large_tree(edit rng)
  var history = History.new(Layout.new(tree, :fixed(record_size))), records = List<u8>()
  var start = Clock.monotonic()
  for version in 1..=200 {
    if version > 1 {
      for _ in 0..3 { catalog.change(edit tree, edit rng) }

      // Every tenth change affects every listing.
      if version % 10 == 0 { toggle_everywhere(edit tree, tree.attributes[0].name) }
      _ = history.change(tree)
    }

    for _ in 0..listing_count / 200 {
      category = tree.categories[rng.below(tree.categories.size)].name
      records.extend(history.layout.new_listing(category))
    }

    if version == 2 or version == 200 { time_current(history) }
  }

  Console.print("made 200 versions and their listings in {ms_since(start)}")
  start = Clock.monotonic()
  saved = history.to_json()
  Console.print("saved {saved.size.with_commas()} bytes in {ms_since(start)}")
  start = Clock.monotonic()
  history = History.from_json(saved)
  Console.print("loaded them in {ms_since(start)}")
  for title in ["of all ages", "that are current"] {
    start = Clock.monotonic()
    count = history.update_all(edit records, record_size)
    Console.print("a store of listings {title}: changed {count} in {ms_since(start)}")
  }
}

fn toggle_everywhere(edit tree: Tree, attribute: Str) {
  edit names = tree.categories[0].attributes
  if names.has(attribute) { names.retain(name => name != attribute) } else { names.push(attribute) }
}

fn time_current(history: History) {
  record = history.layout.new_listing("all")
  start = Clock.monotonic()
  var bytes = 0
  for _ in 0..listing_count { bytes += history.update(record).size }
  versions = history.current_version()
  Console.print("{bytes / record_size} current listings in {versions} versions: {ms_since(start)}")
}
