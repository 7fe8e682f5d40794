// Times the package on a million listings in a tree of about 700 attributes.
import random { Rng }
import sharedslots { Layout, ListingError, Sizing, Tree, Value }
import ./catalog
import ./timing { ms_since }

const listing_count = 1_000_000

fn main() {
  var rng = random.new(1)
  var tree = catalog.large_tree(edit rng)
  price = tree.categories[0].attributes[0]
  price_at = tree.attributes.find_where(it => it.name == price) else panic("it's declared")
  tree.attributes[price_at].kind = :uint32

  start = Clock.monotonic()
  var layout = Layout.new(tree)
  Console.print("{tree.attributes.size} attributes in {tree.categories.size} categories")
  total = tree.attributes.sum(attribute => attribute.kind.width())
  Console.print("{total} bytes laid out in a record of {layout.record_size} in {ms_since(start)}")

  var records = fill_listings(layout, edit rng)
  time_edits(layout, price, edit records)

  for _ in 0..10 { catalog.change(edit tree, edit rng) }
  migrate("ten changes", edit layout, tree, :flexible, edit records)
  migrate("resize to 256", edit layout, tree, :fixed(256), edit records)
  for _ in 0..60 { catalog.change(edit tree, edit rng) }
  migrate("sixty changes", edit layout, tree, :fixed(256), edit records)
  tree.attributes[price_at].kind = :int64
  migrate("widen the price", edit layout, tree, :fixed(256), edit records)
  Console.print("the prices add up to {sum_of(layout, price, records)}")
}

// Each listing is in a random category, and has a value for every core attribute.
fn fill_listings(layout: Layout, edit rng: Rng) -> List<u8> {
  tree = layout.tree()
  samples = tree.categories.map(category => {
    var record = layout.new_listing(category.name)
    for attribute in tree.attributes {
      value: Value = match attribute.kind {
        :boolean => :boolean(true)
        :float64 => :float(0.5)
        :text(_) => :text("sample")
        else => :integer(rng.below(256))
      }

      id = layout.attribute(attribute.name)
      layout.set(edit record, id, value) catch ListingError.not_in_category(_)
        | ListingError.needs_group(_) {}
    }

    record
  })

  var records = List<u8>()
  for _ in 0..listing_count { records.extend(samples[rng.below(samples.size)]) }
  records
}

fn time_edits(layout: Layout, name: Str, edit records: [u8]) {
  attribute = layout.attribute(name)
  size = layout.record_size
  var start = Clock.monotonic()
  for i in 0..listing_count {
    layout.set(edit records[i * size..(i + 1) * size], attribute, :integer(i))
  }

  Console.print("set every price: {ms_since(start)}")
  start = Clock.monotonic()
  sum = sum_of(layout, name, records)
  Console.print("get every price: {ms_since(start)}, and they add up to {sum}")

  categories = layout.tree().categories
  start = Clock.monotonic()
  for i in 0..listing_count {
    layout.change_category(
      edit records[i * size..(i + 1) * size],
      categories[i % categories.size].name,
    )
  }

  Console.print("change every category: {ms_since(start)}")
}

fn sum_of(layout: Layout, name: Str, records: [u8]) -> Int {
  attribute = layout.attribute(name)
  var sum = 0
  for record in records.chunks(layout.record_size) {
    if layout.get(record, attribute) is some(:integer(n)) { sum += n }
  }

  sum
}

fn migrate(title: Str, edit layout: Layout, tree: Tree, sizing: Sizing, edit records: List<u8>) {
  var start = Clock.monotonic()
  migration = layout.evolve(tree, sizing)
  Console.print(
    "{title}: {migration.moves.size} moves and {migration.layout.record_size} bytes in {ms_since(start)}"
  )
  start = Clock.monotonic()
  count = migration.convert_all(edit records, layout.record_size)
  Console.print("  converted {count} listings in {ms_since(start)}")
  layout = migration.layout
}
