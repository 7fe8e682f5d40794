import random { Rng }
import sharedslots { Kind, Layout, Sizing, Tree, Value }
import ../src/model { Listing }
import ../src/samples { pick }

// Everything that can be read from a record.
pub fn read_listing(layout: Layout, record: [u8]) -> Listing {
  var listing = Listing { category: layout.category_of(record) else panic("the record is blank") }
  for group in layout.groups_of(record) { listing.groups.add(group) }
  for attribute in layout.tree().attributes {
    if layout.get(record, layout.attribute(attribute.name)) is some(value) {
      listing.values[attribute.name] = "{value}"
    }
  }

  listing
}

// Goes through every listing that the model allows, byte by byte.
pub fn expect_no_shared_bytes(layout: Layout) {
  tree = layout.tree()
  for names in model.possible_listings(tree) {
    var taken = Set<Int>()
    for attribute in tree.attributes.filter(it => names.has(it.name)) {
      offset = layout.offset_of(layout.attribute(attribute.name)) else panic("it has no offset")
      for byte in offset..offset + attribute.kind.width() {
        expect 3 <= byte < layout.record_size - 1
        expect taken.add(byte)
      }
    }
  }
}

pub fn listing_with(
  layout: Layout,
  category: Str,
  groups: [Str],
  numbers: [(Str, Int)],
) -> List<u8> {
  var record = layout.new_listing(category, groups)
  for (name, n) in numbers { layout.set(edit record, layout.attribute(name), :integer(n)) }
  record
}

pub fn zeros(count: Size) -> List<u8> { List.filled(count, 0) }

// Flips the bit that says whether the group is on.
pub fn flip_group(layout: Layout, edit record: [u8], group: Str) {
  category = copy layout.category_of(record) else panic("the record is blank")
  flip(edit record, layout.new_listing(category), layout.new_listing(category, [group]))
}

// Flips the bit that says whether the attribute is set. Its category has to have it.
pub fn flip_attribute(layout: Layout, edit record: [u8], name: Str) {
  tree = layout.tree()
  category = copy layout.category_of(record) else panic("the record is blank")
  offered = model.offered_groups(tree, category)
  holders = tree.groups.filter(it => offered.has(it.name) and it.attributes.has(name))
  unset = layout.new_listing(category, holders.first_items(1).map(it => it.name[..]))

  kind = (tree.attributes.first_where(it => it.name == name) else panic("it's undeclared")).kind
  id = layout.attribute(name)
  var marked = copy unset, rng = random.new(0)
  layout.set(edit marked, id, random_value(edit rng, kind))
  offset = layout.offset_of(id) else panic("it has no offset")
  marked[offset..offset + kind.width()].fill(0)
  flip(edit record, unset, marked)
}

fn flip(edit record: [u8], without_bit: [u8], with_bit: [u8]) {
  for at in 0..record.size { record[at] ^= without_bit[at] ^ with_bit[at] }
}

const letters = "abcdefghijklmnopqrstuvwxyz"

pub fn random_value(edit rng: Rng, kind: Kind) -> Value {
  match kind {
    :boolean => :boolean(rng.chance(0.5))
    :uint8 => :integer(u8.wrap(rng.next()))
    :uint16 => :integer(u16.wrap(rng.next()))
    :uint32 => :integer(u32.wrap(rng.next()))
    :int32 => :integer(i32.wrap(rng.next()))
    :int64 => :integer(Int.wrap(rng.next()) >> rng.below(64))
    :float64 => :float(rng.normal())
    :text(capacity) => :text(letters[rng.below(9)..].first_bytes(rng.between(0, capacity)))
  }
}

// A listing with random groups and values, and junk in every byte that it doesn't use.
pub fn random_listing(edit rng: Rng, layout: Layout) -> List<u8> {
  tree = layout.tree()
  category = pick(edit rng, tree.categories).name
  offered = model.offered_groups(tree, category)
  var groups = Set<Text>()
  for group in offered {
    if rng.chance(0.6) and not model.has_rivals(tree, groups.union(Set.of([group]))) {
      groups.add(group)
    }
  }

  names = groups.keys()
  var record = layout.new_listing(category, names.map(name => name[..]))
  flag_count = model.attributes_with(tree, category, offered).size + offered.size
  for at in 3..record.size - flag_count.ceil_div(8) { record[at] = u8.wrap(rng.next()) }

  allowed = model.attributes_with(tree, category, groups)
  for attribute in tree.attributes {
    if allowed.has(attribute.name) and rng.chance(0.7) {
      layout.set(
        edit record,
        layout.attribute(attribute.name),
        random_value(edit rng, attribute.kind),
      )
    }
  }

  record
}

// What a fixed size adds to the one that its tree gets afresh. `rounded` is up to a multiple of 32.
pub type Slack = bytes(Size) | rounded

// A sizing that the tree always fits.
pub fn random_sizing(
  edit rng: Rng,
  tree: Tree,
  chance_of_fixed: F64,
  slacks: [Slack] = [:bytes(0)],
) -> Sizing {
  if not rng.chance(chance_of_fixed) { return :flexible }
  afresh = Layout.new(tree).record_size
  match pick(edit rng, slacks) {
    :bytes(count) => :fixed(afresh + count)
    :rounded => :fixed(afresh.round_up(32))
  }
}
