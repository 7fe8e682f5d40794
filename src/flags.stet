// A record ends with a bit for each attribute of its category, which says whether it has a value,
// and one for each group, which says whether it's on.
//
// Each category numbers its own bits. They're counted from the record's last byte, so that adding
// more of them shifts no attribute.
import ./schema { Schema, scope_follows_tree }

// It names a group, and doesn't number it, so that it means the same in a later tree.
pub type Flag = attribute(Size) | group(Text)

pub data GroupBit { group: Size, bit: Size }

pub type Flags {
  // Each category's flags, in the order of their bits.
  pub readonly by_category: List<List<Flag>>,
  pub readonly group_bits: List<List<GroupBit>>,
  // The bytes that every record sets aside for flags.
  pub readonly byte_count: Size,
  // A row for each attribute and a column for each category, so that reading one attribute from
  // many listings stays within a few cache lines.
  attribute_bits: List<List<i32>>,
}
  claim every id, row in @attribute_bits {
    row.size == @by_category.size
      and every category, flags in @by_category { locates(row[category], flags, id) }
  }
  claim every flags in @by_category { flags.size <= 8 * @byte_count }
  claim @byte_count == 0 or any flags in @by_category { flags.size > 8 * (@byte_count - 1) }

const no_bit: i32 = -1

pub fn Flags.first(schema: Schema) -> Flags {
  claim result.suit(schema)

  Flags.of(schema, List.filled_by(schema.scopes.size, category => flags_needed(schema, category)))
}

// The flags of the next layout. A category keeps its bits as far as it can without leaving gaps.
pub fn Flags.following(self, old_schema: Schema, schema: Schema) -> Flags {
  proved require @suit(old_schema)
  claim result.suit(schema)

  by_category = List.filled_by(schema.scopes.size, category => {
    needed = flags_needed(schema, category)
    old_category = old_schema.find_category(schema.scopes[category].name) else return needed
    arranged_like(@by_category[old_category], needed)
  })

  Flags.of(schema, by_category)
}

fn arranged_like(earlier: [Flag], needed: [Flag]) -> List<Flag> {
  proved require are_distinct(earlier) and are_distinct(needed)
  claim are_distinct(result)
  claim every flag in result { needed.has(flag) } and every flag in needed { result.has(flag) }

  staying = Set.of(earlier.first_items(needed.size)).intersection(Set.of(needed))
  var others = needed.filter(flag => not staying.has(flag)), arranged = List<Flag>()
  for bit in 0..needed.size {
    invariant arranged.size == bit and are_distinct(arranged) and are_distinct(others)
    invariant every flag in others { needed.has(flag) and not staying.has(flag) }
    invariant every at, flag in arranged {
      needed.has(flag)
        and if staying.has(flag) { earlier.get(at) == flag } else { not others.has(flag) }
    }

    if earlier.get(bit) is some(flag) and staying.has(flag) {
      arranged.push(flag)
    } else {
      arranged.push(others.pop() else panic("there's a flag for each bit"))
    }
  }

  proof pigeonhole(arranged, flag => flag, needed)
  arranged
}

// Returns none unless each category has exactly the flags that it needs.
pub fn Flags.restore(schema: Schema, take by_category: List<List<Flag>>) -> Flags? {
  claim if result is some(flags) { flags.suit(schema) }

  if by_category.size != schema.scopes.size { return none }
  for category, flags in by_category {
    invariant every done in 0..category { are_flags_of(by_category[done], schema, done) }

    needed = flags_needed(schema, category)
    if flags.size != needed.size or Set.of(flags) != Set.of(needed) { return none }
    proof pigeonhole(needed, flag => flag, flags)
  }

  Flags.of(schema, by_category)
}

fn Flags.of(schema: Schema, take by_category: List<List<Flag>>) -> Flags {
  proved require by_category.size == schema.scopes.size
  proved require every category, flags in by_category { are_flags_of(flags, schema, category) }
  claim result.suit(schema)

  count = schema.scopes.size
  var attribute_bits = List.filled(schema.attributes.size, List.filled(count, no_bit))
  for category, flags in by_category {
    invariant every id, row in attribute_bits {
      row.size == count and every at in 0..count {
        if at < category { locates(row[at], by_category[at], id) } else { row[at] == no_bit }
      }
    }

    for bit, flag in flags {
      invariant every id, row in attribute_bits {
        row.size == count and every at in 0..count {
          if at < category {
            locates(row[at], by_category[at], id)
          } else if at == category {
            locates(row[at], flags[..bit], id)
          } else {
            row[at] == no_bit
          }
        }
      }

      if flag is :attribute(id) { attribute_bits[id][category] = i32(bit) }
    }
  }

  group_bits = by_category.map(flags => group_bits_in(flags, schema))
  byte_count = by_category.map(flags => flags.size.ceil_div(8)).max() else 0
  Flags { by_category, group_bits, byte_count, attribute_bits }
}

fn group_bits_in(flags: [Flag], schema: Schema) -> List<GroupBit> {
  claim lists_groups(result, flags, schema)

  var found = List<GroupBit>()
  for bit, flag in flags {
    :group(name) = flag else continue
    group = schema.find_group(name) else panic("a flag comes from the schema")
    found.push(GroupBit { group, bit })
  }

  found
}

// Each category has one bit for each of its attributes and groups, and both tables agree with that.
pub spec fn Flags.suit(self, schema: Schema) -> Bool {
  opaque
  @by_category.size == schema.scopes.size
    and @group_bits.size == schema.scopes.size
    and @attribute_bits.size == schema.attributes.size
    and every category, flags in @by_category {
      are_flags_of(flags, schema, category) and lists_groups(@group_bits[category], flags, schema)
    }
}

pub spec fn are_flags_of(flags: [Flag], schema: Schema, category: Int) -> Bool {
  schema.scopes.get(category) is some(scope)
    and are_distinct(flags)
    and every flag in flags {
      match flag {
        :attribute(id) => scope.attributes.has(id)
        :group(name) => any group in scope.groups { schema.groups.get(group)?.name == name }
      }
    }
    and every id: Size {
      if scope.attributes.has(id) { flags.has(:attribute(id)) }
    }
    and every group in scope.groups {
      group < schema.groups.size and flags.has(:group(schema.groups[group].name))
    }
}

pub spec fn are_distinct(flags: [Flag]) -> Bool { flags.all_distinct(flag => flag) }

// `bit` is where the attribute is among the flags, or `no_bit` if it isn't there.
spec fn locates(bit: Int, flags: [Flag], id: Int) -> Bool {
  if bit == no_bit {
    every flag in flags { not (flag is :attribute(other) and other == id) }
  } else {
    0 <= bit < flags.size and flags[bit] is :attribute(other) and other == id
  }
}

pub spec fn lists_groups(found: [GroupBit], flags: [Flag], schema: Schema) -> Bool {
  every it in found {
    it.group < schema.groups.size and flags.get(it.bit) == :group(schema.groups[it.group].name)
  }
    and every bit, flag in flags {
      if flag is :group(_) {
        any it in found { it.bit == bit }
      }
    }
}

fn flags_needed(schema: Schema, category: Size) -> List<Flag> {
  claim are_flags_of(result, schema, category)

  scope = schema.scopes[category]
  scope.attributes.list().map(id => Flag.attribute(id))
    + scope.groups.map(group => Flag.group(schema.groups[group].name))
}

// However its attributes are numbered, a tree's flags take no more bytes in one schema than
// another.
pub proof fn take_no_more_room(flags: Flags, schema: Schema, other_flags: Flags, other: Schema) {
  require schema.tree == other.tree, flags.suit(schema), other_flags.suit(other)
  claim flags.byte_count <= other_flags.byte_count

  prove every category, these in flags.by_category {
    these.size <= other_flags.by_category[category].size
  } by {
    are_no_more(these, schema, other_flags.by_category[category], other, category)
  }
}

proof fn are_no_more(these: [Flag], schema: Schema, those: [Flag], other: Schema, category: Size) {
  require schema.tree == other.tree
  require are_flags_of(these, schema, category), are_flags_of(those, other, category)
  claim these.size <= those.size

  scope_follows_tree(schema, category)
  scope_follows_tree(other, category)
  prove every flag in these { those.has(renumbered(flag, schema, other)) }
  pigeonhole(these, flag => renumbered(flag, schema, other), those)
}

spec fn renumbered(flag: Flag, schema: Schema, other: Schema) -> Flag {
  :attribute(id) = flag else return flag
  attribute = schema.attributes.get(id) else return flag
  other_id = other.attributes.find_where(it => it.is_named(attribute.name)) else return flag
  :attribute(other_id)
}

// Returns none if the category doesn't have the attribute.
pub inline fn Flags.attribute_bit(self, category: Size, id: Size) -> Size? {
  claim category < @by_category.size and match result {
    some(bit) => @by_category[category].get(bit) == :attribute(id)
    none => not @by_category[category].has(:attribute(id))
  }

  Size.of(@attribute_bits[id][category])
}

// Whether the flag is one of these, and its bit is set.
pub spec fn is_raised(record: [u8], flags: [Flag], flag: Flag) -> Bool {
  any bit, it in flags { it == flag and bit_in(record, bit) }
}

pub spec fn bit_in(record: [u8], bit: Int) -> Bool {
  opaque
  0 <= bit < 8 * record.size and record[record.size - 1 - bit / 8] & (u8(1) << (bit % 8)) != 0
}

pub inline fn is_set(record: [u8], bit: Size) -> Bool {
  claim result == bit_in(record, bit)

  record[record.size - 1 - bit / 8] & mask(bit) != 0
}

// The 64 bits from this byte of the flags on. Any that lie outside the record are clear.
pub inline fn flag_word(record: [u8], byte: Size) -> u64 {
  claim every at in 0..64 { has_bit(result, at) == bit_in(record, 8 * byte + at) }

  end = record.size - byte
  if end >= 8 { return last_word(record[..end]) }
  var padded = [u8(0); 8]
  if end > 0 { padded[8 - end..].copy_from(record[..end]) }
  last_word(padded)
}

inline fn last_word(bytes: [u8]) -> u64 {
  require bytes.size >= 8
  claim every at in 0..64 { has_bit(result, at) == bit_in(bytes, at) }

  bytes.load_be64(bytes.size - 8)
}

pub inline fn set_bit(edit record: [u8], bit: Size) {
  claim bit_in(record, bit) and differ_only_at(old record, record, bit)

  record[record.size - 1 - bit / 8] |= mask(bit)
}

pub inline fn clear_bit(edit record: [u8], bit: Size) {
  claim not bit_in(record, bit) and differ_only_at(old record, record, bit)

  record[record.size - 1 - bit / 8] &= ~mask(bit)
}

pub spec fn differ_only_at(before: [u8], after: [u8], bit: Int) -> Bool {
  after.size == before.size
    and every i in 0..after.size { i == after.size - 1 - bit / 8 or after[i] == before[i] }
    and every other in 0..8 * after.size {
      other == bit or bit_in(after, other) == bit_in(before, other)
    }
}

// Masking a record's last bytes leaves just the bits that the mask has too.
pub proof fn is_masked(record: [u8], mask: [u8], masked: [u8], bit: Int) {
  require mask.size <= record.size, mask.size <= masked.size, 0 <= bit < 8 * masked.size
  require every at in 0..mask.size {
    masked[masked.size - mask.size + at] == record[record.size - mask.size + at] & mask[at]
  }

  require bit / 8 < mask.size or masked[masked.size - 1 - bit / 8] == 0
  claim bit_in(masked, bit) == (bit_in(mask, bit) and bit_in(record, bit))
}

inline fn mask(bit: Size) -> u8 { u8(1) << (bit % 8) }
