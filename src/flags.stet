// A record ends with a bit for each attribute of its category, which says whether it has a value,
// and one for each group, which says whether it's on.
//
// Each category numbers its own bits. They're counted from the record's last byte, so that adding
// more of them shifts no attribute.
import ./schema { Schema, Scope }

// It names a group, and doesn't number it, so that it means the same in a later tree.
pub type Flag = attribute(Size) | group(Text)

pub data GroupBit { group: Size, bit: Size }

pub type Flags {
  // Each category's flags, in the order of their bits.
  pub readonly by_category: List<List<Flag>>,
  pub readonly group_bits: List<List<GroupBit>>,
  // A row for each attribute and a column for each category, so that reading one attribute from
  // many listings stays within a few cache lines.
  attribute_bits: List<List<i32>>,
}

const no_bit: i32 = -1

pub fn Flags.first(schema: Schema) -> Flags {
  claim result.stay_within(schema)

  Flags.of(schema, schema.scopes.map(scope => flags_needed(schema, scope)))
}

// The flags of the next layout. A category keeps its bits as far as it can without leaving gaps.
pub fn Flags.following(self, old_schema: Schema, schema: Schema) -> Flags {
  claim result.stay_within(schema)

  by_category = schema.scopes.map(scope => {
    needed = flags_needed(schema, scope)
    old_category = old_schema.find_category(scope.name) else return needed
    arranged_like(@by_category[old_category], needed)
  })

  Flags.of(schema, by_category)
}

fn arranged_like(earlier: [Flag], needed: [Flag]) -> List<Flag> {
  staying = Set.of(earlier.first_items(needed.size)).intersection(Set.of(needed))
  var others = needed.filter(flag => not staying.has(flag))
  List.filled_by(needed.size, bit => {
    if earlier.get(bit) is some(flag) and staying.has(flag) { return flag }
    others.pop() else panic("there's a flag for each bit")
  })
}

// Returns none unless each category has exactly the flags that it needs.
pub fn Flags.restore(schema: Schema, take by_category: List<List<Flag>>) -> Flags? {
  claim if result is some(flags) { flags.stay_within(schema) }

  if by_category.size != schema.scopes.size { return none }
  for category, flags in by_category {
    needed = flags_needed(schema, schema.scopes[category])
    if flags.size != needed.size or Set.of(flags) != Set.of(needed) { return none }
  }

  Flags.of(schema, by_category)
}

fn Flags.of(schema: Schema, take by_category: List<List<Flag>>) -> Flags {
  claim result.stay_within(schema)

  count = schema.scopes.size
  var attribute_bits = List.filled(schema.attributes.size, List.filled(count, no_bit))
  var group_bits = List.filled(count, List<GroupBit>())
  for category, flags in by_category {
    invariant bits_stay_within(attribute_bits, schema)

    for bit, flag in flags {
      match flag {
        :attribute(id) => {
          if not schema.scopes[category].attributes.has(id) {
            panic("a flag comes from the schema")
          }

          attribute_bits[id][category] = i32(bit)
        }
        :group(name) => {
          group = schema.find_group(name) else panic("a flag comes from the schema")
          group_bits[category].push(GroupBit { group, bit })
        }
      }
    }
  }

  Flags { by_category, group_bits, attribute_bits }
}

// No category has a bit for an attribute that it doesn't have.
pub spec fn Flags.stay_within(self, schema: Schema) -> Bool {
  bits_stay_within(@attribute_bits, schema)
}

spec fn bits_stay_within(rows: [List<i32>], schema: Schema) -> Bool {
  every id in 0..rows.size {
    rows[id].size == schema.scopes.size and every category in 0..schema.scopes.size {
      rows[id][category] == no_bit or schema.scopes[category].attributes.has(id)
    }
  }
}

fn flags_needed(schema: Schema, scope: Scope) -> List<Flag> {
  scope.attributes.list().map(id => Flag.attribute(id))
    + scope.groups.map(group => Flag.group(schema.groups[group].name))
}

// The bytes that every record sets aside for flags.
pub fn Flags.byte_count(self) -> Size {
  @by_category.map(flags => flags.size.ceil_div(8)).max() else 0
}

// Returns none if the category doesn't have the attribute.
pub inline fn Flags.attribute_bit(self, category: Size, id: Size) -> Size? {
  Size.of(@attribute_bits[id][category])
}

pub inline fn is_set(record: [u8], bit: Size) -> Bool {
  record[record.size - 1 - bit / 8] & mask(bit) != 0
}

pub inline fn set_bit(edit record: [u8], bit: Size) {
  record[record.size - 1 - bit / 8] |= mask(bit)
}

pub inline fn clear_bit(edit record: [u8], bit: Size) {
  record[record.size - 1 - bit / 8] &= ~mask(bit)
}

inline fn mask(bit: Size) -> u8 { u8(1) << (bit % 8) }
