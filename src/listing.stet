// Reads and edits one listing, in bytes that the caller owns.
part of layout

import ./flags { clear_bit, is_set, set_bit }
import ./tags { blank, tag_in, tag_of, write_tag }
import ./values { Value }

// A case that holds one name has an attribute's, apart from `category_removed`.
pub type ListingError =
  | wrong_size
  | blank_record
  | unknown_tag
  | damaged_value(Text)
  | not_in_category(Text)
  | needs_group(Text)
  | cannot_hold(Text)
  | group_not_offered(Text, Text)
  | rival_groups(Text, Text)
  | category_removed(Text)
  | unknown_attribute

ListingError is Shown {
  fn text(self) -> Text {
    match self {
      :wrong_size => "the bytes don't match the layout's record size"
      :blank_record => "the record holds no listing"
      :unknown_tag => "the record is damaged, or is for another version of the layout"
      :damaged_value(name) => "the value of '{name}' is damaged"
      :not_in_category(name) => "the listing's category doesn't have '{name}'"
      :needs_group(name) => "'{name}' needs a group that the listing doesn't have"
      :cannot_hold(name) => "the value is the wrong kind or too large for '{name}'"
      :group_not_offered(group, category) => "category '{category}' doesn't offer group '{group}'"
      :rival_groups(first, second) => "a listing can't have both '{first}' and '{second}'"
      :category_removed(name) => "category '{name}' was removed, and not merged into another"
      :unknown_attribute => "the attribute is from a later version of the layout"
    }
  }
}

// Returns the record of a listing that has these groups on, and no values yet.
pub fn Layout.new_listing(self, category: Str, groups: [Str] = []) -> List<u8>
    fails TreeError | ListingError {
  claim succeeds == (@schema.find_category(category) is some(id) and @allows(id, groups))
  claim if succeeds {
    @category_at(result) is some(id)
      and @schema.scopes[id].name == category
      and @is_sound(result, id)
      and @has_just(result, id, groups)
      and every attribute in 0..@slots.size { not @has_value(result, id, attribute) }
  }

  id = @schema.category_id(category)
  @empty_record(id, @allowed_groups(id, groups))
}

// Returns none for a blank record, which is all zeros.
pub fn Layout.category_of(self, record: [u8]) -> Str? fails ListingError {
  claim if @is_unreadable(record) { fails }
  claim if @category_at(record) is some(category) {
    succeeds and result == @schema.scopes[category].name
  }

  @schema.scopes[try @category_in(record)].name
}

// Returns none if the attribute hasn't been set, or isn't in the listing's category. Fails if its
// value is damaged.
pub inline fn Layout.get(self, record: [u8], attribute: AttributeId) -> Value? fails ListingError {
  claim never panics
  claim if @is_outside(record, attribute) { succeeds and result is none }
  claim if @is_unreadable(record) { fails }

  // Whatever the bytes, a read fails just when the value is damaged.
  claim if @category_at(record) is some(category) {
    if @is_damaged(record, category, attribute.id) {
      fails
    } else {
      succeeds and identical(result, @value(record, category, attribute.id))
    }
  }

  category = try @category_in(record)
  if attribute.id >= @slots.size { return none }
  proof has_flags_of_scope(self, category)
  bit = try @flags.attribute_bit(category, attribute.id)
  if not is_set(record, bit) { return none }
  if @check_is_misplaced(record, category, attribute.id) {
    fail :damaged_value(@name_of(attribute.id))
  }

  @slots[attribute.id].load(record) else fail :damaged_value(@name_of(attribute.id))
}

// Whether the record's tag is that of a category which doesn't have the attribute.
pub spec fn Layout.is_outside(self, record: [u8], attribute: AttributeId) -> Bool {
  record.size == @record_size
    and record.size >= tag_size
    and @tags.category(tag_in(record)) is some(category)
    and @schema.scopes.get(category) is some(scope)
    and not scope.attributes.has(attribute.id)
}

pub inline fn Layout.set(self, edit record: [u8], attribute: AttributeId, value: Value)
    fails ListingError {
  claim never panics
  claim if fails { record == old record }
  claim if @is_unreadable(old record) { fails }
  claim if @category_at(old record) is some(category) and @is_sound(old record, category) {
    succeeds
      == (@has_holder(old record, category, attribute.id)
        and @knows(attribute)
        and @slots[attribute.id].kind.can_hold(value))
  }

  claim if succeeds
      and @category_at(old record) is some(category)
      and @is_sound(old record, category) {
    identical(@value(record, category, attribute.id), some(value))
      and @keeps_others(old record, record, category, attribute.id)
      and @keeps_shape(old record, record, category)
  }

  id = attribute.id
  category = @category_in(record) else fail :blank_record
  if id >= @slots.size { fail :unknown_attribute }
  proof has_flags_of_scope(self, category)
  proof scope_follows_tree(@schema, category)
  proof if @is_sound(record, category) { are_apart(self, record, category) }
  bit = @flags.attribute_bit(category, id) else fail :not_in_category(@name_of(id))
  if not @check_has_holder(record, category, id) { fail :needs_group(@name_of(id)) }
  @put(edit record, id, bit, value)
  proof raises_one(self, old record, record, category, id, bit)
}

// Removes the attribute's value, if it has one, and wipes its bytes unless they're another's.
pub fn Layout.clear(self, edit record: [u8], attribute: AttributeId) fails ListingError {
  claim never panics
  claim if fails { record == old record }
  claim if @is_unreadable(old record) { fails }
  claim if @category_at(old record) is some(category) and @is_sound(old record, category) {
    succeeds
      and not @has_value(record, category, attribute.id)
      and @keeps_others(old record, record, category, attribute.id)
      and @keeps_shape(old record, record, category)
  }

  category = @category_in(record) else return
  if attribute.id >= @slots.size { return }
  if @borrowed_bit(record, category, attribute.id) is some(bit) {
    return clear_bit(edit record, bit)
  }

  proof if @is_sound(record, category) { are_apart(self, record, category) }
  @erase(edit record, category, attribute.id)
}

// The names of the groups that are on, in alphabetical order.
pub fn Layout.groups_of(self, record: [u8]) -> List<Str> fails ListingError {
  claim never panics
  claim if @is_unreadable(record) { fails }
  claim if @category_at(record) is some(category) {
    succeeds and every group, it in @schema.groups {
      result.has(it.name) == @is_on(record, category, group)
    }
  }

  claim if succeeds {
    every name in result { @schema.find_group(name) is not none }
  }

  category = @category_in(record) else return []
  @groups_in(record, category).map(group => @schema.groups[group].name[..]).sorted()
}

// Turns these groups on and all others off, and clears the values that are left without a group.
pub fn Layout.set_groups(self, edit record: [u8], groups: [Str]) fails TreeError | ListingError {
  claim if fails { record == old record }
  claim succeeds == (@category_at(old record) is some(category) and @allows(category, groups))
  claim if succeeds
      and @category_at(old record) is some(category)
      and @is_sound(old record, category) {
    @category_at(record) == category
      and @is_sound(record, category)
      and @has_just(record, category, groups)
      and every id in 0..@slots.size {
        identical(
          @value(record, category, id),
          if @has_holder(record, category, id) { @value(old record, category, id) } else { none },
        )
      }
  }

  category = @category_in(record) else fail ListingError.blank_record
  spec was_sound = @is_sound(record, category)
  proof has_flags_of_scope(self, category)
  proof if was_sound { are_apart(self, record, category) }
  allowed = @allowed_groups(category, groups)
  @unmark_borrowed(edit record, category)
  spec unmarked = record
  @write_groups(edit record, category, allowed)
  spec regrouped = record
  ids = @schema.scopes[category].attributes.list()
  for done, id in ids {
    invariant @category_at(record) == category and @keeps_groups_on(regrouped, record, category)
    invariant every it in 0..@slots.size {
      @has_value(record, category, it)
        == (@has_value(unmarked, category, it)
          and (@has_holder(regrouped, category, it) or not ids[..done].has(it)))
    }

    invariant if was_sound { @has_no_stray_bits(record, category) }
    invariant if was_sound {
      every it, slot in @slots {
        if @has_value(record, category, it) {
          identical(slot.value_in(record), slot.value_in(old record))
        }
      }
    }

    if not @check_has_holder(record, category, id) { @erase(edit record, category, id) }
  }
}

// They're all found first, since two values may each be in the other's bytes.
fn Layout.unmark_borrowed(self, edit record: [u8], category: Size) {
  proved require record.size == @record_size and category < @schema.scopes.size
  claim tag_in(record) == tag_in(old record)
  claim if @is_sound(old record, category) { record == old record }

  if not @has_misplaced_value(record, category) { return }
  proof has_flags_of_scope(self, category)
  ids = @schema.scopes[category].attributes.list()
  bits = ids.filter_map(id => @borrowed_bit(record, category, id))
  for bit in bits {
    prove bit / 8 < record.size - tag_size
    clear_bit(edit record, bit)
  }
}

inline fn Layout.category_in(self, record: [u8]) -> Size? fails ListingError {
  claim fails == @is_unreadable(record)
  claim if succeeds { result == @category_at(record) }
  claim if succeeds and result is some(category) { category < @schema.scopes.size }

  if record.size != @record_size { fail :wrong_size }
  category = @tags.category(tag_of(record))
  if category is none and not check_are_zeros(record) { fail :unknown_tag }
  category
}

inline fn Layout.check_is_unreadable(self, record: [u8]) -> Bool {
  claim result == @is_unreadable(record)

  if record.size != @record_size { return true }
  @tags.category(tag_of(record)) is none and not check_are_zeros(record)
}

fn check_are_zeros(bytes: [u8]) -> Bool {
  claim result == are_zeros(bytes)

  bytes.all(byte => byte == 0)
}

inline fn Layout.put(self, edit record: [u8], id: Size, bit: Size, value: Value)
    fails ListingError {
  claim id < @slots.size and succeeds == @slots[id].kind.can_hold(value)
  claim if fails { record == old record }
  claim if succeeds and @can_write(record, id, bit) {
    identical(@slots[id].value_in(record), some(value))
      and bit_in(record, bit)
      and @spares_others(old record, record, id, bit)
  }

  slot = @slots[id]
  if not slot.kind.can_hold(value) { fail :cannot_hold(@name_of(id)) }
  slot.store(edit record, value)
  spec stored = record
  set_bit(edit record, bit)
  proof if @can_write(record, id, bit) { spares_others(self, old record, stored, record, id, bit) }
}

// The bytes of an attribute that has no value may belong to another, so they're left alone.
fn Layout.erase(self, edit record: [u8], category: Size, id: Size) {
  require record.size == @record_size, category < @schema.scopes.size
  claim tag_in(record) == tag_in(old record) and @keeps_groups_on(old record, record, category)
  claim if @has_no_stray_bits(old record, category) { @has_no_stray_bits(record, category) }
  claim every other in 0..@slots.size {
    @has_value(record, category, other) == (other != id and @has_value(old record, category, other))
  }

  claim if @has_values_apart(old record, category) {
    @keeps_others(old record, record, category, id)
  }

  proof has_flags_of_scope(self, category)
  if @flags.attribute_bit(category, id) is some(bit) and is_set(record, bit) {
    @slots[id].erase(edit record)
    spec erased = record
    clear_bit(edit record, bit)
    proof spares_others(self, old record, erased, record, id, bit)
  }
}

fn Layout.name_of(self, id: Size) -> Text { @schema.attributes[id].name }

fn Layout.empty_record(self, category: Size, groups: [Size]) -> List<u8> {
  require category < @schema.scopes.size
  claim @category_at(result) == category and @has_no_stray_bits(result, category)
  claim @has_on(result, category, groups)
  claim every id in 0..@slots.size { not @has_value(result, category, id) }

  var record = List.filled(@record_size, u8(0))
  write_tag(edit record, @tags.by_category[category])
  prove every bit in 0..8 * @flags.byte_count { not bit_in(record, bit) }
  @write_groups(edit record, category, groups)
  record
}

fn Layout.groups_in(self, record: [u8], category: Size) -> List<Size> {
  require category < @schema.scopes.size
  claim every group in result { @is_on(record, category, group) }
  claim every group in 0..@schema.groups.size {
    if @is_on(record, category, group) { result.has(group) }
  }

  proof has_flags_of_scope(self, category)
  @flags.group_bits[category].filter_map(flag => if is_set(record, flag.bit) {
    flag.group
  } else {
    none
  })
}

fn Layout.write_groups(self, edit record: [u8], category: Size, groups: [Size]) {
  require record.size == @record_size, category < @schema.scopes.size
  claim @has_on(record, category, groups) and tag_in(record) == tag_in(old record)
  claim if @has_no_stray_bits(old record, category) { @has_no_stray_bits(record, category) }
  claim every id, slot in @slots {
    @has_value(record, category, id) == @has_value(old record, category, id)
      and if @schema.is_used(id) { identical(slot.value_in(record), slot.value_in(old record)) }
  }

  spec (flags, group_bits) = (@flags_of(category), @flags.group_bits[category])
  proof has_flags_of_scope(self, category)
  for done, flag in @flags.group_bits[category] {
    invariant every i in 0..@record_size - @flags.byte_count { record[i] == (old record)[i] }
    invariant every bit in 0..8 * @flags.byte_count {
      flags.get(bit) is some(:group(_)) or bit_in(record, bit) == bit_in(old record, bit)
    }

    invariant every it in group_bits[..done] { bit_in(record, it.bit) == groups.has(it.group) }

    if groups.has(flag.group) {
      set_bit(edit record, flag.bit)
    } else {
      clear_bit(edit record, flag.bit)
    }
  }

  prove every id, slot in @slots {
    if @schema.is_used(id) {
      record[slot.offset..slot.end()] == (old record)[slot.offset..slot.end()]
    }
  }
}

fn Layout.allowed_groups(self, category: Size, names: [Str]) -> List<Size>
    fails TreeError | ListingError {
  require category < @schema.scopes.size
  claim succeeds == @allows(category, names)
  claim if succeeds {
    @are_compatible(result)
      and every group in result {
        @schema.scopes[category].groups.has(group) and group < @schema.groups.size
      }
      and every group, it in @schema.groups { result.has(group) == names.has(it.name) }
  }

  scope = @schema.scopes[category]
  groups = names.map(name => @schema.group_id(name))
  for i, group in groups {
    if not scope.groups.has(group) { fail ListingError.group_not_offered(names[i], scope.name) }
  }

  @refuse_rivals(groups)
  groups
}

fn Layout.refuse_rivals(self, groups: [Size]) fails ListingError {
  claim succeeds == @are_compatible(groups)

  for group in groups {
    if groups.first_where(other => @schema.are_rivals(group, other)) is some(rival) {
      fail :rival_groups(@schema.groups[group].name, @schema.groups[rival].name)
    }
  }
}
