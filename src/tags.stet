// A record begins with a tag, which says what its category is.

pub const tag_size = 3

const max_tag = 0xff_ffff

// The tag of a record of zeros, which holds no listing.
pub const blank = 0

pub type Tag = Int where 0 <= it <= max_tag

pub type Tags {
  pub readonly by_category: List<Tag>,
  // Indexed by tag.
  categories: List<u32?>,
}

// Returns none if there are more categories than tags.
pub fn Tags.first(category_count: Size) -> Tags? {
  last = try Tag.of(category_count)
  Tags.of(List.filled_by(category_count, category => category + 1), last)
}

// Returns none unless the tags are distinct, and from 1 to `last`.
pub fn Tags.of(take by_category: List<Tag>, last: Tag) -> Tags? {
  var categories: List<u32?> = List.filled(last + 1, none)
  for category, tag in by_category {
    if tag == blank or tag > last or categories[tag] is not none { return none }
    categories[tag] = u32(category)
  }

  Tags { by_category, categories }
}

pub inline fn Tags.category(self, tag: Tag) -> Size? { Size(try (try @categories.get(tag))) }

pub inline fn tag_of(record: [u8]) -> Tag { Int(record.load_le16(0)) | (Int(record[2]) << 16) }

pub fn write_tag(edit record: [u8], tag: Tag) {
  record.store_le16(0, u16.wrap(tag))
  record[2] = u8(tag >> 16)
}
