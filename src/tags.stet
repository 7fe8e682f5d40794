// A record begins with a tag, which says what its category is.
//
// A category gets a new tag whenever its listings need converting, and no tag is used twice. So a
// listing that missed its conversion is refused and not misread, and none is converted twice.

pub const tag_size = 3

const max_tag = 0xff_ffff

// The tag of a record of zeros, which holds no listing.
pub const blank = 0

pub type Tag = Int where 0 <= it <= max_tag

pub type Tags {
  pub readonly by_category: List<Tag>,
  // Indexed by tag.
  categories: List<u32?>,
}

// Returns none if there are more categories than tags.
pub fn Tags.first(category_count: Size) -> Tags? { issue(List.filled(category_count, none), blank) }

// The tags of the next layout, given those that its categories keep. Returns none if they run out.
pub fn Tags.following(self, kept: [Tag?]) -> Tags? { issue(kept, @last()) }

// The highest tag that has ever been issued.
pub fn Tags.last(self) -> Tag { @categories.size - 1 }

fn issue(kept: [Tag?], last_issued: Tag) -> Tags? {
  var by_category = List<Tag>(), last = last_issued
  for tag in kept {
    if tag is none { last = try Tag.of(last + 1) }
    by_category.push(tag else last)
  }

  Tags.of(by_category, last)
}

// Returns none unless the tags are distinct, and from 1 to `last`.
pub fn Tags.of(take by_category: List<Tag>, last: Tag) -> Tags? {
  var categories: List<u32?> = List.filled(last + 1, none)
  for category, tag in by_category {
    if tag == blank or tag > last or categories[tag] is not none { return none }
    categories[tag] = u32(category)
  }

  Tags { by_category, categories }
}

pub inline fn Tags.category(self, tag: Tag) -> Size? { Size(try (try @categories.get(tag))) }

pub inline fn tag_of(record: [u8]) -> Tag { Int(record.load_le16(0)) | (Int(record[2]) << 16) }

pub fn write_tag(edit record: [u8], tag: Tag) {
  record.store_le16(0, u16.wrap(tag))
  record[2] = u8(tag >> 16)
}
