// A record begins with a tag, which says what its category is.
//
// A category gets a new tag whenever its listings need converting, and no tag is used twice. So a
// listing that missed its conversion is refused and not misread, and none is converted twice.

pub const tag_size = 3

pub const max_tag = 0xff_ffff

// The tag of a record of zeros, which holds no listing.
pub const blank = 0

pub type Tag = Int where 0 <= it <= max_tag

pub type Tags {
  pub readonly by_category: List<Tag>,
  // Indexed by tag.
  categories: List<u32?>,
}
  claim 1 <= @categories.size <= max_tag + 1 and @category(blank) is none
  claim every category, tag in @by_category { tag <= @last() and @category(tag) == category }
  claim every tag: Tag {
    if @category(tag) is some(it) { @by_category.get(it) == tag }
  }

// Returns none if there are more categories than tags.
pub fn Tags.first(category_count: Size) -> Tags? {
  claim if result is some(tags) { tags.by_category.size == category_count }
  claim if category_count <= max_tag { result is not none }

  issue(List.filled(category_count, none), blank)
}

// The tags of the next layout, given those that its categories keep. Returns none if they run out.
pub fn Tags.following(self, kept: [Tag?]) -> Tags? {
  claim if result is some(tags) {
    tags.last() >= @last() and are_issued(tags.by_category, kept, @last())
  }

  claim if can_be_kept(kept, @last()) and @last() + kept.size <= max_tag { result is not none }

  issue(kept, @last())
}

// Each category has the tag that it keeps, or else one that has never been used.
pub spec fn are_issued(tags: [Tag], kept: [Tag?], last_issued: Tag) -> Bool {
  tags.size == kept.size and every category, tag in tags {
    match kept[category] {
      some(it) => tag == it
      none => tag > last_issued
    }
  }
}

pub spec fn can_be_kept(kept: [Tag?], last_issued: Tag) -> Bool {
  every i, it in kept {
    if it is some(tag) {
      blank < tag <= last_issued and every j in 0..i { kept[j] != tag }
    }
  }
}

// The highest tag that has ever been issued.
pub fn Tags.last(self) -> Tag { @categories.size - 1 }

fn issue(kept: [Tag?], last_issued: Tag) -> Tags? {
  claim if result is some(tags) {
    tags.last() >= last_issued and are_issued(tags.by_category, kept, last_issued)
  }

  claim if can_be_kept(kept, last_issued) and last_issued + kept.size <= max_tag {
    result is not none
  }

  var by_category = List<Tag>(), last = last_issued
  for done, tag in kept {
    invariant last_issued <= last <= last_issued + done
      and are_issued(by_category, kept[..done], last_issued)

    if tag is none { last = try Tag.of(last + 1) }
    by_category.push(tag else last)
  }

  Tags.of(by_category, last)
}

// Returns none unless the tags are distinct, and from 1 to `last`.
pub fn Tags.of(take by_category: List<Tag>, last: Tag) -> Tags? {
  claim (result is not none) == are_valid(by_category, last)
  claim if result is some(tags) { tags.by_category == by_category and tags.last() == last }

  var categories: List<u32?> = List.filled(last + 1, none)
  for category, tag in by_category {
    if tag == blank or tag > last or categories[tag] is not none { return none }
    categories[tag] = u32(category)
  }

  Tags { by_category, categories }
}

spec fn are_valid(tags: [Tag], last: Tag) -> Bool {
  every i, tag in tags {
    blank < tag <= last and every j in 0..i { tags[j] != tag }
  }
}

pub inline fn Tags.category(self, tag: Tag) -> Size? { Size(try (try @categories.get(tag))) }

pub inline fn tag_of(record: [u8]) -> Tag {
  claim result == tag_in(record)

  Int(record.load_le16(0)) | (Int(record[2]) << 16)
}

pub spec fn tag_in(record: [u8]) -> Tag {
  if record.size < tag_size { blank } else { record[0] + 0x100 * record[1] + 0x1_0000 * record[2] }
}

pub fn write_tag(edit record: [u8], tag: Tag) {
  claim tag_in(record) == tag and every i in tag_size..record.size { record[i] == (old record)[i] }

  record.store_le16(0, u16.wrap(tag))
  record[2] = u8(tag >> 16)
}
