// Saves a layout as JSON. Its offsets and tags depend on its history, so the tree alone isn't
// enough to read stored records.
part of layout

import json { Json }
import ./schema { KnownAttribute }
import ./tags { Tag }

data SavedLayout {
  tree: Tree,
  record_size: Size,
  sizing: Sizing,
  // These two are indexed by attribute id.
  attributes: List<KnownAttribute>,
  offsets: List<Size>,
  // These two are in the order of the tree's categories.
  flags: List<List<Flag>>,
  tags: List<Tag>,
  last_tag: Tag,
}

SavedLayout is Json { is_saved = true }

pub data DamagedLayout { reason: Text }

DamagedLayout is Shown {
  fn text(self) -> Text { "the saved layout is damaged: {@reason}" }
}

pub fn Layout.to_json(self) -> Text { json.encode(@saved()) }

fn Layout.saved(self) -> SavedLayout {
  SavedLayout {
    tree: @schema.tree,
    record_size: @record_size,
    sizing: @sizing,
    attributes: @schema.attributes,
    offsets: @slots.map(slot => slot.offset),
    flags: @flags.by_category,
    tags: @tags.by_category,
    last_tag: @tags.last(),
  }
}

// Checks the layout as thoroughly as a new one, since a bad one would corrupt listings.
pub fn Layout.from_json(source: [u8]) -> Layout fails DamagedLayout {
  saved = json.decode_saved<SavedLayout>(source) catch e { fail DamagedLayout { reason: "{e}" } }
  (draft, tags) = saved.checked_parts()
  draft.with_tags(tags)
}

fn SavedLayout.checked_parts(self) -> (Draft, Tags) fails DamagedLayout {
  claim if succeeds { result.1.by_category.size == result.0.schema.scopes.size }

  schema = Schema.new(@tree, @attributes) catch e { fail DamagedLayout { reason: "{e}" } }
  mismatch = DamagedLayout { reason: "its parts don't match its tree" }
  flags = Flags.restore(schema, @flags) else fail mismatch
  tags = Tags.of(@tags, @last_tag) else fail mismatch
  if not @matches(schema) { fail mismatch }

  if not are_within(@offsets, schema.widths(), @record_size - flags.byte_count) {
    fail DamagedLayout { reason: "its attributes aren't all between the tag and the flags" }
  }

  draft = Draft.new(@record_size, @sizing, schema, @offsets, flags)
    else fail DamagedLayout { reason: "attributes that can appear together share a byte" }
  (draft, tags)
}

fn SavedLayout.matches(self, schema: Schema) -> Bool {
  @attributes == schema.attributes
    and @offsets.size == schema.attributes.size
    and @tags.size == schema.scopes.size
    and (@sizing == :flexible or @sizing == :fixed(@record_size))
}

fn are_within(starts: [Size], widths: [Size], flags_start: Int) -> Bool {
  for id, start in starts {
    if widths[id] > 0 and (start < tag_size or start + widths[id] > flags_start) { return false }
  }

  tag_size <= flags_start
}
