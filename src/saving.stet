// Saves a layout as JSON. Its offsets and tags depend on its history, so the tree alone isn't
// enough to read stored records.
part of layout

import json { Json }
import ./schema { KnownAttribute }
import ./tags { Tag }

data SavedLayout {
  tree: Tree,
  record_size: Size,
  sizing: Sizing,
  // These two are indexed by attribute id.
  attributes: List<KnownAttribute>,
  offsets: List<Size>,
  // These two are in the order of the tree's categories.
  flags: List<List<Flag>>,
  tags: List<Tag>,
  last_tag: Tag,
}

SavedLayout is Json { is_saved = true }

pub data DamagedLayout { reason: Text }

DamagedLayout is Shown {
  fn text(self) -> Text { "the saved layout is damaged: {@reason}" }
}

pub fn Layout.to_json(self) -> Text { json.encode(@saved()) }

fn Layout.saved(self) -> SavedLayout {
  SavedLayout {
    tree: @schema.tree,
    record_size: @record_size,
    sizing: @sizing,
    attributes: @schema.attributes,
    offsets: @slots.map(slot => slot.offset),
    flags: @flags.by_category,
    tags: @tags.by_category,
    last_tag: @tags.last(),
  }
}

// Checks the layout as thoroughly as a new one, since a bad one would corrupt listings.
pub fn Layout.from_json(source: [u8]) -> Layout fails DamagedLayout {
  saved = json.decode_saved<SavedLayout>(source) catch e { fail DamagedLayout { reason: "{e}" } }
  Layout.restore(saved)
}

fn Layout.restore(saved: SavedLayout) -> Layout fails DamagedLayout {
  schema = Schema.new(saved.tree, saved.attributes) catch e { fail DamagedLayout { reason: "{e}" } }
  mismatch = DamagedLayout { reason: "its parts don't match its tree" }
  flags = Flags.restore(schema, saved.flags) else fail mismatch
  tags = Tags.of(saved.tags, saved.last_tag) else fail mismatch
  if not saved.matches(schema) { fail mismatch }

  slots = List.filled_by(saved.offsets.size, id => Slot {
    offset: saved.offsets[id],
    kind: schema.attributes[id].kind,
  })

  if not are_within(slots, schema.widths(), saved.record_size - flags.byte_count) {
    fail DamagedLayout { reason: "its attributes aren't all between the tag and the flags" }
  }

  if not overlap.is_overlap_free(schema, slots) {
    fail DamagedLayout { reason: "attributes that can appear together share a byte" }
  }

  masks = Masks.of(schema, flags)
  Layout { record_size: saved.record_size, sizing: saved.sizing, schema, slots, flags, masks, tags }
}

fn SavedLayout.matches(self, schema: Schema) -> Bool {
  @attributes == schema.attributes
    and @offsets.size == schema.attributes.size
    and @tags.size == schema.scopes.size
    and (@sizing == :flexible or @sizing == :fixed(@record_size))
}

fn are_within(slots: [Slot], widths: [Size], flags_start: Int) -> Bool {
  for id, slot in slots {
    if widths[id] > 0 and (slot.offset < tag_size or slot.end() > flags_start) { return false }
  }

  tag_size <= flags_start
}
