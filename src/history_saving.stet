// Saves a history as JSON. It holds every layout whole, so loading one repeats no search.
part of layout

import crc
import json { Json, RawJson }

// Damage to a merge or an offset can leave a history that's consistent, and that misreads listings.
// The checksum is of the text as it was written, so it doesn't depend on a later release's encoder.
data CheckedHistory { checksum: u32, history: RawJson }

data SavedHistory { oldest_version: Size, oldest: SavedLayout, changes: List<SavedChange> }
data SavedChange { merges: Map<Text, Text>, renames: Map<Text, Text> = Map(), layout: SavedLayout }

CheckedHistory is Json { is_saved = true }
SavedHistory is Json { is_saved = true }
SavedChange is Json { omits_defaults = true }

pub data DamagedHistory { reason: Text }

DamagedHistory is Shown {
  fn text(self) -> Text { "the saved history is damaged: {@reason}" }
}

pub fn History.to_json(self) -> Text { @saved().with_checksum() }

fn History.saved(self) -> SavedHistory {
  SavedHistory {
    oldest_version: @oldest_version,
    oldest: @layout_at(0).saved(),
    changes: @migrations.map(it => it.saved()),
  }
}

fn Migration.saved(self) -> SavedChange {
  var renames = copy @renames
  renames.retain((from, to) => from != to)
  SavedChange { merges: @merges(), renames, layout: @layout.saved() }
}

fn SavedHistory.with_checksum(self) -> Text {
  history = json.encode_raw(self)
  json.encode(CheckedHistory { checksum: crc.crc32(0, history.text()), history })
}

fn Migration.merges(self) -> Map<Text, Text> {
  var merges = Map<Text, Text>()
  for from, scope in @before.schema.scopes {
    to = @targets[from] else continue
    name = @layout.schema.scopes[to].name
    if name != scope.name { merges[scope.name] = name }
  }

  merges
}

// Checks each layout as `Layout.from_json` does, and that each could have followed the one before.
pub fn History.from_json(source: [u8]) -> History fails DamagedHistory {
  saved = SavedHistory.read(source) catch json.Error(e) { fail DamagedHistory { reason: "{e}" } }
  oldest_version = Version.of(saved.oldest_version)
    else fail DamagedHistory { reason: "its versions are numbered from 0" }
  (oldest, oldest_tags) = parts_of_version(saved.oldest, oldest_version)
  var history = History { oldest_version, migrations: [], layout: oldest.with_tags(oldest_tags) }
  for change in saved.changes {
    version = history.current_version() + 1
    (draft, tags) = parts_of_version(change.layout, version)
    migration = history.layout.rebuild_migration(draft, tags, change.merges, change.renames)
      else fail DamagedHistory { reason: "version {version} can't follow the one before" }
    history.add(migration)
  }

  history
}

fn SavedHistory.read(source: [u8]) -> SavedHistory fails json.Error | DamagedHistory {
  checked = json.decode_saved<CheckedHistory>(source)
  if crc.crc32(0, checked.history.text()) != checked.checksum {
    fail DamagedHistory { reason: "its checksum doesn't match" }
  }

  json.decode_saved<SavedHistory>(checked.history.text())
}

fn parts_of_version(saved: SavedLayout, version: Version) -> (Draft, Tags) fails DamagedHistory {
  saved.checked_parts() catch e {
    fail DamagedHistory { reason: "version {version}: {e.reason}" }
  }
}

// Rebuilds the migration that led to a saved layout. Returns none unless `evolve` would have made
// that layout, had its search found the same offsets.
fn Layout.rebuild_migration(
  self,
  take draft: Draft,
  saved_tags: Tags,
  merges: Map<Text, Text>,
  renames: Map<Text, Text>,
) -> Migration? {
  schema = @schema.following(draft.schema.tree, renames) catch _ { return none }
  if schema.attributes != draft.schema.attributes { return none }
  if @flags.following(@schema, schema).by_category != draft.flags.by_category { return none }
  if draft.sizing is :flexible and draft.record_size < @record_size { return none }

  targets = @targets_in(draft.schema, merges) catch _ { return none }
  migration = @build_migration(draft, targets, renames) catch _ { return none }
  tags = migration.layout.tags
  if tags.by_category != saved_tags.by_category or tags.last() != saved_tags.last() { return none }
  migration
}
