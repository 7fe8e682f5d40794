// Remembers a layout's changes, so that a listing of any age can be brought up to date.
part of layout

pub type Version = Int where it >= 1

pub type History {
  pub readonly oldest_version: Version,
  // The changes since the oldest version, in order. Each holds the layout that it started from.
  migrations: List<Migration>,
  // The layout of the current version.
  pub readonly layout: Layout,
}

// The layout becomes version 1.
pub fn History.new(take layout: Layout) -> History {
  History { oldest_version: 1, migrations: [], layout }
}

pub fn History.current_version(self) -> Version { @oldest_version + @migrations.size }

// Adds the next version, which is what `evolve` makes of the current one.
pub fn History.change(
  edit self,
  tree: Tree,
  sizing: Sizing? = none,
  merges: Map<Text, Text> = Map(),
) -> Migration fails TreeError | LayoutError {
  migration = @layout.evolve(tree, sizing, merges)
  @add(migration)
  migration
}

fn History.add(edit self, take migration: Migration) {
  @layout = migration.layout
  @migrations.push(migration)
}

pub data CannotForget { current_version: Version }

CannotForget is Shown {
  fn text(self) -> Text {
    "version {@current_version} is current, and can't be forgotten"
  }
}

// The versions that are left keep their numbers. The current layout remembers which tags have been
// used, so a listing that only forgotten versions accept is refused from then on.
pub fn History.forget_before(edit self, version: Int) fails CannotForget {
  if version > @current_version() { fail CannotForget { current_version: @current_version() } }
  if version <= @oldest_version { return }
  @migrations.remove_range(0, version - @oldest_version)
  @oldest_version = version
}

// Returns none if the history doesn't have this version.
pub fn History.layout_of(self, version: Int) -> read Layout? {
  if not (@oldest_version <= version <= @current_version()) { return none }
  @layout_at(version - @oldest_version)
}

// The change that made this version, with its moves and affected categories. Returns none unless
// the history has both this version and the one before.
pub fn History.migration_to(self, version: Int) -> read Migration? {
  if version <= @oldest_version { return none }
  @migrations.get(version - @oldest_version - 1)
}

// `at` counts from the oldest version.
fn History.layout_at(self, at: Size) -> read Layout {
  require at <= @migrations.size

  if at < @migrations.size { @migrations[at].before } else { @layout }
}
