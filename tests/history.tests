// The versions of a history: adding, saving and forgetting them.
import sharedslots {
  CannotForget, DamagedHistory, History, Layout, LayoutError, Refusal, TreeError,
}
import ../src/samples { category_in, classifieds }
import ./helpers { zeros }
import ./site { Saving, current_listings, first_tree, four_versions, layout_in, stored_listings }

test "a history starts from any layout, as version 1" {
  saved = Layout.new(first_tree()).evolve(classifieds()).layout.to_json()
  history = History.new(Layout.from_json(saved))
  expect history.oldest_version == 1 and history.current_version() == 1
  expect history.layout.to_json() == saved and layout_in(history, 1).to_json() == saved
  expect history.migration_to(1) is none
}

test "a change adds a version with the layout, moves and affected categories of evolving" {
  var tree = classifieds()
  first = Layout.new(tree)
  var history = History.new(first)
  category_in(edit tree, "homes").attributes.push("mileage")
  merges = Map<Text, Text>.of_pairs([("motorbikes", "vehicles")])
  evolved = first.evolve(tree, :fixed(32), merges)
  returned = history.change(tree, :fixed(32), merges)
  each(Saving.all).after_step(edit history)
  expect history.current_version() == 2 and not evolved.moves.is_empty()
  for migration in [returned, try history.migration_to(2)] {
    expect migration.layout.to_json() == evolved.layout.to_json()
    expect migration.moves == evolved.moves
    expect migration.affected_categories() == evolved.affected_categories()
  }

  expect history.layout.to_json() == evolved.layout.to_json()
  expect layout_in(history, 1).to_json() == first.to_json()
}

test "a refused change adds nothing" {
  var history = four_versions(each(Saving.all))
  expect history.change(first_tree(), :fixed(4)) fails LayoutError.does_not_fit(_)
  merges = Map<Text, Text>.of_pairs([("boats", "cars")])
  expect history.change(first_tree(), merges: merges) fails TreeError.undeclared(_)
  expect history.current_version() == 4 and history.layout.record_size == 24
}

test "going back to an earlier tree is one more version" {
  var history = four_versions(each(Saving.all))
  first = layout_in(history, 1)
  _ = history.change(first_tree(), :fixed(16))
  expect history.current_version() == 5 and history.layout.tree() == first.tree()
  expect history.layout.category_of(first.new_listing("vans")) fails :unknown_tag
  expect layout_in(history, 4).record_size == 24
}

test "a version that the history doesn't have has no layout and no migration" {
  history = four_versions(each(Saving.all))
  version = each(Int.min_value(), 0, 5, Int.max_value())
  expect history.layout_of(version) is none and history.migration_to(version) is none
}

test "a history that's saved and loaded has the very same layouts" {
  (kept, loaded) = (four_versions(:in_memory), four_versions(:reloaded))
  expect loaded.to_json() == kept.to_json()
  for version in 1..=4 {
    expect layout_in(loaded, version).to_json() == layout_in(kept, version).to_json()
  }
}

test "a saved history is refused if any byte is changed, or it's cut short" {
  saved = four_versions(:in_memory).to_json()
  for at in 0..saved.size {
    var damaged = copy saved.bytes
    damaged[at] ^= 1
    expect History.from_json(damaged) fails DamagedHistory { .. }
    expect History.from_json(saved.bytes[..at]) fails DamagedHistory { .. }
  }

  expect History.from_json(saved.replace(`"vans":"cars"`, `"vans":"homes"`)) fails DamagedHistory {
    reason: "its checksum doesn't match",
  }
}

test "only the listings of forgotten versions are refused, and the rest keep their numbers" {
  saving = each(Saving.all)
  var history = four_versions(saving)
  whole = copy history
  history.forget_before(3)
  saving.after_step(edit history)
  expect history.to_json().size < whole.to_json().size
  expect history.oldest_version == 3 and history.current_version() == 4
  expect history.layout_of(2) is none and history.migration_to(3) is none
  expect layout_in(history, 3).to_json() == layout_in(whole, 3).to_json()
  expect (try history.migration_to(4)).affected_categories() == ["cars", "homes"]

  (stored, current) = (stored_listings(whole), current_listings(whole))
  expect history.version_of(stored.home) == 3 and history.update(stored.home) == current.home
  expect history.update(stored.newer_car) == current.newer_car
  for record in [stored.old_car, stored.van] {
    expect history.update(record) fails Refusal { reason: :unknown_tag, reached: none }
  }

  before = history.to_json()
  expect history.forget_before(5) fails CannotForget { current_version: 4 }
  expect history.change(history.layout.tree(), :fixed(4)) fails LayoutError.does_not_fit(_)
  expect history.to_json() == before
  saving.after_step(edit history)
  saving.change(edit history, history.layout.tree())
  expect history.current_version() == 5
}

test "forgetting what's already forgotten does nothing" {
  var history = four_versions(:in_memory)
  history.forget_before(3)
  before = history.to_json()
  history.forget_before(each(Int.min_value(), 0, 2, 3))
  expect history.to_json() == before
}

test "a forgotten version's tags aren't used again, even at its size and with its tree" {
  saving = each(Saving.all)
  var history = four_versions(saving)
  (first, stored) = (layout_in(history, 1), stored_listings(history))
  history.forget_before(4)
  saving.after_step(edit history)
  expect history.update(zeros(16)) fails Refusal { reason: :wrong_size, .. }
  saving.change(edit history, first.tree(), :fixed(16))
  for record in [stored.old_car, stored.van, stored.home, stored.newer_car] {
    expect history.update(record) fails Refusal { reason: :unknown_tag, .. }
  }
}
