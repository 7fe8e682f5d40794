import sharedslots { CannotForget, LayoutError, Refusal }
import ./site { Saving, current_listings, four_versions, layout_in, stored_listings, zeros }

test "only the listings of forgotten versions are refused, and the rest keep their numbers" {
  saving = each(Saving.all)
  var history = four_versions(saving)
  whole = copy history
  history.forget_before(3)
  saving.after_step(edit history)
  expect history.to_json().size < whole.to_json().size
  expect history.oldest_version == 3 and history.current_version() == 4
  expect history.layout_of(2) is none and history.migration_to(3) is none
  expect layout_in(history, 3).to_json() == layout_in(whole, 3).to_json()
  expect (try history.migration_to(4)).affected_categories() == ["cars", "homes"]

  (stored, current) = (stored_listings(whole), current_listings(whole))
  expect history.version_of(stored.home) == 3 and history.update(stored.home) == current.home
  expect history.update(stored.newer_car) == current.newer_car
  for record in [stored.old_car, stored.van] {
    expect history.update(record) fails Refusal { reason: :unknown_tag, reached: none }
  }

  before = history.to_json()
  expect history.forget_before(5) fails CannotForget { current_version: 4 }
  expect history.change(history.layout.tree(), :fixed(4)) fails LayoutError.does_not_fit(_)
  expect history.to_json() == before
  saving.after_step(edit history)
  saving.change(edit history, history.layout.tree())
  expect history.current_version() == 5
}

test "forgetting what's already forgotten does nothing" {
  var history = four_versions(:in_memory)
  history.forget_before(3)
  before = history.to_json()
  history.forget_before(each(Int.min_value(), 0, 2, 3))
  expect history.to_json() == before
}

test "a forgotten version's tags aren't used again, even at its size and with its tree" {
  saving = each(Saving.all)
  var history = four_versions(saving)
  (first, stored) = (layout_in(history, 1), stored_listings(history))
  history.forget_before(4)
  saving.after_step(edit history)
  expect history.update(zeros(16)) fails Refusal { reason: :wrong_size, .. }
  saving.change(edit history, first.tree(), :fixed(16))
  for record in [stored.old_car, stored.van, stored.home, stored.newer_car] {
    expect history.update(record) fails Refusal { reason: :unknown_tag, .. }
  }
}
