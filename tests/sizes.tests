// A store is only cut at the size that its records are stored at.
import sharedslots {
  Attribute, Category, History, Layout, Migration, Refusal, RefusedRecord, Tree, Unconvertible,
}
import ./site { stored_under, zeros }

fn sized_17_16_and_24() -> History {
  tree = Tree {
    attributes: [Attribute { name: "price", kind: :uint32 }],
    categories: List.filled_by(200, i => Category { name: "c{i}", attributes: ["price"] }),
  }

  var history = History.new(Layout.new(tree, :fixed(17)))
  for size in [16, 24] { _ = history.change(tree, :fixed(size)) }
  history
}

// Sixteen records. Cut at 16 bytes, version 1's are two listings of c55 among blanks.
fn store_under(history: History, version: Int) -> List<u8> {
  listing = stored_under(history, version, "c0", [("price", 4500)])
  zeros(listing.size) + listing + zeros(14 * listing.size)
}

fn change_to(history: History, version: Int) -> Migration {
  history.migration_to(version) else panic("no such change")
}

test "a store that missed a change of size is refused by the next one" {
  history = sized_17_16_and_24()
  var records = store_under(history, 1)
  expect change_to(history, 3).convert_all(edit records, 17) fails Unconvertible {
    index: 0,
    reason: :wrong_size,
  }

  expect records == store_under(history, 1)
}

test "that store is converted once each record has had the change that it missed" {
  history = sized_17_16_and_24()
  var records = List<u8>()
  for record in store_under(history, 1).chunks(17) {
    records.extend(change_to(history, 2).convert(record))
  }

  expect change_to(history, 3).convert_all(edit records, 16) == 16
  expect records == store_under(history, 3)
}

test "a conversion refuses any size but the old layout's, whatever the store holds" {
  history = sized_17_16_and_24()
  stored = each(zeros(0), zeros(16 * 24), store_under(history, 2), store_under(history, 3))
  var records = copy stored
  for size in [0, 1, 8, 17, 24, 32, 1 << 56] {
    expect change_to(history, 3).convert_all(edit records, size) fails Unconvertible {
      index: 0,
      reason: :wrong_size,
    }

    expect records == stored
  }
}

test "a size that only a forgotten version had is wrong, and no other is named" {
  var history = sized_17_16_and_24()
  stored = store_under(history, 1)
  history.forget_before(2)
  var records = copy stored
  refused =
    List.filled_by(16, index => RefusedRecord { index, refusal: Refusal { reason: :wrong_size } })
  expect history.update_all(edit records, 17) fails :refused(refused)
  expect records == stored
}
