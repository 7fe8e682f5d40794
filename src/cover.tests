import random

fn random_clashes(seed: u64, count: Size, density: F64) -> List<Clash> {
  var rng = random.new(seed), clashes = List<Clash>()
  for dearer in 0..count {
    for cheaper in 0..dearer {
      if rng.chance(density) { clashes.push(Clash { cheaper, dearer }) }
    }
  }

  clashes
}

fn resolves(chosen: [Size], clashes: [Clash]) -> Bool {
  clashes.all(clash => chosen.has(clash.cheaper) or chosen.has(clash.dearer))
}

test "of two that clash the cheaper moves, unless moving the dearer saves a move" {
  expect smallest_cover(3, [Clash { cheaper: 1, dearer: 0 }]) == [1]
  expect smallest_cover(3, [Clash { cheaper: 1, dearer: 0 }, Clash { cheaper: 2, dearer: 0 }])
    == [0]
}

test "no subset of ten attributes is a smaller cover" (seed: u64, density: u8) {
  clashes = random_clashes(seed, 10, F64(density) / 255.0)
  cover = smallest_cover(10, clashes)
  expect resolves(cover, clashes)
  ids: List<Size> = List.filled_by(10, id => id)
  for subset in 0..1 << 10 {
    chosen = ids.filter(id => (subset >> id) & 1 == 1)
    if chosen.size < cover.size { expect not resolves(chosen, clashes) }
  }
}

test "a tangle that's too large to search still gets a cover" {
  clashes = random_clashes(1, 200, 0.1)
  cover = smallest_cover(200, clashes)
  expect resolves(cover, clashes) and cover.size < 170
}
