expect first_run(0b1101_1100) == (0b1_1100, 0b1100_0000)
expect first_run(u64.max_value()) == (u64.max_value(), 0)

test "ranking patches is a stable sort by their flaws" (flaw_counts: List<u8>) {
  patches = List.filled_by(flaw_counts.size, i => {
    Patch { places: 1, start: 0, band_y: i, flaws: flaw_counts[i] % 7 }
  })

  var ranked = List<Patch>()
  add_ranked(edit ranked, patches)
  expect ranked == patches.sorted_by(patch => patch.flaws)
}

test "no grasp is lost at the end of a batch, or of a band" {
  (lead, rows) = (each(1, 63, 64), each(14, 15, 16, 31))
  var patches = [Patch.new(u64.max_value() >> (64 - lead), band_y: -1, top: 0, half: 0)].list()
  var expected = List.filled_by(lead, place => Grasp { x: place - 3, y: -1, score: 9 })
  for band_y in [-1, 511] {
    for row in band_height - rows..band_height {
      patches.push(Patch.new(u64.max_value(), band_y, top: row, half: 1))
      for place in 64..128 {
        expected.push(Grasp { x: place - 3, y: band_y + row, score: 9 })
      }
    }
  }

  expect grasps_of(patches, anchor: 3, best_score: 9) == expected
}
