import random
import ./grid { CellSize, Place }
import ./landscapes { Landscape, grid_of, place_at, stations_at }
import ./patchworks { Patch, Patchwork }
import ./plain

// The stated tolerance. 0.001 mGal for each g/cm³ is just under 0.15 m of pull.
fn expect_plain_sums(work: Patchwork, places: [Place]) {
  whole = work.squares()
  for i, pull in pulls(work.mosaic(), stations_at(places)) {
    exact = plain.total_pull(whole, places[i])
    expect pull >= 0.0 and pull.is_near(exact, 0.001 * exact + 0.149)
  }
}

table Scale | cell_size: CellSize | relief: F64 {
  tiny      | 0.05                | 9000.0
  lowland   | 30.0                | 8.0
  alpine    | 30.0                | 900.0
  huge      | 100_000.0           | 9000.0
}

test "a sum matches the plain one over all squares, from anywhere" (
  kind: Landscape,
  scale: Scale,
  seed: u32,
) {
  var rng = random.new(seed)
  work = patchworks.draw(kind, scale.cell_size, scale.relief, edit rng)
  expect_plain_sums(work, List.filled_by(2, _ => {
    (x, y) = (F64(rng.below(40) - 4) / 4.0, F64(rng.below(30) - 4) / 4.0)
    place_at(work.main, x, y, 2000.0 + scale.relief * F64(rng.below(5) - 2) / 2.0)
  }))
}

test "a sum matches the plain one on an inset of more areas than a batch" {
  main = landscapes.make(:hills, 4400, 1, 20.0, 300.0, 1)
  fine = landscapes.make(each(Landscape.noise, :islands), 8700, 1, 10.0, 300.0, 2)
  work = Patchwork { main, cuts: 2, patches: [Patch { left: 3, top: 1, fine }] }
  expect_plain_sums(work, [place_at(main, 7.3, 0.6, 2000.0), place_at(main, 4300.0, 0.0, 2100.0)])
}

test "the tolerance holds for the whole sum, however many insets there are" {
  (kind, main) = (each(Landscape.noise, :spikes), landscapes.make(:hills, 20, 10, 30.0, 5.0, 1))
  patches = List.filled_by(200, i => {
    Patch {
      left: i % 20 * 9,
      top: i / 20 * 9,
      fine: landscapes.make(kind, 8, 8, 3.3, 60.0, u32(i)),
    }
  })

  expect_plain_sums(Patchwork { main, cuts: 9, patches }, [place_at(main, 9.7, 4.2, 2000.0)])
}

test "a rough inset counts in full at any distance" {
  main = grid_of(100, 2, 100.0, (_, _) => 0.0)
  needles = grid_of(33, 17, 10.0, (x, y) => if (x + y) % 7 == 0 { 9000.0 } else { 0.0 })
  work = Patchwork { main, cuts: 10, patches: [Patch { left: 4, top: 1, fine: needles }] }
  expect_plain_sums(work, [99.0, 2.0, 16.9, 30.0, 16.7, 9.0].map(x => place_at(main, x, 0.7, 0.0)))
}

test "the layers' portions make up no more than the tolerance" (count: u8) {
  expect List.filled_by(Int(count), number => portion_of(number, Int(count))).sum() < 1.000_001
}

// The tolerance could hide one lost square in a whole landscape, but not on its own on a plain.
test "a lone square is counted once, wherever it is and whichever inset has it" {
  (main, lone) = (grid_of(3, 3, 3000.0, (_, _) => 0.0), each(0..25))
  tower = grid_of(5, 5, 1000.0, (x, y) => if y * 5 + x == lone { 900.0 } else { F64.nan() })
  patches = [
    Patch { left: 0, top: 0, fine: grid_of(4, 1, 1000.0, (_, _) => 0.0) },
    Patch { left: 2, top: 2, fine: tower },
    Patch { left: 1, top: 1, fine: grid_of(7, 7, 1000.0, (_, _) => 0.0) },
  ]

  (work, place) = (Patchwork { main, cuts: 3, patches }, place_at(main, 1.1, 0.4, 0.0))
  exact = plain.cell_pull(work.squares(), place, 2 + lone % 5, 2 + lone / 5)
  expect pulls(work.mosaic(), stations_at([place]))[0].is_near(exact, exact * 0.01)
}
