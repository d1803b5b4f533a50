// Checks the rules for scraps on random soups, in slow, plain ways that share no code with mend.

import mend {
  Mended, Mesh, Triangle, repair, repair_and_fill, repair_and_fill_without_scraps,
  repair_without_scraps,
}
import random
import ../helpers/measures { area }
import ../helpers/shapes { band, cone, cracked, jittered, scrambled, unit_cube }
import ./contact_signs { possible_contacts }
import ./fates { as_they_came, expect_true_fates }
import ./filling { expect_sound }
import ./mending { expect_accounted, expect_oriented, expect_reported, expect_tidy, grid_soup }

test "just the scraps go, of triangles on a small grid" (seed: u32) {
  var rng = random.new(seed)
  soup = jittered(grid_soup(edit rng), each(0.0, 0.2), edit rng)
  expect_rules(soup, each(0.0, 0.3, 0.9), 8.0 * rng.float())
}

test "just the scraps go, of copies of a broken model that are cracked in different ways" {
  var rng = random.new(each(0..40))
  model = each(cone(16), band(1), unit_cube()).filter(_ => rng.chance(0.5))
  soup = cracked(model, edit rng) + cracked(model + model, edit rng).filter(_ => rng.chance(0.5))
  expect_rules(scrambled(jittered(soup, 0.002, edit rng), edit rng), 0.02, 2.0 * rng.float())
}

test "any floats at all can have their scraps dropped" (soup: List<Triangle>, size: F64) {
  reach = each(0.0, 1.0)
  if 0.0 <= size < F64.infinity() {
    expect_whole(soup, repair_without_scraps(soup, reach, size))
  } else {
    expect repair_without_scraps(soup, reach, size) fails mend.InvalidScrapSize { .. }
  }
}

fn expect_rules(soup: [Triangle], reach: F64, size: F64) {
  (plain, mended) = (repair(soup, reach), repair_without_scraps(soup, reach, size))
  scraps = plain.mesh.triangles().filter(face => area(group_of(face, plain.mesh)) < size)
  for id, fate in plain.fates {
    left = as_they_came(id, plain).filter(face => scraps.all(scrap => in_common(face, scrap) < 3))
    expect as_they_came(id, mended) == left
    match mended.fates[id] {
      :kept(_) => expect fate is :kept(_)
      :split(_) => expect fate is :split(_)
      :dropped(:scrap) => expect fate is not :dropped(:not_finite | :collapsed)
      :dropped(_) => expect mended.fates[id] == fate
    }
  }

  expect_true_fates(soup, reach, mended, scraps)
  expect_whole(soup, mended)
  expect_sound(mended, repair_and_fill_without_scraps(soup, reach, F64.infinity(), size))
  expect repair_without_scraps(soup, reach, 0.0) == plain
  expect repair_and_fill_without_scraps(soup, reach, 8.0, 0.0) == repair_and_fill(soup, reach, 8.0)
}

fn expect_whole(soup: [Triangle], mended: Mended) {
  expect_accounted(soup, mended)
  expect_tidy(mended)
  expect_oriented(mended, possible_contacts(mended))
  expect_reported(mended)
}

fn in_common(one: Triangle, other: Triangle) -> Int { one.count(corner => other.has(corner)) }

fn group_of(first: Triangle, mesh: Mesh) -> List<Triangle> {
  var group: List<Triangle> = [first]
  loop {
    grown = mesh.triangles().filter(face => group.any(member => in_common(face, member) >= 2))
    if grown.size == group.size { return group }
    group = grown
  }
}
