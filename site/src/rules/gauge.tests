import ./family { family }
import ./right_moves { confirm_maps }
import ./trial { written }

// Cherry is ticklish at C2, C3 and D3. Mango is ticklish at D3, and Lime is calmed at G2.
const nib = family[2]

fn nib_with(maps_done: Int) -> Visit {
  var visit = Visit()
  confirm_maps(edit visit, nib, maps_done)
  visit
}

fn gauges_for(visit: Visit, on_arm: Trial, tickled: Trial? = none) -> List<Gauge> {
  var bench = Bench()
  _ = bench.make(:lay_out(on_arm, :feather))
  attempt = tickled.map(trial => Attempt { wish: 0, trial, is_granted: false })
  gauges_of(nib.profile(), Sight(nib, visit, bench, 0, attempt), bench.trial)
}

test "only a confirmed tuft has a sum, and only for some touches" {
  gauges = gauges_for(nib_with(1), written(feathers: "D3"))
  expect gauges.map(gauge => gauge.sum) == [some(2), none, none]
  expect gauges.map(gauge => gauge.threshold) == [2, 2, 1]
  expect gauges.map(gauge => gauge.is_lit()) == [true, false, false]
  expect gauges_for(nib_with(1), Trial()).all(gauge => gauge.sum is none)
}

test "a wish has sums only for the touches that were tickled with" {
  (visit, cubes) = (nib_with(3), written(ice: "C2 C3 D3"))
  expect gauges_for(visit, cubes).all(gauge => gauge.sum is none)
  expect gauges_for(visit, cubes, tickled: cubes).map(gauge => gauge.sum) == [-6, -2, 0]
  expect gauges_for(visit, written(ice: "G2"), tickled: cubes).all(gauge => gauge.sum is none)
}
