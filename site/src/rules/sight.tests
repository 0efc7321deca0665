import ./family { family }
import ./skin
import ./trial { written }

// Cherry is ticklish at C2, D2 and D3, and Mango at D2, E2, E3 and F2.
const pip = family[0]

fn seen(monster: Monster, trials: [Trial]) -> Sight {
  var bench = Bench(), visit = Visit()
  for trial in trials {
    _ = bench.make(:lay_out(trial, :feather))
    visit.note(monster, trial)
  }

  Sight(monster, visit, bench, 0, none)
}

test "a calming patch can't be seen until a trial makes it matter" {
  var twin = pip
  twin.tufts[0].field.zones[skin.patches_named("B2")[0]] = :calming
  alone = [written(feathers: "B2"), written(feathers: "C2")]
  expect seen(twin, alone) == seen(pip, alone)
  expect seen(pip, alone).marks == [(9, false), (10, true)]
  expect seen(pip, [written(feathers: "C2 B2")]).standing == [true, false]
  expect seen(twin, [written(feathers: "C2 B2")]).standing == [false, false]
}
