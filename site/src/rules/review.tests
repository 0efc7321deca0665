import ./trial { written }

const blank = Tuft { field: Field {}, threshold: 2 }

fn rose(names: Str) -> Finding { Finding { trial: written(feathers: names), did_rise: true } }
fn lay(names: Str) -> Finding { Finding { trial: written(feathers: names), did_rise: false } }

test "the clearest trial against a map has the fewest touches, and is the latest in a tie" {
  findings = [rose("A1 B1"), rose("C1"), rose("D1"), lay("E1"), rose("F1 G1")]
  expect Review(findings, blank)
    == Review { trial_count: 5, against_count: 4, clearest: rose("D1") }
  expect Review([], blank) == Review { trial_count: 0, against_count: 0, clearest: none }
}

test "a map is judged with the tuft's threshold" {
  field = Field([0, 1], [], :anything)
  findings = [lay("A1"), rose("A1 B1")]
  expect Review(findings, Tuft { field, threshold: 4 }).against_count == 0
  expect Review(findings, Tuft { field, threshold: 2 }).clearest == lay("A1")
}

test "a patch is in doubt until a trial tells each other zone from the one that's painted" {
  imagined = Tuft { field: Field([0], [], :anything), threshold: 2 }
  expect Doubts([], imagined) == Doubts { patches: skin.patches, has_taste: true }

  // A feather alone can't tell plain skin from calming.
  alone = [rose("A1"), lay("B1")]
  expect Doubts(alone, imagined) == Doubts { patches: skin.patches[1..] }
  expect Doubts(alone + [rose("A1 B1")], imagined) == Doubts { patches: skin.patches[2..] }
  expect Doubts(alone + [rose("H4")], imagined) == Doubts {}
}
