fn notation_of(half: [Angle], middle: Angle?, max_run: MaxRun) -> Text {
  rules = Rules { angles: [0, 45, -45, 90], max_run }
  Stack.mirror(half, middle, rules).map(stack => stack.notation()) else "refused"
}

test "a half is mirrored around its middle ply" {
  rules = Rules { angles: [0, 22.5, -22.5, 90], max_run: 2 }
  stack = Stack.mirror([22.5, -22.5, 0], 90, rules) else panic("that obeys the rules")
  expect stack.plies == [22.5, -22.5, 0, 90, 0, -22.5, 22.5]
  expect stack.notation() == "[22.5/-22.5/0/(90)]s"
}

test "an empty, unbalanced or forbidden stack is refused" {
  expect notation_of([], none, 4) == "refused"
  expect notation_of([45, 45, -45], none, 4) == "refused"
  expect notation_of([45], -45, 4) == "refused"
  expect notation_of([30, -30], none, 4) == "refused"
}

test "a run is counted across the middle" {
  expect notation_of([90, 0, 0], none, 3) == "refused"
  expect notation_of([90, 0, 0], none, 4) == "[90/0/0]s"
  expect notation_of([90, 0], 0, 2) == "refused"
  expect notation_of([90, 0], 0, 3) == "[90/0/(0)]s"
}

test "a stack is made exactly when it obeys the rules" {
  choices: List<Angle> = [0, 45, -45, 90]
  max_run = each(1..=4)
  middle: Angle? = each(none, 0, 45, 90)
  for size in 1..=5 {
    for code in 0..4.pow(size) {
      half = List.filled_by(size, i => choices[code / 4.pow(i) % 4])
      plies = if middle is some(ply) {
        half + [ply] + half.reversed()
      } else {
        half + half.reversed()
      }

      is_good = plies.count(ply => ply == 45) == plies.count(ply => ply == -45)
        and plies.chunks_by(ply => ply).all(run => run.size <= max_run)
      expect (notation_of(half, middle, max_run) != "refused") == is_good
    }
  }
}

test "a stack has to have the outer plies in order, and its faces can't share one" {
  rules = Rules { angles: [0, 45, -45, 90], max_run: 4, outer: [45, -45, 0] }
  expect Stack.mirror([45, -45, 0], each(none, 90), rules) is not none
  expect Stack.mirror([-45, 45, 0], none, rules) is none
  expect Stack.mirror([90, 45, -45, 0], none, rules) is none
  expect Stack.mirror([45, -45], 0, rules) is none
}
