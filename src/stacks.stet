// Stacks of plies, and the rules on their order. Only this module can make a Stack.
import ./angles { Angle, is_slanted, opposite }

pub type MaxRun = Int where it >= 1, "must be at least 1"

// What the designer permits. The outer plies go on both faces, and are listed from the face inward.
pub data Rules { angles: List<Angle>, max_run: MaxRun, outer: List<Angle> = [] }

// The plies are listed from the top face to the bottom face.
pub type Stack { pub readonly plies: List<Angle> }
  claim not @plies.is_empty()
  claim is_symmetric(@plies)
  claim is_balanced(@plies)

pub spec fn is_symmetric(plies: [Angle]) -> Bool {
  every i in 0..plies.size { plies[i] == plies[plies.size - 1 - i] }
}

pub spec fn is_balanced(plies: [Angle]) -> Bool {
  every angle in plies {
    angle == 90
      or plies.count(ply => ply.units == angle.units)
        == plies.count(ply => ply.units == -angle.units)
  }
}

// Any stretch of more than max_run plies has a change of angle in it.
pub spec fn has_short_runs(plies: [Angle], max_run: Int) -> Bool {
  every end in max_run..plies.size { changes_within(plies, end - max_run, end) }
}

pub spec fn changes_within(plies: [Angle], first: Int, last: Int) -> Bool {
  any i in 1..plies.size { first < i <= last and plies[i] != plies[i - 1] }
}

// Each face has the outer plies in order, and no ply counts for both.
pub spec fn has_outer_plies(plies: [Angle], outer: [Angle]) -> Bool {
  2 * outer.size <= plies.size and every depth, angle in outer {
    plies[depth] == angle and plies[plies.size - 1 - depth] == angle
  }
}

pub spec fn obeys(plies: [Angle], rules: Rules) -> Bool {
  has_outer_plies(plies, rules.outer)
    and has_short_runs(plies, rules.max_run)
    and every ply in plies { rules.angles.has(ply) }
}

pub spec fn has_same_plies(a: Stack, b: Stack) -> Bool {
  every angle: Angle {
    a.plies.count(ply => ply == angle) == b.plies.count(ply => ply == angle)
  }
}

pub spec fn mirrored(half: [Angle], middle: Angle?) -> [Angle] {
  if middle is some(angle) { half + [angle] + half.reversed() } else { half + half.reversed() }
}

// Returns the stack whose plies above the middle are `half`, or none if it would break a rule.
// A stack with an odd number of plies has a `middle` one, which isn't repeated.
pub fn Stack.mirror(half: [Angle], middle: Angle?, rules: Rules) -> Stack? {
  spec wanted = mirrored(half, middle)
  claim (result is not none) == (wanted.size > 0 and is_balanced(wanted) and obeys(wanted, rules))
  claim if result is some(stack) { stack.plies == wanted and obeys(stack.plies, rules) }
  claim if result is some(stack) { stack.plies.size == 2 * half.size + Int(middle is not none) }

  if not half.starts_with(rules.outer) { return none }

  var plies = copy half
  if middle is some(angle) { plies.push(angle) }
  plies.append(half.reversed())

  if plies.is_empty() or not runs_fit(plies, rules.max_run) { return none }
  if not angles_fit(plies, rules.angles) { return none }
  Stack { plies }
}

pub fn runs_fit(plies: [Angle], max_run: MaxRun) -> Bool {
  claim result == has_short_runs(plies, max_run)

  var run_start = 0
  for i in 1..plies.size {
    invariant run_start == 0 or (0 < run_start < i and plies[run_start] != plies[run_start - 1])
    invariant every at in run_start + 1..i { plies[at] == plies[at - 1] }

    if plies[i] != plies[i - 1] { run_start = i }
    if i - run_start >= max_run { return false }
  }

  true
}

// Returns whether every angle is permitted and balanced. Each one is counted just once.
fn angles_fit(plies: [Angle], permitted: [Angle]) -> Bool {
  claim result == (is_balanced(plies) and every ply in plies { permitted.has(ply) })

  var checked = List<Angle>()
  for angle in plies {
    if checked.has(angle) { continue }
    if not permitted.has(angle) { return false }

    partner = opposite(angle)
    if plies.count(ply => ply == angle) != plies.count(ply => ply == partner) { return false }
    checked.push(angle)
  }

  true
}

// The plies above the middle, from the top face inward.
pub fn Stack.half(self) -> [Angle] { @plies[..@plies.size / 2] }

pub fn Stack.middle(self) -> Angle? {
  if @plies.size % 2 == 1 { @plies[@plies.size / 2] } else { none }
}

// So `mirror` can make every stack there is.
pub proof fn is_its_half_mirrored(stack: Stack) {
  claim mirrored(stack.half(), stack.middle()) == stack.plies
}

pub proof fn mirroring_doubles(half: [Angle], middle: Angle?, angle: Angle) {
  claim mirrored(half, middle).count(ply => ply == angle)
    == 2 * half.count(ply => ply == angle) + Int(middle == angle)
}

pub proof fn has_as_many_opposite(stack: Stack, angle: Angle) {
  claim stack.plies.count(ply => ply == angle) == stack.plies.count(ply => ply == opposite(angle))
}

// The middle ply's angle has an odd number of plies, and every other angle has an even number.
pub proof fn middle_is_not_slanted(stack: Stack) {
  claim if stack.middle() is some(angle) { not is_slanted(angle) }

  if stack.middle() is some(angle) {
    is_its_half_mirrored(stack)
    has_as_many_opposite(stack, angle)
    mirroring_doubles(stack.half(), stack.middle(), angle)
    mirroring_doubles(stack.half(), stack.middle(), opposite(angle))
  }
}

// Returns the usual shorthand, such as [45/-45/0]s. A middle ply is in parentheses.
pub fn Stack.notation(self) -> Text {
  var parts = @half().map(angle => angles.text(angle))
  if @middle() is some(angle) { parts.push("({angles.text(angle)})") }
  "[{parts.join("/")}]s"
}
