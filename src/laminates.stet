// Classical lamination theory, in newtons and millimeters. Heights are measured up from the middle.
//
// A Stack is symmetric, so its coupling matrix B is zero: forces and temperature only stretch it,
// and moments only bend it.
import ./angles { Angle }
import ./materials { Material }
import ./matrices { Matrix, Vector }
import ./stacks { Stack, has_same_plies }

// Resin is soft above the temperature that it was cured at, and none of this applies to it there.
pub type DegreesAboveCure = F64 where it <= 0.0

// Forces are in N per mm of edge, and moments in N·mm per mm. A positive moment stretches the top.
pub data Load { forces: Vector, moments: Vector, degrees_above_cure: DegreesAboveCure }

pub type Laminate {
  membrane: Membrane,
  pub readonly bending: Matrix,  // D
}

// All that's needed to stretch or cool a stack. It's made without knowing the order of the plies,
// so not even its rounding depends on that.
type Membrane {
  groups: List<Group>,
  stretching: Matrix,  // A
  expansion: Vector,   // The whole panel's strain when it's warmed by one degree.
  ply_stiffness: Matrix,
  ply_expansion: Vector,
}

// What the plies at one angle have in common.
pub data Group {
  angle: Angle,
  to_ply: Matrix,     // Takes a strain in the panel's axes to one in the plies' own.
  stiffness: Matrix,  // In the panel's axes.
}

// The list has each of the stack's angles once, from the least up.
pub spec fn lists_angles(listed: [Angle], stack: Stack) -> Bool {
  (every angle in listed { stack.plies.has(angle) })
    and (every angle in stack.plies { listed.has(angle) })
    and every j in 0..listed.size {
      every i in 0..j { listed[i] < listed[j] }
    }
}

pub fn Laminate.new(material: Material, stack: Stack) -> Laminate {
  claim never panics
  claim lists_angles(result.groups().map(group => group.angle), stack)

  membrane = Membrane(material, tally(stack))
  bending = bending_stiffness(membrane.groups, stack, material.thickness_mm)
  Laminate { membrane, bending }
}

// Returns each angle and its number of plies, from the least angle up.
fn tally(stack: Stack) -> List<(Angle, Int)> {
  distinct_angles(stack).map(angle => (angle, stack.plies.count(ply => ply == angle)))
}

fn distinct_angles(stack: Stack) -> List<Angle> {
  claim lists_angles(result, stack)

  var found = List<Angle>()
  for angle in upper_plies(stack) {
    invariant every j in 0..found.size {
      every i in 0..j { found[i] != found[j] }
    }

    found.push_unique(angle)
  }

  found.sort()
  found
}

// Returns the plies that reach above the middle. The others mirror them.
fn upper_plies(stack: Stack) -> [Angle] { stack.plies[..(stack.plies.size + 1) / 2] }

fn Membrane.new(material: Material, counts: [(Angle, Int)]) -> Membrane {
  claim result.groups.map(group => group.angle) == counts.map(((angle, _)) => angle)

  ply_stiffness = material.stiffness()
  ply_expansion = material.expansion()

  var groups = List<Group>(), stretching = Matrix {}, thermal_forces = Vector {}
  for (angle, count) in counts {
    thickness = F64(count) * material.thickness_mm
    to_ply = rotation(angle)
    to_panel_stress = to_ply.transposed().times(ply_stiffness)
    stiffness = to_panel_stress.times(to_ply)
    stretching = stretching.plus(stiffness.scaled(thickness))
    thermal_forces = thermal_forces.plus(to_panel_stress.apply(ply_expansion).scaled(thickness))
    groups.push(Group { angle, to_ply, stiffness })
  }

  expansion = stretching.solve(thermal_forces)
  Membrane { groups, stretching, expansion, ply_stiffness, ply_expansion }
}

fn bending_stiffness(groups: [Group], stack: Stack, ply_thickness: F64) -> Matrix {
  // A group's inertia is the integral of the height squared over its plies, on both sides.
  var inertias = List.filled(groups.size, 0.0)
  for index, angle in upper_plies(stack) {
    top = face_height(index, stack.plies.size, ply_thickness)
    bottom = max(face_height(index + 1, stack.plies.size, ply_thickness), 0.0)
    at = groups.find_where(group => group.angle == angle) else panic("each angle has a group")
    inertias[at] += (top * top * top - bottom * bottom * bottom) * (2.0 / 3.0)
  }

  var bending = Matrix {}
  for at, group in groups { bending = bending.plus(group.stiffness.scaled(inertias[at])) }
  bending
}

// Returns the height of the top face of the ply at `index`, which is the bottom of the one before.
pub fn face_height(index: Int, ply_count: Int, ply_thickness: F64) -> F64 {
  (F64(ply_count) / 2.0 - F64(index)) * ply_thickness
}

// Shear strains are engineering strains, which is why the twos are in the last row.
fn rotation(angle: Angle) -> Matrix {
  (c, s) = angles.cosine_and_sine(angle)
  Matrix {
    x: Vector { x: c * c, y: s * s, xy: c * s },
    y: Vector { x: s * s, y: c * c, xy: -c * s },
    xy: Vector { x: -2.0 * c * s, y: 2.0 * c * s, xy: c * c - s * s },
  }
}

pub fn Laminate.groups(self) -> [Group] { @membrane.groups }

// Returns the group that holds the plies at `angle`, which has to be in the stack.
pub fn Laminate.group(self, angle: Angle) -> Group {
  @groups().first_where(group => group.angle == angle) else panic("each of its angles has a group")
}

// The stress in a group's plies, in MPa and in their own axes: x is along the fibers. With no
// moments, it's the same at every height, and per_height is none.
pub data PlyStress { cooling: Vector, at_middle: Vector, per_height: Vector? }

// Returns the stress that the forces and moments add to the cooling stress at this height.
pub fn PlyStress.loading(self, height: F64) -> Vector {
  if @per_height is some(slope) { @at_middle.plus(slope.scaled(height)) } else { @at_middle }
}

pub inline fn Laminate.stress(self, group: Group, load: Load) -> PlyStress {
  ply_stiffness = @membrane.ply_stiffness

  // A ply is stressed by the difference between how the panel shrinks and how it would by itself.
  mismatch = group.to_ply.apply(@membrane.expansion).plus(@membrane.ply_expansion.scaled(-1.0))
  PlyStress {
    cooling: ply_stiffness.apply(mismatch).scaled(load.degrees_above_cure),
    at_middle: ply_stiffness.apply(group.to_ply.apply(@membrane.stretching.solve(load.forces))),
    per_height: if load.moments == Vector {} {
      none
    } else {
      ply_stiffness.apply(group.to_ply.apply(@bending.solve(load.moments)))
    },
  }
}

// With no moments, the order of the plies makes no difference to their stress, even in its
// rounding.
pub proof fn order_only_affects_bending(
  material: Material,
  a: Stack,
  b: Stack,
  angle: Angle,
  load: Load,
) {
  require has_same_plies(a, b), a.plies.has(angle), load.moments == Vector {}

  spec one = Laminate(material, a)
  spec other = Laminate(material, b)
  claim identical(one.stress(one.group(angle), load), other.stress(other.group(angle), load))

  prove every ply in a.plies { b.plies.has(ply) }
  prove every ply in b.plies { a.plies.has(ply) }

  same_members_sorted(distinct_angles(a), distinct_angles(b), (x, y) => x < y)
  prove identical(tally(a), tally(b))
  prove identical(one.membrane, other.membrane)
}
