// Classical lamination theory, in newtons and millimeters. Heights are measured up from the middle.
//
// A Stack is symmetric, so its coupling matrix B is zero: forces and temperature only stretch it,
// and moments only bend it.
import ./angles { Angle }
import ./materials { Material }
import ./matrices { Matrix, Vector }
import ./stacks { Stack }

// Forces are in N per mm of edge, and moments in N·mm per mm. A positive moment stretches the top.
pub data Load { forces: Vector, moments: Vector, degrees_above_cure: F64 }

// All the plies of a stack that have one angle.
pub data Group {
  angle: Angle,
  reach: F64,  // The height of the outermost one's outer face.
  thickness: F64,
  inertia: F64,    // The integral of the height squared over those plies.
  to_ply: Matrix,  // Takes a strain in the panel's axes to one in the plies' own.
}

pub type Laminate {
  pub readonly groups: List<Group>,
  stretching: Matrix,  // A
  bending: Matrix,     // D
  expansion: Vector,   // The whole panel's strain when it's warmed by one degree.
  ply_stiffness: Matrix,
  ply_expansion: Vector,
}

pub fn Laminate.new(material: Material, stack: Stack) -> Laminate {
  ply_stiffness = material.stiffness()
  ply_expansion = material.expansion()
  groups = group_plies(stack, material.thickness_mm)

  var stretching = Matrix {}, bending = Matrix {}, thermal_forces = Vector {}
  for group in groups {
    to_panel_stress = group.to_ply.transposed().times(ply_stiffness)
    stiffness = to_panel_stress.times(group.to_ply)
    stretching = stretching.plus(stiffness.scaled(group.thickness))
    bending = bending.plus(stiffness.scaled(group.inertia))
    thermal_stress = to_panel_stress.apply(ply_expansion)
    thermal_forces = thermal_forces.plus(thermal_stress.scaled(group.thickness))
  }

  expansion = stretching.solve(thermal_forces)
  Laminate { groups, stretching, bending, expansion, ply_stiffness, ply_expansion }
}

// Returns the height of the top face of the ply at `index`, which is the bottom of the one before.
pub fn face_height(index: Int, ply_count: Int, ply_thickness: F64) -> F64 {
  (F64(ply_count) / 2.0 - F64(index)) * ply_thickness
}

fn group_plies(stack: Stack, ply_thickness: F64) -> List<Group> {
  var groups = List<Group>()
  for index, angle in stack.plies {
    top = face_height(index, stack.plies.size, ply_thickness)
    bottom = face_height(index + 1, stack.plies.size, ply_thickness)
    at = groups.find_where(group => group.angle == angle) else groups.size
    if at == groups.size {
      groups.push(Group {
        angle,
        reach: top,
        thickness: 0.0,
        inertia: 0.0,
        to_ply: rotation(angle),
      })
    }

    groups[at].thickness += ply_thickness
    groups[at].inertia += (top * top * top - bottom * bottom * bottom) / 3.0
  }

  groups
}

// Shear strains are engineering strains, which is why the twos are in the last row.
fn rotation(angle: Angle) -> Matrix {
  (c, s) = angles.cosine_and_sine(angle)
  Matrix {
    x: Vector { x: c * c, y: s * s, xy: c * s },
    y: Vector { x: s * s, y: c * c, xy: -c * s },
    xy: Vector { x: -2.0 * c * s, y: 2.0 * c * s, xy: c * c - s * s },
  }
}

// Returns the group that holds the plies at `angle`, which has to be in the stack.
pub fn Laminate.group(self, angle: Angle) -> Group {
  @groups.first_where(group => group.angle == angle) else panic("each of its angles has a group")
}

// The stress in a group's plies, in MPa and in their own axes: x is along the fibers.
pub data PlyStress { cooling: Vector, at_middle: Vector, per_height: Vector }

// Returns the stress that the forces and moments add to the cooling stress at this height.
pub fn PlyStress.loading(self, height: F64) -> Vector {
  @at_middle.plus(@per_height.scaled(height))
}

pub fn Laminate.stress(self, group: Group, load: Load) -> PlyStress {
  // A ply is stressed by the difference between how the panel shrinks and how it would by itself.
  mismatch = group.to_ply.apply(@expansion).plus(@ply_expansion.scaled(-1.0))
  PlyStress {
    cooling: @ply_stiffness.apply(mismatch).scaled(load.degrees_above_cure),
    at_middle: @ply_stiffness.apply(group.to_ply.apply(@stretching.solve(load.forces))),
    per_height: @ply_stiffness.apply(group.to_ply.apply(@bending.solve(load.moments))),
  }
}
