// Decides what becomes of one outer face.
part proofs/verdicts

import ./cells { Cell, Contact }
import ./grid { Grid, Point }
import ./indices { Index, Mapping }
import ./labels { Labels, Marking, Name }
import ./matching { Census, coincide, is_alone, is_link, is_only_neighbor }
import ./quads
import ./space { ExactVector }
import ./surfaces { Face, Surface }

pub type Verdict = connected(neighbor: Face, mapping: Mapping) | unconnected(Status)

// These name a neighbor's surface and not its face, so that faces side by side share a status.
pub type Status = labeled(name: Name) | collapsed | faulty(Fault)

pub type Fault =
  | unmatched
  | twisted(neighbor: Surface)  // It has the same corners, but different edges.
  | crowded(first_neighbor: Surface, neighbor_count: Int)
  | two_labels(Name, Name)
  | label_on_join(name: Name, neighbor: Surface)  // The label may be on either face.
  | overlap(neighbor: Surface)                    // The two cells are on the same side of the face.
  | flat_cell(neighbor: Surface)                  // Either cell may be the flat one.

// The rules below only speak of the grid and its labels, and not of how neighbors are found.

// Whether the faces' edges agree, and their cells lie in this way.
spec fn meet_as(mesh: Grid, face: Face, neighbor: Face, contact: Contact) -> Bool {
  face.shape(mesh).has_same_edges(neighbor.shape(mesh))
    and face.cell_shape(mesh).exact_contact(neighbor.cell_shape(mesh)) == contact
}

pub spec fn should_connect(mesh: Grid, labeling: Labels, face: Face, neighbor: Face) -> Bool {
  is_only_neighbor(mesh, face, neighbor)
    and meet_as(mesh, face, neighbor, :opposite)
    and labeling.of(face) is :unlabeled
    and labeling.of(neighbor) is :unlabeled
}

// Whether the face has one label, and either no neighbor or the other side of a thin wall.
spec fn is_boundary(mesh: Grid, labeling: Labels, face: Face) -> Bool {
  labeling.of(face) is :one(label)
    and (is_alone(mesh, face) or any neighbor: Face {
      is_only_neighbor(mesh, face, neighbor)
        and label.is_thin
        and labeling.of(neighbor) is :one(other)
        and other.is_thin
        and not meet_as(mesh, face, neighbor, :overlapping)
        and not meet_as(mesh, face, neighbor, :flat)
    })
}

pub spec fn is_sound(mesh: Grid, labeling: Labels, face: Face) -> Bool {
  face.shape(mesh).is_degenerate()
    or is_boundary(mesh, labeling, face)
    or any neighbor: Face { should_connect(mesh, labeling, face, neighbor) }
}

spec fn Fault.fits(self, mesh: Grid, labeling: Labels, face: Face) -> Bool {
  match self {
    :unmatched => is_alone(mesh, face) and labeling.of(face) is :unlabeled
    :twisted(surface) => any neighbor: Face {
      is_only_neighbor(mesh, face, neighbor)
        and neighbor.surface == surface
        and not face.shape(mesh).has_same_edges(neighbor.shape(mesh))
        and labeling.of(face) is :unlabeled
        and labeling.of(neighbor) is :unlabeled
    }
    :crowded(surface, _) => any first: Face {
      coincide(mesh, face, first)
        and first.surface == surface
        and not is_only_neighbor(mesh, face, first)
    }
    :two_labels(_, _) => labeling.of(face) is :several(_, _)
    :label_on_join(_, surface) => any neighbor: Face {
      is_only_neighbor(mesh, face, neighbor)
        and neighbor.surface == surface
        and not (labeling.of(face) is :unlabeled and labeling.of(neighbor) is :unlabeled)
    }
    :overlap(surface) => clashes_with(mesh, labeling, face, surface, :overlapping)
    :flat_cell(surface) => clashes_with(mesh, labeling, face, surface, :flat)
  }
}

// Whether the face would be one side of a join or of a thin wall, but for how the two cells lie.
spec fn clashes_with(
  mesh: Grid,
  labeling: Labels,
  face: Face,
  surface: Surface,
  contact: Contact,
) -> Bool {
  any neighbor: Face {
    is_only_neighbor(mesh, face, neighbor)
      and neighbor.surface == surface
      and meet_as(mesh, face, neighbor, contact)
      and ((labeling.of(face) is :unlabeled and labeling.of(neighbor) is :unlabeled)
        or (labeling.of(face).is_thin() and labeling.of(neighbor).is_thin()))
  }
}

pub spec fn Status.fits(self, mesh: Grid, labeling: Labels, face: Face) -> Bool {
  match self {
    :collapsed => face.shape(mesh).is_degenerate()
    :labeled(name) => not face.shape(mesh).is_degenerate()
      and is_boundary(mesh, labeling, face)
      and labeling.of(face) is :one(label)
      and label.name == name
    :faulty(fault) => not is_sound(mesh, labeling, face) and fault.fits(mesh, labeling, face)
  }
}

pub spec fn Verdict.fits(self, mesh: Grid, labeling: Labels, face: Face) -> Bool {
  match self {
    :connected(neighbor, mapping) =>
      should_connect(mesh, labeling, face, neighbor) and is_link(mesh, face, neighbor, mapping)
    :unconnected(status) => status.fits(mesh, labeling, face)
  }
}

pub spec fn connects_to(
  mesh: Grid,
  labeling: Labels,
  face: Face,
  donor: Surface,
  mapping: Mapping,
) -> Bool {
  any neighbor: Face {
    neighbor.surface == donor and Verdict.connected(neighbor, mapping).fits(mesh, labeling, face)
  }
}

pub fn judge(mesh: Grid, census: Census, labeling: Labels, face: Face) -> Verdict {
  proved require census.is_complete(mesh) and face.is_outer(mesh)
  claim result.fits(mesh, labeling, face)

  // No join is missed.
  claim every other: Face {
    if should_connect(mesh, labeling, face, other) {
      result is :connected(neighbor, _) and neighbor == other
    }
  }

  claim (result is :unconnected(:collapsed)) == face.quad(mesh).is_collapsed()

  if face.quad(mesh).is_collapsed() { return :unconnected(:collapsed) }
  marking = labeling.of(face)
  if marking is :several(first, second) { return faulty(:two_labels(first.name, second.name)) }
  match census.neighbors(mesh, face) {
    :nobody => if marking is :one(own) {
      :unconnected(:labeled(own.name))
    } else {
      faulty(:unmatched)
    }
    :several(first, count) => faulty(:crowded(first.surface, count))
    :one(neighbor) => judge_pair(mesh, face, marking, neighbor, labeling.of(neighbor))
  }
}

// Judges a face that has one neighbor, and at most one label.
fn judge_pair(
  mesh: Grid,
  face: Face,
  marking: Marking,
  neighbor: Face,
  across: Marking,
) -> Verdict {
  is_thin_wall = marking.is_thin() and across.is_thin()
  if not is_thin_wall and (marking.first() else across.first()) is some(either) {
    return faulty(:label_on_join(either.name, neighbor.surface))
  }

  // Cells are only compared across faces whose edges agree, in a thin wall as in a join.
  (here, there) = (face.cell(mesh), neighbor.cell(mesh))
  edges_agree = here.face.shares_diagonal(there.face)
  if edges_agree and clash(here, there, neighbor.surface) is some(fault) { return faulty(fault) }
  if marking is :one(wall) { return :unconnected(:labeled(wall.name)) }
  if not edges_agree { return faulty(:twisted(neighbor.surface)) }

  mapping = matching.link(mesh, face, neighbor) else panic("faces whose edges agree have a link")
  :connected(neighbor, mapping)
}

// Returns none if the two cells lie on opposite sides of the first's face.
fn clash(here: Cell, there: Cell, neighbor: Surface) -> Fault? {
  match here.contact(there) {
    :opposite => none
    :overlapping => :overlap(neighbor)
    :flat => :flat_cell(neighbor)
  }
}

fn faulty(fault: Fault) -> Verdict { :unconnected(:faulty(fault)) }
