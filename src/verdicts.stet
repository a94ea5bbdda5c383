// Decides what becomes of one outer face.
import ./grid { Grid }
import ./indices { Mapping }
import ./labels { Labels }
import ./matching { Census }
import ./surfaces { Face, Surface }

pub type Verdict = connected(neighbor: Face, mapping: Mapping) | unconnected(Status)

// These name a neighbor's surface and not its face, so that faces side by side share a status.
pub type Status = labeled(name: Text) | collapsed | faulty(Fault)

pub type Fault =
  | unmatched
  | twisted(neighbor: Surface)  // It has the same corners, but different edges.
  | crowded(first_neighbor: Surface, neighbor_count: Int)
  | two_labels(Text, Text)
  | label_on_join(name: Text, neighbor: Surface)  // The label may be on either face.

pub fn judge(mesh: Grid, census: Census, labeling: Labels, face: Face) -> Verdict {
  proved require census.is_complete(mesh) and face.is_outer(mesh)
  claim (result is :unconnected(:collapsed)) == face.quad(mesh).is_collapsed()

  // A connection never passes through a wall, or leaves out a third face.
  claim if result is :connected(neighbor, mapping) {
    matching.corners_agree(mesh, face, neighbor.surface.block, mapping)
      and census.neighbors(mesh, face) == :one(neighbor)
      and labeling.of(face) is :unlabeled
      and labeling.of(neighbor) is :unlabeled
  }

  // A label never hides another label, or a neighbor unless both are the sides of a thin wall.
  claim if result is :unconnected(:labeled(name)) {
    labeling.of(face) is :one(label) and label.name == name and match census.neighbors(mesh, face) {
      :nobody => true
      :one(neighbor) => label.is_thin and labeling.of(neighbor) is :one(other) and other.is_thin
      :several(_, _) => false
    }
  }

  if face.quad(mesh).is_collapsed() { return :unconnected(:collapsed) }
  marking = labeling.of(face)
  if marking is :several(first, second) { return faulty(:two_labels(first.name, second.name)) }
  match census.neighbors(mesh, face) {
    :nobody => if marking is :one(own) {
      :unconnected(:labeled(own.name))
    } else {
      faulty(:unmatched)
    }
    :several(first, count) => faulty(:crowded(first.surface, count))
    :one(neighbor) => {
      other_side = labeling.of(neighbor)
      if marking is :one(own) and own.is_thin and other_side.is_thin() {
        return :unconnected(:labeled(own.name))
      }

      if (marking.first() else other_side.first()) is some(either) {
        return faulty(:label_on_join(either.name, neighbor.surface))
      }

      mapping = matching.link(mesh, face, neighbor) else return faulty(:twisted(neighbor.surface))
      :connected(neighbor, mapping)
    }
  }
}

fn faulty(fault: Fault) -> Verdict { :unconnected(:faulty(fault)) }
