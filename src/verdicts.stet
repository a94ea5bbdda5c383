// Decides what becomes of one outer face.
import ./grid { Grid }
import ./indices { Mapping }
import ./matching { Census }
import ./surfaces { Face, Surface }

pub type Verdict = connected(neighbor: Face, mapping: Mapping) | unconnected(Status)

// These name a neighbor's surface and not its face, so that faces side by side share a status.
pub type Status = collapsed | faulty(Fault)

pub type Fault =
  | unmatched
  | twisted(neighbor: Surface)  // It has the same corners, but different edges.
  | crowded(first_neighbor: Surface, neighbor_count: Int)

pub fn judge(mesh: Grid, census: Census, face: Face) -> Verdict {
  claim if result is :connected(neighbor, mapping) {
    matching.corners_agree(mesh, face, neighbor.surface.block, mapping)
  }

  if face.quad(mesh).is_collapsed() { return :unconnected(:collapsed) }
  match census.neighbors(mesh, face) {
    :nobody => faulty(:unmatched)
    :several(first, count) => faulty(:crowded(first.surface, count))
    :one(neighbor) => {
      mapping = matching.link(mesh, face, neighbor) else return faulty(:twisted(neighbor.surface))
      :connected(neighbor, mapping)
    }
  }
}

fn faulty(fault: Fault) -> Verdict { :unconnected(:faulty(fault)) }
