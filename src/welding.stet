// Closes a grid's cracks by moving its points, or says why that can't be done.
import ./cracks { Cracks, Limit, Pairing }
import ./gaps
import ./grid { Grid, Point }
import ./groups { Groups, Moved, TooFar }
import ./indices { Index }
import ./labels { Labels }
import ./matching { Census }
import ./surfaces { Face }
import ./verdicts { Verdict }

pub type Refusal =
  | tied_partners(Face)
  | tied_pairings(Face)
  | too_far(TooFar)
  | left_open(face: Face, after: Verdict)
  | changed(face: Face, before: Verdict, after: Verdict)

// Whether the blocks keep their sizes, and no point moves by more than the limit.
spec fn stays_close(mesh: Grid, mended: Grid, limit: Limit) -> Bool {
  mended.blocks.size == mesh.blocks.size and every n, block in mesh.blocks {
    mended.blocks[n].last == block.last and every index: Index {
      if block.has(index) {
        gaps.exact_distance(block.point_at(index.exact()), mended.blocks[n].point_at(index.exact()))
          <= limit
      }
    }
  }
}

spec fn is_on_a_crack(mesh: Grid, labeling: Labels, limit: Limit, position: Point) -> Bool {
  any face: Face {
    cracks.is_cracked(mesh, labeling, limit, face) and face.shape(mesh).corners.has(position)
  }
}

spec fn only_moves_cracks(mesh: Grid, mended: Grid, labeling: Labels, limit: Limit) -> Bool {
  every block: Int {
    every index: Index {
      from = mesh.point_at(block, index.exact())
      if mesh.has(block, index.exact()) and mended.point_at(block, index.exact()) != from {
        is_on_a_crack(mesh, labeling, limit, from)
      }
    }
  }
}

// Whether a cracked face is now connected to its partner, and any other sound face keeps its kind.
spec fn mends_face(mesh: Grid, mended: Grid, labeling: Labels, limit: Limit, face: Face) -> Bool {
  opaque

  if cracks.is_cracked(mesh, labeling, limit, face) {
    any best: Pairing {
      best.is_best(mesh, labeling, limit, face)
        and verdicts.should_connect(mended, labeling, face, best.partner)
    }
  } else {
    not verdicts.is_sound(mesh, labeling, face) or any kept: Verdict {
      kept.fits(mesh, labeling, face) and kept.fits(mended, labeling, face)
    }
  }
}

pub spec fn mends(mesh: Grid, mended: Grid, labeling: Labels, limit: Limit) -> Bool {
  stays_close(mesh, mended, limit)
    and only_moves_cracks(mesh, mended, labeling, limit)
    and every face: Face {
      not face.is_outer(mesh) or mends_face(mesh, mended, labeling, limit, face)
    }
}

pub fn weld(mesh: Grid, labeling: Labels, limit: Limit) -> Moved {
  claim if succeeds { mends(mesh, result.mesh, labeling, limit) }

  census = Census(mesh)
  cracked = cracks.find(mesh, census, labeling, limit)
  for face, crack in cracked {
    if crack.rival is some(rival) {
      if rival.partner == crack.best.partner { fail Refusal.tied_pairings(face) }
      fail Refusal.tied_partners(face)
    }
  }

  moved = linked_corners(mesh, cracked).merge(mesh, limit) catch e { fail Refusal.too_far(e) }
  mended = moved.mesh
  recount = Census(mended)
  for face, crack in cracked {
    after = verdicts.judge(mended, recount, labeling, face)
    if not (after is :connected(neighbor, _) and neighbor == crack.best.partner) {
      fail Refusal.left_open(face, after)
    }
  }

  for surface in surfaces.all(mesh) {
    for face in surface.whole(mesh).faces() {
      if cracked.has(face) { continue }
      before = verdicts.judge(mesh, census, labeling, face)
      if before is :unconnected(:faulty(_)) { continue }

      // Points that coincide move together, so a face that keeps its kind keeps its whole verdict.
      after = verdicts.judge(mended, recount, labeling, face)
      if after != before { fail Refusal.changed(face, before, after) }
    }
  }

  moved
}

fn linked_corners(mesh: Grid, cracked: Cracks) -> Groups {
  var linked = Groups()
  for face, crack in cracked {
    opposite = crack.best.placement.arrange(crack.best.partner.quad(mesh))
    for n, corner in face.quad(mesh).corners { linked.link(corner, opposite.corners[n]) }
  }

  linked
}
