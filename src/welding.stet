// Closes a grid's cracks by moving its points, or says why that can't be done.
part proofs/welding

import ./collapse
import ./cracks { Crack, Cracks, Limit }
import ./edges { Edge }
import ./gaps
import ./grid { Grid, Point }
import ./groups { Groups, Moved, TooFar }
import ./indices { Index }
import ./labels { Labels }
import ./matching { Census }
import ./surfaces { Face }
import ./verdicts { Verdict }

pub type Refusal =
  | tied_partners(Face)
  | tied_pairings(Face)
  | too_far(TooFar)
  | left_open(face: Face, after: Verdict)
  | changed(face: Face, before: Verdict, after: Verdict)
  | spoiled_edge(block: Int, edge: Edge)
  | collapsed_block(Int)

spec fn keeps_sizes(mesh: Grid, mended: Grid) -> Bool {
  mended.blocks.size == mesh.blocks.size
    and every n, block in mesh.blocks { mended.blocks[n].last == block.last }
}

// Whether the blocks keep their sizes, and no point moves by more than the limit.
spec fn stays_close(mesh: Grid, mended: Grid, limit: Limit) -> Bool {
  mended.blocks.size == mesh.blocks.size and every n, block in mesh.blocks {
    mended.blocks[n].last == block.last and every index: Index {
      if block.has(index) {
        gaps.exact_distance(block.point_at(index.exact()), mended.blocks[n].point_at(index.exact()))
          <= limit
      }
    }
  }
}

spec fn keeps_edges(mesh: Grid, mended: Grid) -> Bool {
  every n, block in mesh.blocks {
    mended.blocks.get(n) is some(after) and edges.all_survive(block, after)
  }
}

spec fn is_on_a_crack(mesh: Grid, labeling: Labels, limit: Limit, position: Point) -> Bool {
  any face: Face {
    cracks.is_cracked(mesh, labeling, limit, face) and face.shape(mesh).corners.has(position)
  }
}

spec fn only_moves_cracks(mesh: Grid, mended: Grid, labeling: Labels, limit: Limit) -> Bool {
  every block: Int {
    every index: Index {
      from = mesh.point_at(block, index.exact())
      if mesh.has(block, index.exact()) and mended.point_at(block, index.exact()) != from {
        is_on_a_crack(mesh, labeling, limit, from)
      }
    }
  }
}

// Whether the face has just one best pairing, and the mended grid connects it to that partner.
spec fn closes(mesh: Grid, mended: Grid, labeling: Labels, limit: Limit, face: Face) -> Bool {
  any crack: Crack {
    crack.fits(mesh, labeling, limit, face)
      and crack.rival is none
      and verdicts.should_connect(mended, labeling, face, crack.best.partner)
  }
}

// Whether a face that was connected, labeled or collapsed still is, and in the same way.
spec fn keeps_verdict(mesh: Grid, mended: Grid, labeling: Labels, face: Face) -> Bool {
  opaque

  not verdicts.is_sound(mesh, labeling, face) or any kept: Verdict {
    kept.fits(mesh, labeling, face) and kept.fits(mended, labeling, face)
  }
}

pub spec fn mends(mesh: Grid, mended: Grid, labeling: Labels, limit: Limit) -> Bool {
  stays_close(mesh, mended, limit)
    and keeps_edges(mesh, mended)
    and not collapse.has_collapsed_block(mended)
    and only_moves_cracks(mesh, mended, labeling, limit)
    and every face: Face {
      if cracks.is_cracked(mesh, labeling, limit, face) {
        closes(mesh, mended, labeling, limit, face)
      } else {
        not face.is_outer(mesh) or keeps_verdict(mesh, mended, labeling, face)
      }
    }
}

// Each step that can refuse the weld has a line here, and the first to do so gives the reason.
pub fn weld(mesh: Grid, labeling: Labels, limit: Limit) -> Moved {
  claim if succeeds { mends(mesh, result.mesh, labeling, limit) }

  census = Census(mesh)
  cracked = cracks.find(mesh, census, labeling, limit)
  refuse_ties(cracked)
  welded = move_or_refuse(mesh, labeling, limit, cracked)

  mended = welded.mesh
  recount = Census(mended)
  refuse_open_cracks(mended, recount, labeling, cracked)
  refuse_changed_faces(mesh, census, mended, recount, labeling, cracked)
  refuse_spoiled_edges(mesh, mended)
  refuse_collapsed_block(mended)
  welded
}

fn refuse_ties(cracked: Cracks) {
  claim succeeds == every _, crack in cracked { crack.rival is none }

  for face, crack in cracked {
    rival = crack.rival else continue
    if rival.partner == crack.best.partner { fail Refusal.tied_pairings(face) }
    fail Refusal.tied_partners(face)
  }
}

// Moves the corners of each crack together, unless a point would have to go too far.
fn move_or_refuse(mesh: Grid, _labeling: Labels, limit: Limit, cracked: Cracks) -> Moved {
  proved require cracks.are_all(cracked, mesh, _labeling, limit)
  claim if succeeds {
    stays_close(mesh, result.mesh, limit) and only_moves_cracks(mesh, result.mesh, _labeling, limit)
  }

  linked = linked_corners(mesh, cracked)
  proof links_lie_on_cracks(mesh, _labeling, limit, cracked, linked)
  linked.merge(mesh, limit) catch e { fail Refusal.too_far(e) }
}

fn linked_corners(mesh: Grid, cracked: Cracks) -> Groups {
  claim links_only_cracks(result, mesh, cracked)

  var linked = Groups()
  for face, crack in cracked {
    opposite = crack.best.placement.arrange(crack.best.partner.quad(mesh))
    for n, corner in face.quad(mesh).corners {
      invariant links_only_cracks(linked, mesh, cracked)

      linked.link(corner, opposite.corners[n])
    }
  }

  linked
}

spec fn links_only_cracks(linked: Groups, mesh: Grid, cracked: Cracks) -> Bool {
  every position: Point {
    not linked.has(position) or any face, crack in cracked {
      face.shape(mesh).corners.has(position) or crack.best.partner.shape(mesh).corners.has(position)
    }
  }
}

fn refuse_open_cracks(mended: Grid, recount: Census, labeling: Labels, cracked: Cracks) {
  proved require recount.is_complete(mended) and every face, _ in cracked { face.is_outer(mended) }
  claim succeeds == every face, crack in cracked {
    verdicts.should_connect(mended, labeling, face, crack.best.partner)
  }

  for face, crack in cracked {
    after = verdicts.judge(mended, recount, labeling, face)
    if not (after is :connected(neighbor, _) and neighbor == crack.best.partner) {
      fail Refusal.left_open(face, after)
    }
  }
}

fn refuse_changed_faces(
  mesh: Grid,
  census: Census,
  mended: Grid,
  recount: Census,
  labeling: Labels,
  cracked: Cracks,
) {
  proved require census.is_complete(mesh) and recount.is_complete(mended)
  proved require keeps_sizes(mesh, mended)
  claim if succeeds {
    every face: Face {
      if face.is_outer(mesh) and not cracked.has(face) {
        keeps_verdict(mesh, mended, labeling, face)
      }
    }
  }

  sides = surfaces.all(mesh)
  for done, surface in sides {
    invariant every face: Face {
      if face.is_outer(mesh) and sides[..done].has(face.surface) and not cracked.has(face) {
        keeps_verdict(mesh, mended, labeling, face)
      }
    }

    others = surface.whole(mesh).faces().filter(face => not cracked.has(face))
    refuse_changes_among(mesh, census, mended, recount, labeling, others)
  }
}

fn refuse_changes_among(
  mesh: Grid,
  census: Census,
  mended: Grid,
  recount: Census,
  labeling: Labels,
  faces: [Face],
) {
  proved require census.is_complete(mesh) and recount.is_complete(mended)
  proved require every face in faces { face.is_outer(mesh) and face.is_outer(mended) }
  claim if succeeds {
    every face in faces { keeps_verdict(mesh, mended, labeling, face) }
  }

  for face in faces {
    before = verdicts.judge(mesh, census, labeling, face)
    if before is :unconnected(:faulty(_)) { continue }

    // Points that coincide move together, so a face that keeps its kind keeps its whole verdict.
    after = verdicts.judge(mended, recount, labeling, face)
    if after != before { fail Refusal.changed(face, before, after) }
  }
}

fn refuse_spoiled_edges(mesh: Grid, mended: Grid) {
  proved require keeps_sizes(mesh, mended)
  claim succeeds == keeps_edges(mesh, mended)

  for n, block in mesh.blocks {
    if edges.first_spoiled(block, mended.blocks[n]) is some(edge) {
      fail Refusal.spoiled_edge(n + 1, edge)
    }
  }
}

fn refuse_collapsed_block(mended: Grid) {
  claim fails == collapse.has_collapsed_block(mended)

  if collapse.first_collapsed_block(mended) is some(block) { fail Refusal.collapsed_block(block) }
}
