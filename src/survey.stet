// Accounts for every outer face of a grid, in rectangular patches.
part proofs/survey

import ./audit
import ./connections { Connection }
import ./cracks { Cracks, Limit, Pairing }
import ./grid { Grid }
import ./indices { Mapping }
import ./labels { Labels }
import ./matching { Census }
import ./near_ends
import ./surfaces { Face, Patch, Side, Surface }
import ./tiling
import ./verdicts { Status }

// A patch that's neither connected nor cracked.
pub data Finding { patch: Patch, status: Status }

spec fn Finding.fits(self, mesh: Grid, labeling: Labels, limit: Limit?) -> Bool {
  @patch.is_outer(mesh) and @patch.has_faces() and every face: Face {
    if @patch.has_face(face) {
      @status.fits(mesh, labeling, face) and not cracks.is_cracked(mesh, labeling, limit, face)
    }
  }
}

// A patch of cracked faces whose partners are all on one side of one block.
pub data CrackedPatch { patch: Patch, partner: Surface, widest_gap: Int }

spec fn CrackedPatch.fits(self, mesh: Grid, labeling: Labels, limit: Limit?) -> Bool {
  @patch.is_outer(mesh)
    and (every face: Face {
      if @patch.has_face(face) {
        any gap: Int {
          has_partner(mesh, labeling, limit, face, @partner, gap) and gap <= @widest_gap
        }
      }
    })
    and any face: Face {
      @patch.has_face(face) and has_partner(mesh, labeling, limit, face, @partner, @widest_gap)
    }
}

// Whether the face is cracked, and its partner is on this surface and this far from it.
spec fn has_partner(
  mesh: Grid,
  labeling: Labels,
  limit: Limit?,
  face: Face,
  partner: Surface,
  gap: Int,
) -> Bool {
  any best: Pairing {
    best.is_best(mesh, labeling, limit, face)
      and best.partner.surface == partner
      and best.gap == gap
  }
}

// Each connection is listed once, and accounts for the faces at both of its ends.
pub data Survey {
  connections: List<Connection>,
  findings: List<Finding>,
  cracked_patches: List<CrackedPatch>,
  limit: Limit?,
}

// Whether every patch lies on its side, and has its faces' verdict.
spec fn Survey.fits(self, mesh: Grid, labeling: Labels) -> Bool {
  (every connection in @connections { connection.fits(mesh, labeling) })
    and (every finding in @findings { finding.fits(mesh, labeling, @limit) })
    and every each in @cracked_patches { each.fits(mesh, labeling, @limit) }
}

pub fn Survey.new(mesh: Grid, labeling: Labels, limit: Limit? = none) -> Survey {
  claim result.limit == limit
  claim result.passes_audit(mesh)
  claim result.fits(mesh, labeling) and every end in result.ends() { end.fits(mesh, labeling) }

  // Every outer face is accounted for once, and nothing else is.
  claim covers_once(mesh, result.ends(), result.findings, result.cracked_patches)

  // No join is missed.
  claim has_every_join(mesh, labeling, result.ends())

  // No crack is missed.
  claim has_every_crack(mesh, labeling, limit, result.cracked_patches)

  // No fault is hidden, and none is made up.
  claim result.has_faults() == not is_all_sound(mesh, labeling, limit)

  survey = gather(mesh, labeling, limit)
  if not survey.passes_audit(mesh) { panic("the patches that were found don't fit the grid") }
  spec ends = survey.ends()
  prove every end in ends { end.fits(mesh, labeling) } by {
    prove every there in survey.connections {
      if end.is_reverse_of(there) { end.fits(mesh, labeling) }
    } by {
      connections.way_back_fits(mesh, labeling, there, end)
    }
  }

  proof nothing_is_missed(mesh, labeling, limit, ends, survey.findings, survey.cracked_patches)
  survey
}

pub fn Survey.has_faults(self) -> Bool {
  @findings.any(finding => finding.status is :faulty(_)) or not @cracked_patches.is_empty()
}

spec fn covers_once(
  mesh: Grid,
  ends: [Connection],
  findings: [Finding],
  cracked_patches: [CrackedPatch],
) -> Bool {
  every face: Face {
    ends.count(end => end.patch.has_face(face))
        + findings.count(finding => finding.patch.has_face(face))
        + cracked_patches.count(each => each.patch.has_face(face))
      == Int(face.is_outer(mesh))
  }
}

spec fn has_every_join(mesh: Grid, labeling: Labels, ends: [Connection]) -> Bool {
  every face: Face {
    every neighbor: Face {
      if verdicts.should_connect(mesh, labeling, face, neighbor) {
        any end in ends {
          end.patch.has_face(face)
            and end.donor == neighbor.surface
            and matching.is_link(mesh, face, neighbor, end.mapping)
        }
      }
    }
  }
}

spec fn has_every_crack(
  mesh: Grid,
  labeling: Labels,
  limit: Limit?,
  cracked_patches: [CrackedPatch],
) -> Bool {
  every face: Face {
    if cracks.is_cracked(mesh, labeling, limit, face) {
      any each in cracked_patches { each.patch.has_face(face) }
    }
  }
}

pub spec fn is_all_sound(mesh: Grid, labeling: Labels, limit: Limit?) -> Bool {
  every face: Face {
    not face.is_outer(mesh)
      or (verdicts.is_sound(mesh, labeling, face)
        and not cracks.is_cracked(mesh, labeling, limit, face))
  }
}

// Each connection as it's seen from both of its ends.
fn Survey.ends(self) -> List<Connection> {
  claim every end in result {
    @connections.has(end) or any there in @connections { end.is_reverse_of(there) }
  }

  @connections + @connections.map(connection => connection.reversed())
}

fn Survey.passes_audit(self, mesh: Grid) -> Bool {
  claim if result { covers_once(mesh, @ends(), @findings, @cracked_patches) }
  claim if result {
    every end in @ends() { audit.points_agree(mesh, end) }
  }

  ends = @ends()
  patches = ends.map(end => end.patch)
    + @findings.map(finding => finding.patch)
    + @cracked_patches.map(each => each.patch)
  audit.covers_each_face_once(mesh, patches) and ends.all(end => audit.points_agree(mesh, end))
}

fn gather(mesh: Grid, labeling: Labels, limit: Limit?) -> Survey {
  claim result.fits(mesh, labeling) and result.limit == limit

  census = Census(mesh)
  cracked = cracks.find(mesh, census, labeling, limit)
  var survey = Survey { connections: [], findings: [], cracked_patches: [], limit }
  for surface in surfaces.all(mesh) {
    survey.add_side(mesh, census, labeling, cracked, surface.whole(mesh))
  }

  survey.connections = near_ends.rejoined(survey.connections, mesh, labeling)
  survey
}

// Faces with equal entries are gathered together. Only a connection's near end is gathered, and its
// far end is the image of that, because two ends gathered apart could be cut up differently.
type Entry =
  | near_end(donor: Surface, mapping: Mapping)
  | far_end
  | unconnected(Status)
  | cracked(partner: Surface)

spec fn Entry.fits(self, mesh: Grid, labeling: Labels, cracked: Cracks, face: Face) -> Bool {
  opaque

  match self {
    :near_end(donor, mapping) => verdicts.connects_to(mesh, labeling, face, donor, mapping)
    :far_end => true
    :unconnected(status) => status.fits(mesh, labeling, face) and not cracked.has(face)
    :cracked(partner) => cracked.get(face) is some(crack) and crack.best.partner.surface == partner
  }
}

fn Survey.add_side(
  edit self,
  mesh: Grid,
  census: Census,
  labeling: Labels,
  cracked: Cracks,
  whole: Patch,
) {
  proved require census.is_complete(mesh) and whole.is_outer(mesh) and @fits(mesh, labeling)
  proved require cracks.are_all(cracked, mesh, labeling, @limit)
  claim @fits(mesh, labeling)

  rows = entries(mesh, census, labeling, cracked, whole)
  for tile in tiling.gather(rows, whole.width()) {
    invariant @fits(mesh, labeling)

    low = whole.index_at(tile.left, tile.top)
    patch = Patch { surface: whole.surface, low, high: whole.index_at(tile.right, tile.bottom) }
    entry = rows[tile.top][tile.left]
    prove patch.is_outer(mesh) and patch.has_faces()
    prove every face: Face {
      if patch.has_face(face) { entry.fits(mesh, labeling, cracked, face) }
    }

    match entry {
      :near_end(donor, mapping) => @connections.push(Connection { patch, donor, mapping })
      :far_end => {}
      :unconnected(status) => @findings.push(Finding { patch, status })
      :cracked(partner) => {
        gathered = CrackedPatch { patch, partner, widest_gap: widest_gap(cracked, patch) }
        proof cracks_make_a_patch(mesh, labeling, @limit, cracked, gathered)
        @cracked_patches.push(gathered)
      }
    }
  }
}

fn widest_gap(cracked: Cracks, patch: Patch) -> Int {
  proved require every face: Face { cracked.has(face) or not patch.has_face(face) }
  claim every face: Face {
    if patch.has_face(face) { cracked[face].best.gap <= result }
  }

  claim any face: Face { patch.has_face(face) and cracked[face].best.gap == result }

  patch.faces().map(face => cracked[face].best.gap).max() else panic("a patch has a face")
}

// Judges each face of a side, a row at a time.
fn entries(
  mesh: Grid,
  census: Census,
  labeling: Labels,
  cracked: Cracks,
  whole: Patch,
) -> List<List<Entry>> {
  proved require census.is_complete(mesh) and whole.is_outer(mesh)
  claim result.size == whole.height() and every cells in result { cells.size == whole.width() }
  claim every face: Face {
    if whole.has_face(face) {
      result[whole.row_of(face)][whole.column_of(face)].fits(mesh, labeling, cracked, face)
    }
  }

  var rows = List<List<Entry>>()
  for row in 0..whole.height() {
    invariant rows.size == row and every done in rows { done.size == whole.width() }

    var cells = List<Entry>()
    for column in 0..whole.width() {
      invariant cells.size == column
      invariant every face: Face {
        if whole.has_face(face) and whole.row_of(face) == row and whole.column_of(face) < column {
          cells[whole.column_of(face)].fits(mesh, labeling, cracked, face)
        }
      }

      cells.push(entry_for(mesh, census, labeling, cracked, whole.face_at(column, row)))
    }

    rows.push(cells)
  }

  rows
}

fn entry_for(mesh: Grid, census: Census, labeling: Labels, cracked: Cracks, face: Face) -> Entry {
  proved require census.is_complete(mesh) and face.is_outer(mesh)
  claim result.fits(mesh, labeling, cracked, face)

  if cracked.get(face) is some(crack) { return :cracked(crack.best.partner.surface) }
  verdict = verdicts.judge(mesh, census, labeling, face)
  match take verdict {
    :unconnected(status) => :unconnected(status)
    :connected(neighbor, mapping) => {
      is_near = near_ends.is_near(face, neighbor, mapping)
      if is_near { :near_end(neighbor.surface, mapping) } else { :far_end }
    }
  }
}
