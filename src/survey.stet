// Accounts for every outer face of a grid, in rectangular patches.
import ./audit
import ./connections { Connection }
import ./grid { Grid }
import ./indices { Index, Mapping }
import ./labels { Labels }
import ./matching { Census }
import ./surfaces { Face, Patch, Surface }
import ./tiling
import ./verdicts { Status, Verdict }

// A patch that isn't connected.
pub data Finding { patch: Patch, status: Status }

// Each connection is listed once, and accounts for the faces at both of its ends.
pub data Survey { connections: List<Connection>, findings: List<Finding> }

pub fn Survey.new(mesh: Grid, labeling: Labels) -> Survey {
  claim result.passes_audit(mesh)

  survey = gather(mesh, labeling)
  if not survey.passes_audit(mesh) { panic("the patches that were found don't fit the grid") }
  survey
}

fn Survey.passes_audit(self, mesh: Grid) -> Bool {
  ends = @connections + @connections.map(connection => connection.reversed())
  patches = ends.map(end => end.patch) + @findings.map(finding => finding.patch)
  audit.covers_each_face_once(mesh, patches) and ends.all(end => audit.points_agree(mesh, end))
}

fn gather(mesh: Grid, labeling: Labels) -> Survey {
  census = Census(mesh)
  var survey = Survey { connections: [], findings: [] }
  for surface in surfaces.all(mesh) {
    whole = surface.whole(mesh)
    rows = List.filled_by(whole.height(), row => {
      List.filled_by(whole.width(), column => {
        face = whole.face_at(column, row)
        entry_for(face, verdicts.judge(mesh, census, labeling, face))
      })
    })

    for tile in tiling.gather(rows, whole.width()) {
      low = whole.index_at(tile.left, tile.top)
      patch = Patch { surface, low, high: whole.index_at(tile.right, tile.bottom) }
      match rows[tile.top][tile.left] {
        :near_end(donor, mapping) => survey.connections.push(Connection { patch, donor, mapping })
        :far_end => {}
        :unconnected(status) => survey.findings.push(Finding { patch, status })
      }
    }
  }

  Survey { connections: rejoined(survey.connections), findings: survey.findings }
}

// If two rectangles in the same rows of a side meet by a half turn, the first rows of both count as
// near ends. This makes them one connection again, by extending the first over the second's far
// end.
fn rejoined(parts: [Connection]) -> List<Connection> {
  var joined = List<Connection>(), by_last_edge = Map<Connection, Int>()
  for part in parts {
    if part.donor == part.patch.surface {
      far = part.reversed()
      if by_last_edge.swap_remove(Connection { ..far, patch: far.patch.first_edge() }) is some(at) {
        joined[at].patch.high = far.patch.high
        continue
      }

      by_last_edge[Connection { ..part, patch: part.patch.last_edge() }] = joined.size
    }

    joined.push(part)
  }

  joined
}

pub fn Survey.has_faults(self) -> Bool { @findings.any(finding => finding.status is :faulty(_)) }

// Faces with equal entries are gathered together. Only a connection's near end is gathered, and its
// far end is the image of that, because two ends gathered apart could be cut up differently.
type Entry = near_end(donor: Surface, mapping: Mapping) | far_end | unconnected(Status)

fn entry_for(face: Face, take verdict: Verdict) -> Entry {
  match take verdict {
    :unconnected(status) => :unconnected(status)
    :connected(neighbor, mapping) => {
      is_near = rank(face, mapping) < rank(neighbor, mapping.inverse())
      if is_near { :near_end(neighbor.surface, mapping) } else { :far_end }
    }
  }
}

// Where a side meets itself, the mapping counts before the position, so that a whole patch is at
// the same end. The position only decides for a mapping that's its own inverse, such as a fold.
fn rank(face: Face, mapping: Mapping) -> [Int; 8] {
  image = mapping.follow(Index { i: 0, j: 0, k: 0 })
  low = face.low
  [face.surface.block, Int(face.surface.side), image.i, image.j, image.k, low.k, low.j, low.i]
}
