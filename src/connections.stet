// A rectangle of faces that joins another, point for point.
part proofs/connections

import ./grid { Grid }
import ./indices { ExactIndex, Index, Mapping }
import ./labels { Labels }
import ./surfaces { Face, Patch, Surface }
import ./verdicts { Verdict }

// `mapping` takes each index of `patch` to the index of the same point on `donor`.
pub data Connection { patch: Patch, donor: Surface, mapping: Mapping }

// Whether the patch lies on its side, and the rules connect each of its faces in just this way.
pub spec fn Connection.fits(self, mesh: Grid, labeling: Labels) -> Bool {
  @patch.is_outer(mesh) and @patch.has_faces() and every face: Face {
    if @patch.has_face(face) { verdicts.connects_to(mesh, labeling, face, @donor, @mapping) }
  }
}

pub spec fn Connection.is_reverse_of(self, there: Connection) -> Bool {
  @donor == there.patch.surface
    and @patch.surface == there.donor
    and @mapping.is_inverse_of(there.mapping)
    and @patch.is_between(
      there.mapping.image(there.patch.low.exact()),
      there.mapping.image(there.patch.high.exact()),
    )
}

pub fn Connection.donor_patch(self) -> Patch {
  Patch.between(@donor, @mapping.follow(@patch.low), @mapping.follow(@patch.high))
}

// The same connection, as the donor sees it.
pub fn Connection.reversed(self) -> Connection {
  claim result.is_reverse_of(self)

  Connection { patch: @donor_patch(), donor: @patch.surface, mapping: @mapping.inverse() }
}

pub proof fn there_and_back(connection: Connection, index: Index) {
  claim connection.reversed().mapping.follow(connection.mapping.follow(index)) == index
  claim connection.mapping.follow(connection.reversed().mapping.follow(index)) == index
}

pub proof fn stays_in_range(connection: Connection, index: Index) {
  claim if connection.donor_patch() returns target
      and connection.mapping.follow(index) returns image {
    connection.patch.has(index) == target.has(image)
  }
}

pub proof fn reversing_twice_changes_nothing(connection: Connection) {
  claim connection.reversed().reversed() == connection
}
