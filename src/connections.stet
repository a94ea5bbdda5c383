// A rectangle of faces that joins another, point for point.
import ./indices { Index, Mapping }
import ./surfaces { Patch, Surface }

// `mapping` takes each index of `patch` to the index of the same point on `donor`.
pub data Connection { patch: Patch, donor: Surface, mapping: Mapping }

pub fn Connection.donor_patch(self) -> Patch {
  Patch.between(@donor, @mapping.follow(@patch.low), @mapping.follow(@patch.high))
}

// The same connection, as the donor sees it.
pub fn Connection.reversed(self) -> Connection {
  Connection { patch: @donor_patch(), donor: @patch.surface, mapping: @mapping.inverse() }
}

pub proof fn there_and_back(connection: Connection, index: Index) {
  claim connection.reversed().mapping.follow(connection.mapping.follow(index)) == index
  claim connection.mapping.follow(connection.reversed().mapping.follow(index)) == index
}

pub proof fn stays_in_range(connection: Connection, index: Index) {
  claim if connection.donor_patch() returns target
      and connection.mapping.follow(index) returns image {
    connection.patch.has(index) == target.has(image)
  }
}

pub proof fn reversing_twice_changes_nothing(connection: Connection) {
  claim connection.reversed().reversed() == connection
}
