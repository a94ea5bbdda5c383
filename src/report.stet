// Writes a survey as text. Every line is a patch, a blank, or a comment that starts with #.
// It also words the reason why a weld is refused.
import unicode
import ./connections { Connection }
import ./indices { Axis, Index }
import ./surfaces { Face, Patch, Surface }
import ./survey { Finding, CrackedPatch, Survey }
import ./verdicts { Status, Verdict }
import ./welding { Refusal }

// The kinds of face, in the order that they're listed and counted. The faults come last, where a
// terminal leaves them in sight.
table Kind         | word: Str          | needs_gap: Bool {
  connected        | "connected"        | false
  labeled          | "labeled"          | false
  collapsed        | "collapsed"        | false
  unmatched        | "unmatched"        | false
  multiply_claimed | "multiply-claimed" | false
  cracked          | "cracked"          | true
}

// What the report says of a patch that isn't connected.
data Listing { kind: Kind, patch: Patch, note: Text? }

pub fn text(found: Survey) -> Text {
  listings = list_unconnected(found)
  last_line = summary(found.connections, listings, has_gap: found.limit is not none)
  var sections = List<Text>()
  if not found.connections.is_empty() { sections.push(connection_table(found.connections)) }
  if not listings.is_empty() { sections.push(unconnected_table(listings)) }
  sections.push(last_line)
  sections.join("\n")
}

// Each connection has a row for the way there, and then one for the way back.
fn connection_table(connections: [Connection]) -> Text {
  var rows: List<List<Text>> = [headings("block side i j k faces donor side i j k transform")]
  for connection in connections {
    rows.push(connection_row(connection))
    rows.push(connection_row(connection.reversed()))
  }

  unicode.format_table(rows, [])
}

// The donor's range starts at the image of the patch's first point, so it may run backward.
fn connection_row(connection: Connection) -> List<Text> {
  Connection { patch, donor, mapping } = connection
  var row = patch_cells(:connected, patch)
  row.append(range_cells(donor, mapping.follow(patch.low), mapping.follow(patch.high)))
  directions = Axis.all.map(axis => mapping.transform.of_axis(axis))
  row.push(directions.map(to => "{if to.is_reversed { "-" } else { "+" }}{to.axis.name}").join(" "))
  row
}

fn unconnected_table(take listings: List<Listing>) -> Text {
  var rows: List<List<Text>> = [headings("block side i j k faces note")]
  for listing in take listings {
    var row = patch_cells(listing.kind, listing.patch)
    if take listing.note is some(words) { row.push(words) }
    rows.push(row)
  }

  unicode.format_table(rows, [])
}

fn list_unconnected(found: Survey) -> List<Listing> {
  var listings = found.findings.map(list_finding) + found.cracked_patches.map(list_cracked)
  listings.sort_by_int(listing => Int(listing.kind))
  listings
}

fn list_finding(finding: Finding) -> Listing {
  Listing { kind: kind_of(finding.status), patch: finding.patch, note: note(finding.status) }
}

fn list_cracked(cracked: CrackedPatch) -> Listing {
  CrackedPatch { patch, partner, widest_gap } = cracked
  Listing { kind: :cracked, patch, note: "misses {named(partner)} by {widest_gap}" }
}

fn kind_of(status: Status) -> Kind {
  // A fault is never listed as a sound face, or a sound face as a fault.
  claim (result.word is "unmatched" | "multiply-claimed") == (status is :faulty(_))
  claim (result.word is "labeled" | "collapsed") == (status is not :faulty(_))

  match status {
    :labeled(_) => :labeled
    :collapsed => :collapsed
    :faulty(:unmatched | :twisted(_)) => :unmatched
    :faulty(:crowded(_, _) | :two_labels(_, _) | :label_on_join(_, _)) => :multiply_claimed
    :faulty(:overlap(_) | :flat_cell(_)) => :multiply_claimed
  }
}

fn note(status: Status) -> Text? {
  match status {
    :labeled(name) => name
    :collapsed | :faulty(:unmatched) => none
    :faulty(:twisted(neighbor)) => "has the corners of {named(neighbor)}, but not its edges"
    :faulty(:crowded(first, count)) =>
      "meets {named(first)} and {(count - 1).with_noun("other", "others")}"
    :faulty(:two_labels(first, second)) => if first == second {
      "is labeled {first} both with and without thin"
    } else {
      "is labeled both {first} and {second}"
    }
    :faulty(:label_on_join(name, neighbor)) => "meets {named(neighbor)} across the label {name}"
    :faulty(:overlap(neighbor)) => "overlaps {named(neighbor)}"
    :faulty(:flat_cell(neighbor)) => "meets {named(neighbor)} at a flat cell"
  }
}

fn named(surface: Surface) -> Text { "block {surface.block} {surface.side.name}" }

fn summary(connections: [Connection], listings: [Listing], has_gap: Bool) -> Text {
  var counts = List.filled(Kind.all.size, 0)
  counts[Int(Kind.connected)] = 2 * connections.sum(connection => connection.patch.face_count())
  for listing in listings { counts[Int(listing.kind)] += listing.patch.face_count() }

  kinds = Kind.all.filter(kind => has_gap or not kind.needs_gap)
  parts = kinds.map(kind => "{counts[Int(kind)]} {kind.word}")
  "# {counts.sum()} outer faces: {parts.join(", ")}\n"
}

fn headings(names: Str) -> List<Text> { "# {names}".words().map(name => "{name}") }

fn patch_cells(kind: Kind, patch: Patch) -> List<Text> {
  var cells: List<Text> = [kind.word]
  cells.append(range_cells(patch.surface, patch.low, patch.high))
  cells.push("{patch.face_count()}")
  cells
}

fn range_cells(surface: Surface, from: Index, to: Index) -> List<Text> {
  var cells: List<Text> = ["{surface.block}", surface.side.name]
  for axis in Axis.all { cells.push("{from.along(axis)}:{to.along(axis)}") }
  cells
}

pub fn reason(refusal: Refusal) -> Text {
  match refusal {
    :tied_partners(face) => "the gap of {located(face)} is tied between two partners"
    :tied_pairings(face) => "the gap of {located(face)} is tied between two pairings"
    :too_far(point) => "block {point.block}'s point {spelled(point.index)} "
      + "would move by {point.distance}, which is over --gap"
    :left_open(face, after) =>
      "{located(face)} wouldn't be connected to its partner, but would be {described(after)}"
    :changed(face, before, after) =>
      "{located(face)} would change from {described(before)} to {described(after)}"
    :spoiled_edge(block, edge) =>
      "block {block}'s edge from {spelled(edge.low)} to {spelled(edge.high())} "
        + "would shrink to a point, or turn by a right angle or more"
    :collapsed_block(block) => "every outer face of block {block} would be collapsed"
  }
}

fn spelled(index: Index) -> Text { "{index.i} {index.j} {index.k}" }

fn located(face: Face) -> Text {
  "block " + range_cells(face.surface, face.low, face.corners()[2]).join(" ")
}

fn described(verdict: Verdict) -> Text {
  :unconnected(status) = verdict else return "connected"
  kind = kind_of(status).word
  if note(status) is some(words) { "{kind} ({words})" } else { kind }
}
