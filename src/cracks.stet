// Finds the loose faces that miss each other by a small gap.
import ./gaps
import ./grid { Grid }
import ./labels { Labels }
import ./matching { Census, Placement }
import ./nearby { Finder }
import ./surfaces { Face }

// The widest gap that counts as a crack. Without one, nothing does.
pub type Limit = Int where it >= 1

// One way to lay a face on another.
pub data Pairing { partner: Face, placement: Placement, gap: Int }

// A cracked face's best pairing, and another with the same gap if there is one.
pub data Crack { best: Pairing, rival: Pairing? }

pub type Cracks = Map<Face, Crack>

// The rules below only speak of the grid and its labels, and not of how partners are found.

pub spec fn is_loose(mesh: Grid, labeling: Labels, face: Face) -> Bool {
  opaque

  matching.is_real(mesh, face)
    and matching.is_alone(mesh, face)
    and labeling.of(face) is not :several(_, _)
}

spec fn face_each_other(mesh: Grid, labeling: Labels, face: Face, other: Face) -> Bool {
  opaque

  not face.shares_cell(other)
    and face.cell_shape(mesh).exact_contact(other.cell_shape(mesh)) == :opposite
    and other.cell_shape(mesh).exact_contact(face.cell_shape(mesh)) == :opposite
    and not (labeling.of(face).is_thin() and labeling.of(other).is_thin())
}

spec fn Pairing.measures(self, mesh: Grid, face: Face) -> Bool {
  opaque

  @gap == gaps.exact_gap(face.shape(mesh), @partner.shape(mesh), @placement)
}

pub spec fn Pairing.is_crack(
  self,
  mesh: Grid,
  labeling: Labels,
  limit: Limit?,
  face: Face,
) -> Bool {
  is_loose(mesh, labeling, face)
    and is_loose(mesh, labeling, @partner)
    and face_each_other(mesh, labeling, face, @partner)
    and @measures(mesh, face)
    and limit is some(widest)
    and @gap <= widest
}

pub spec fn is_cracked(mesh: Grid, labeling: Labels, limit: Limit?, face: Face) -> Bool {
  any pairing: Pairing { pairing.is_crack(mesh, labeling, limit, face) }
}

// The least gap wins, then the lowest block, and then the first side.
spec fn Pairing.beats(self, other: Pairing) -> Bool {
  (mine, theirs) = (@partner.surface, other.partner.surface)
  if @gap != other.gap { return @gap < other.gap }
  if mine.block != theirs.block { return mine.block < theirs.block }
  Int(mine.side) < Int(theirs.side)
}

pub spec fn Pairing.is_best(self, mesh: Grid, labeling: Labels, limit: Limit?, face: Face) -> Bool {
  @is_crack(mesh, labeling, limit, face) and every other: Pairing {
    not (other.is_crack(mesh, labeling, limit, face) and other.beats(self))
  }
}

pub spec fn Pairing.ties(self, other: Pairing) -> Bool { self != other and @gap == other.gap }

pub spec fn Crack.fits(self, mesh: Grid, labeling: Labels, limit: Limit?, face: Face) -> Bool {
  @best.is_best(mesh, labeling, limit, face)
    and if @rival is some(rival) {
      rival.is_crack(mesh, labeling, limit, face) and rival.ties(@best)
    } else {
      every other: Pairing {
        not (other.is_crack(mesh, labeling, limit, face) and other.ties(@best))
      }
    }
}

// Whether no crack is missed, and none is made up.
pub spec fn are_all(found: Cracks, mesh: Grid, labeling: Labels, limit: Limit?) -> Bool {
  every face: Face {
    if found.get(face) is some(crack) {
      crack.fits(mesh, labeling, limit, face)
    } else {
      not is_cracked(mesh, labeling, limit, face)
    }
  }
}

pub fn find(mesh: Grid, census: Census, labeling: Labels, limit: Limit?) -> Cracks {
  proved require census.is_complete(mesh)
  claim are_all(result, mesh, labeling, limit)

  widest = limit else return Map()
  loose = loose_faces(mesh, census, labeling)
  finder = Finder(loose.map(face => face.quad(mesh)))
  var found: Cracks = Map()
  for done, next in loose {
    // Every crack so far is a true one, and none has been passed over.
    invariant every face, crack in found { crack.fits(mesh, labeling, limit, face) }
    invariant every face in loose[..done] {
      found.has(face) or not is_cracked(mesh, labeling, limit, face)
    }

    others = candidates(finder, mesh, loose, next, widest)
    if crack_of(mesh, labeling, widest, next, others) is some(crack) { found[next] = crack }
  }

  found
}

fn candidates(finder: Finder, mesh: Grid, loose: [Face], face: Face, limit: Limit) -> List<Face> {
  proved require every number, other in loose { finder.holds(number, other.shape(mesh)) }
  claim every other in result { loose.has(other) }
  claim every other in loose {
    if gaps.are_within(face.shape(mesh), other.shape(mesh), limit) { result.has(other) }
  }

  finder.near(face.quad(mesh), limit).map(number => loose[number])
}

fn loose_faces(mesh: Grid, census: Census, labeling: Labels) -> List<Face> {
  proved require census.is_complete(mesh)
  claim every face: Face { result.has(face) == is_loose(mesh, labeling, face) }

  census.loners(mesh).filter(face => labeling.of(face) is not :several(_, _))
}

fn crack_of(mesh: Grid, labeling: Labels, limit: Limit, face: Face, others: [Face]) -> Crack? {
  proved require is_loose(mesh, labeling, face)
    and every other in others { is_loose(mesh, labeling, other) }
  proved require every pairing: Pairing {
    if pairing.is_crack(mesh, labeling, limit, face) { others.has(pairing.partner) }
  }

  claim if result is some(crack) {
    crack.fits(mesh, labeling, limit, face)
  } else {
    not is_cracked(mesh, labeling, limit, face)
  }

  var pairings = List<Pairing>()
  for done, other in others {
    invariant every pairing: Pairing {
      pairings.has(pairing)
        == (others[..done].has(pairing.partner) and pairing.is_crack(mesh, labeling, limit, face))
    }

    if may_crack(mesh, labeling, face, other) {
      pairings.append(close_pairings(mesh, limit, face, other))
    }
  }

  best = try pairings.min_by(
    each => (each.gap, each.partner.surface.block, Int(each.partner.surface.side))
  )
  Crack { best, rival: pairings.first_where(each => each.gap == best.gap and each != best) }
}

fn may_crack(mesh: Grid, labeling: Labels, face: Face, other: Face) -> Bool {
  proved require face.is_outer(mesh) and other.is_outer(mesh)
  claim result == face_each_other(mesh, labeling, face, other)

  if face.has_same_cell(other, mesh) { return false }
  (here, there) = (face.cell(mesh), other.cell(mesh))
  here.contact(there) == :opposite
    and there.contact(here) == :opposite
    and not (labeling.of(face).is_thin() and labeling.of(other).is_thin())
}

fn close_pairings(mesh: Grid, limit: Limit, face: Face, partner: Face) -> List<Pairing> {
  claim every pairing: Pairing {
    result.has(pairing)
      == (pairing.partner == partner and pairing.measures(mesh, face) and pairing.gap <= limit)
  }

  (here, there) = (face.quad(mesh), partner.quad(mesh))
  Placement.all.filter_map(placement => {
    gap = gaps.between(here, there, placement)
    if gap <= limit { Pairing { partner, placement, gap: Int(gap) } } else { none }
  })
}

// A crack is never seen from only one side.
pub proof fn partner_is_cracked(
  mesh: Grid,
  labeling: Labels,
  limit: Limit,
  face: Face,
  there: Pairing,
) {
  require there.is_crack(mesh, labeling, limit, face)
  claim is_cracked(mesh, labeling, limit, there.partner)

  gaps.closeness_is_mutual(face.shape(mesh), there.partner.shape(mesh), there.placement)
  back = Pairing { partner: face, placement: there.placement.undone(), gap: there.gap }
  prove back.is_crack(mesh, labeling, limit, there.partner)
}
