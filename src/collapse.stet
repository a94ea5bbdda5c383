// Finds a block that has shrunk until every one of its outer faces is collapsed.
import ./grid { Grid }
import ./surfaces { Face, Side, Surface }

spec fn is_degenerate(mesh: Grid, block: Int) -> Bool {
  every face: Face {
    if face.surface.block == block and face.is_outer(mesh) { face.shape(mesh).is_degenerate() }
  }
}

pub spec fn has_collapsed_block(mesh: Grid) -> Bool {
  any block in 1..=mesh.blocks.size { is_degenerate(mesh, block) }
}

pub fn first_collapsed_block(mesh: Grid) -> Int? {
  claim (result is not none) == has_collapsed_block(mesh)
  claim if result is some(block) {
    1 <= block <= mesh.blocks.size
      and is_degenerate(mesh, block)
      and every lower in 1..block { not is_degenerate(mesh, lower) }
  }

  for block in 1..=mesh.blocks.size {
    if is_collapsed(mesh, block) { return block }
  }

  none
}

fn is_collapsed(mesh: Grid, block: Int) -> Bool {
  claim result == is_degenerate(mesh, block)

  Side.all.all(side => {
    Surface { block, side }.whole(mesh).faces().all(face => face.quad(mesh).is_collapsed())
  })
}
