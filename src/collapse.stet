// Finds a block that has shrunk until every one of its outer faces is collapsed.
import ./grid { Grid }
import ./surfaces { Face }

spec fn is_degenerate(mesh: Grid, block: Int) -> Bool {
  every face: Face {
    if face.surface.block == block and face.is_outer(mesh) { face.shape(mesh).is_degenerate() }
  }
}

pub spec fn has_collapsed_block(mesh: Grid) -> Bool {
  any block in 1..=mesh.blocks.size { is_degenerate(mesh, block) }
}
