// What the claim on an index's contents says about one point.

part of lookup

pub proof fn a_point_has_a_leaf(contents: Contents, point: Point) {
  spec tree = contents.tree
  spec leaf = tree.leaf_of(tree.root.offset_of(point))

  claim tree.ends_in_zeros() and tree.is_whole()
  claim if tree.root.holds(point) {
    contents.has_leaf(tree.start_at(leaf), leaf.scale, point)
  } else {
    is_answer([], contents.given, point)
  }
}

// A leaf is right for all of its cell, so a point can use the one that a neighbor was led to.
pub proof fn a_near_leaf_will_do(contents: Contents, leaf: Place, point: Point) {
  spec (tree, root) = (contents.tree, contents.tree.root)

  require tree.is_leaf_near(leaf, point)

  claim root.holds(point) and contents.has_leaf(tree.start_at(leaf), leaf.scale, point)

  unfold tree.is_leaf_near(leaf, point)
  prove every known: Point {
    if root.holds(known)
        and leaf == tree.leaf_of(root.offset_of(known))
        and root.offset_of(point).apart(root.offset_of(known)) >> leaf.scale == 0 {
      root.holds(point) and contents.has_leaf(tree.start_at(leaf), leaf.scale, point)
    }
  } by {
    a_point_has_a_leaf(contents, known)
    drawn = Sketch.at(tree.bytes, tree.start_at(leaf))
    unfold contents.tables().is_leaf_at(root, drawn, leaf.scale, known)
    laws.near_offsets_share_a_cell(root, known, point, leaf.scale)
  }
}
