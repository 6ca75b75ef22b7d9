// Why the leaves that the builder writes are right in the finished index.

part of building

// Whether a leaf with these runs and covering reserves would be exact, and within the limits.
spec fn Placement.allows(
  self,
  runs: [Run],
  covered_by: [Match],
  cell: Cell,
  outlines: Outlines,
) -> Bool {
  are_exact(runs, covered_by, cell, outlines) and @tables.is_small(cell, edge_total(runs))
}

proof fn the_runs_are_right(
  placement: Placement,
  outlines: Outlines,
  runs: [Run],
  covered_by: [Match],
  covering: Span,
  cell: Cell,
) {
  spec tables = placement.tables

  require are_exact(runs, covered_by, cell, outlines), placement.is_list(covering, covered_by)
  require tables.vertices == outlines.vertices,
    tables.given == outlines.given,
    outlines.lists.is_prefix_of(tables.lists)

  claim tables.are_runs(runs, placement.move.list(covering), cell)
  claim every run in runs { run.reserves.start < outlines.lists.size }
}

proof fn the_covering_reserves_exist(
  outlines: Outlines,
  runs: [Run],
  covered_by: [Match],
  cell: Cell,
) {
  require are_exact(runs, covered_by, cell, outlines)
  claim matching.is_plain(covered_by)
    and are_in_cell(runs, cell, outlines.vertices, outlines.lists)
    and are_closed(runs)
  claim every found in covered_by { found.reserve < outlines.given.size } by {
    probe = Probe {
      vertices: outlines.vertices,
      table: outlines.lists,
      cell,
      point: cell.corner,
      reserve: found.reserve,
    }

    prove probe.is_in(cell, outlines.vertices, outlines.lists)
    unfold exact.verdict(outlines.given, cell.corner, found.reserve)
  }

  unfold are_exact(runs, covered_by, cell, outlines)
}

proof fn a_listed_leaf_is_right(
  placement: Placement,
  outlines: Outlines,
  runs: [Run],
  covered_by: [Match],
  spans: Listed,
  node: Node,
) {
  spec tables = placement.tables

  require placement.allows(runs, covered_by, node.cell, outlines),
    placement.is_list(spans.covering, covered_by)
  require tables.vertices == outlines.vertices,
    tables.given == outlines.given,
    outlines.lists.is_prefix_of(tables.lists)
  require tables.runs.size <= u32.max_value(),
    spans.runs.count == runs.size,
    has_at(tables.runs, runs, spans.runs.start + placement.move.runs_by)
  require node.bytes.size >= listed.size,
    listed.is_listed(node.bytes),
    Listed.read(node.bytes) == spans

  claim placement.is_leaf(node)

  unfold placement.is_leaf(node)
}

proof fn a_sketch_is_right(
  placement: Placement,
  outlines: Outlines,
  drawing: Drawing,
  covered_by: [Match],
  node: Node,
) {
  spec (tables, move) = (placement.tables, placement.move)

  require placement.allows(drawing.runs, covered_by, node.cell, outlines),
    placement.is_list(drawing.covering, covered_by)
  require tables.vertices == outlines.vertices,
    tables.given == outlines.given,
    outlines.lists.is_prefix_of(tables.lists)
  require move.first_moved == outlines.lists.size, node.bytes.size <= max_leaf_size
  require drawing.cell == node.cell, drawing.is_in(node.bytes, tables.vertices)
  require drawing.unions.is_empty()
    or placement.are_unions(drawing.unions, drawing.covering, drawing.runs, drawing.runs.size)

  claim placement.is_leaf(node)

  the_runs_are_right(placement, outlines, drawing.runs, covered_by, drawing.covering, node.cell)
  sketch.a_drawing_is_not_listed(drawing, node.bytes, tables.vertices)

  prove every moved: List<u8> {
    every leaf: Sketch {
      if move.leads(node.bytes, moved) and moved.is_prefix_of(leaf.bytes) {
        tables.is_leaf(leaf, node.cell)
      }
    }
  } by {
    sketch.a_drawing_is_moved(drawing, node.bytes, moved, leaf.bytes, move, tables.vertices)
    a_drawn_leaf_is_right(tables, leaf, drawing.moved(move))
  }
}

proof fn a_drawn_leaf_is_right(tables: Tables, leaf: Sketch, drawing: Drawing) {
  require drawing.is_in(leaf.bytes, tables.vertices), drawing.has_lists(tables.lists)
  require tables.are_runs(drawing.runs, drawing.covering, drawing.cell),
    tables.is_small(drawing.cell, edge_total(drawing.runs))
  claim tables.is_leaf(leaf, drawing.cell)

  sketch.a_sketch_has_its_runs(leaf, drawing, tables.vertices, tables.lists)
  prove every probe: Probe {
    if probe.is_in(drawing.cell, tables.vertices, tables.lists) {
      leaf.verdict(probe) == tables.verdict(probe)
    }
  } by {
    sketch.a_sketch_reads_as_its_runs(leaf, drawing, tables.vertices, probe)
  }
}

// Whether there's a union for each polygon of the first `count` runs.
spec fn Placement.are_unions(
  self,
  unions: [Span],
  covering: Span,
  runs: [Run],
  count: Int,
) -> Bool {
  count <= runs.size and every number in 0..count {
    polygon = polygon_count(runs, number)
    if runs[number].ends is :polygon {
      polygon < unions.size and @is_union(unions[polygon], covering, runs[number].reserves)
    }
  }
}

// The tiles are right in the tables that they were joined into, and so each point has its leaf.
proof fn the_index_is_exact(
  tables: Tables,
  tree: CellTree,
  outlines: Outlines,
  tiles: [BuiltTile],
  moves: [Move],
) {
  require tables.root_scale == tree.root.scale
  require outlines.is_valid(),
    outlines.is_within(tree.root),
    tree.ends_in_zeros(),
    moves.size == tiles.size,
    tables.given == outlines.given
  require are_tiles_within(tiles, tree.root, outlines, tables.options, tree.root.scale)
  require every i, tile in tiles {
    Placement { tables, move: moves[i] }.has(outlines, tile.lists, tile.runs)
  }

  require every point: Point {
    if tree.root.holds(point) {
      any i, tile in tiles {
        any leaf in tile.subtree.leaves { tree.leads_to(leaf, moves[i], point) }
      }
    }
  }

  claim tables.is_exact(tree)

  prove every point: Point {
    if not tree.root.holds(point) { exact.is_answer([], outlines.given, point) }
  } by {
    nothing_is_off_the_map(outlines, tree.root, point)
  }

  prove every point: Point {
    every i, tile in tiles {
      every node in tile.subtree.leaves {
        leaf = tree.leaf_of(tree.root.offset_of(point))
        if tree.root.holds(point) and tree.leads_to(node, moves[i], point) {
          tree.can_descend(tree.root.offset_of(point))
            and tables.has_leaf(tree, tree.start_at(leaf), leaf.scale, point)
        }
      }
    }
  } by {
    a_placed_leaf_is_found(tables, tree, moves[i], node, point)
  }
}

proof fn a_placed_leaf_is_found(
  tables: Tables,
  tree: CellTree,
  move: Move,
  node: Node,
  point: Point,
) {
  spec placement = Placement { tables, move }
  spec leaf = tree.leaf_of(tree.root.offset_of(point))

  require tree.root.holds(point), tree.leads_to(node, move, point), placement.is_leaf(node)

  claim tree.can_descend(tree.root.offset_of(point))
    and tables.has_leaf(tree, tree.start_at(leaf), leaf.scale, point)

  unfold placement.is_leaf(node)
}

proof fn nothing_is_off_the_map(outlines: Outlines, root: Cell, point: Point) {
  require outlines.is_valid(), outlines.is_within(root), not root.holds(point)
  claim exact.is_answer([], outlines.given, point)

  prove every reserve: u32 {
    outlines.verdict(outlines.shapes, point, reserve) == verdicts.verdict([], reserve)
  } by {
    prove every shape in outlines.shapes {
      outlines.shape_verdict(shape, point, reserve) == verdicts.verdict([], reserve)
    } by {
      a_shape_is_in_its_bounds(outlines, shape, point, reserve)
    }
  }
}
