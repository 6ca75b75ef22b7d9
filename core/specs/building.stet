// What a tile that's being built promises about its leaves, wherever its lists and runs end up.

part of building

// Whether rule 4 in NOTES.md says that splitting stops at a cell.
spec fn Options.is_limit(
  self,
  cell: Cell,
  depth: Int,
  clipped: Clipped,
  outlines: Outlines,
) -> Bool {
  most_start_inside = 2 * clipped.starts_in(cell, outlines.vertices) > clipped.edge_total()
  cell.scale == 0 or depth >= @max_depth or (depth >= @long_edge_depth and not most_start_inside)
}

// The finished index's tables, and how far one tile's spans were moved in them.
spec data Placement { tables: Tables, move: Move }

// Whether the tables are for these outlines, and have a tile's lists and runs where it says.
spec fn Placement.has(self, outlines: Outlines, new_lists: [Match], new_runs: [Run]) -> Bool {
  @tables.vertices == outlines.vertices
    and @tables.given == outlines.given
    and outlines.lists.is_prefix_of(@tables.lists)
    and @move.first_moved == outlines.lists.size
    and max(@tables.lists.size, @tables.runs.size) <= u32.max_value()
    and has_at(@tables.lists, new_lists, @move.first_moved + @move.lists_by)
    and has_at(@tables.runs, new_runs, @move.runs_by)
}

// Whether a leaf's bytes will be right once they're moved, whatever comes after them.
spec fn Placement.is_leaf(self, node: Node) -> Bool {
  opaque

  every moved: List<u8> {
    every leaf: Sketch {
      if @move.leads(node.bytes, moved) and moved.is_prefix_of(leaf.bytes) {
        @tables.is_leaf(leaf, node.cell)
      }
    }
  }
}

// Whether a list will be the union of a cell's covering reserves and a polygon's.
spec fn Placement.is_union(self, list: Span, covering: Span, reserves: Span) -> Bool {
  opaque

  list.count <= covering.count + reserves.count
    and lists.is_union(@tables.lists, @move.list(list), @move.list(covering), reserves)
}

// Whether a span will be of just these reserves.
spec fn Placement.is_list(self, list: Span, matches: [Match]) -> Bool {
  lists.is_list(@tables.lists, @move.list(list))
    and lists.list_at(@tables.lists, @move.list(list)) == matches
}

spec fn Builder.is_placed(self, placement: Placement, outlines: Outlines) -> Bool {
  outlines.has_table()
    and @lists.table_size == outlines.lists.size
    and placement.tables.options == @options
    and placement.has(outlines, @lists.items(), @listed_runs.items)
}

// Whether it has all of the lists and runs that it had before, where they were.
spec fn Builder.keeps(self, before: Builder) -> Bool {
  @options == before.options
    and @draft.cell == before.draft.cell
    and @lists.table_size == before.lists.table_size
    and before.lists.items().is_prefix_of(@lists.items())
    and before.listed_runs.items.is_prefix_of(@listed_runs.items)
}

spec fn Builder.has_unions(self, placement: Placement) -> Bool {
  every key, list in @known_unions { placement.is_union(list, key.0, key.1) }
}

spec fn Builder.is_right(self, placement: Placement) -> Bool {
  @has_unions(placement) and every leaf in @draft.leaves { placement.is_leaf(leaf) }
}

spec fn BuiltTile.is_right(self, outlines: Outlines, options: Options, root_scale: Int) -> Bool {
  opaque

  every placement: Placement {
    if outlines.has_table()
        and placement.has(outlines, @lists, @runs)
        and placement.tables.options == options
        and placement.tables.root_scale == root_scale {
      every leaf in @subtree.leaves { placement.is_leaf(leaf) }
    }
  }
}

// Whether it has just these tiles, with the lists and runs of each where its move says.
spec fn Joined.has(self, tiles: [BuiltTile], shape_lists: [Match]) -> Bool {
  @moves.size == tiles.size
    and @subtrees.size == tiles.size
    and shape_lists.is_prefix_of(@table)
    and every i, tile in tiles {
      @subtrees[i] == tile.subtree
        and @moves[i].first_moved == shape_lists.size
        and has_at(@table, tile.lists, shape_lists.size + @moves[i].lists_by)
        and has_at(@all_runs, tile.runs, @moves[i].runs_by)
    }
}

// Whether some tiles make up a cell, and are right.
spec fn are_tiles(
  tiles: [BuiltTile],
  cell: Cell,
  outlines: Outlines,
  options: Options,
  root_scale: Int,
) -> Bool {
  are_tiles_within(tiles, cell, outlines, options, root_scale) and every point: Point {
    if cell.holds(point) { have_point(tiles, point) }
  }
}

spec fn are_tiles_within(
  tiles: [BuiltTile],
  cell: Cell,
  outlines: Outlines,
  options: Options,
  root_scale: Int,
) -> Bool {
  every tile in tiles {
    tile.subtree.is_sound()
      and cell.has_subcell(tile.subtree.cell)
      and tile.is_right(outlines, options, root_scale)
  }
}

spec fn have_point(tiles: [BuiltTile], point: Point) -> Bool {
  any tile in tiles { tile.subtree.cell.holds(point) }
}
