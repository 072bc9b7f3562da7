// Draws the island in text.
import ./island { Island, Region, Shore, Site }

type Grid = List<List<Ascii>>

pub fn draw(land: Island) -> Text {
  var grid: Grid = List.filled(island.depth, List<Ascii>.filled(island.width, ' '))
  for column, shore in land.shores {
    is_border = Region.all[1..].any(region => region.first_column() == column)
    for row in shore.north..=shore.south {
      grid[row][column] = if is_border { ':' } else { '.' }
    }
  }

  // The numbers go on last, so that no neighbour's slopes can hide one.
  for site in land.sites { draw_feature(edit grid, site, land.shores[site.column]) }

  var rows = grid.map(cells => "{cells.as_str()}")
  for site in land.sites {
    label = "{site.number}"
    row = rows[site.row]
    rows[site.row] = "{row[..site.column]}{label}{row[site.column + label.size..]}"
  }

  drawn = rows.filter(row => not row.is_blank()).map(row => "{row.trim_end()}\n")
  "{heading()}\n\n{drawn.join("")}\n{key}"
}

const key = "  ^ hill   | creek   = landing   \" marsh   + point   North is up."

fn heading() -> Text {
  var line = ""
  for region in Region.all {
    line = line.pad_end(region.first_column() + 4) + region.title
  }

  line
}

fn draw_feature(edit grid: Grid, site: Site, shore: Shore) {
  is_northern = site.row - shore.north < shore.south - site.row
  match site.kind {
    :hill => {
      paint(edit grid, site, -1, 0, 1, '^')
      paint(edit grid, site, 0, -1, 2, '^')
      paint(edit grid, site, 1, -2, 3, '^')
    }
    :creek => {
      (top, bottom) = if is_northern { (shore.north, site.row) } else { (site.row, shore.south) }
      for row in top..=bottom { grid[row][site.column] = '|' }
    }
    :landing => paint(edit grid, site, if is_northern { -1 } else { 1 }, 0, 1, '=')
    :marsh => for rows_down in -1..=1 { paint(edit grid, site, rows_down, -1, 2, '"') }
    :point => paint(edit grid, site, if is_northern { 1 } else { -1 }, -1, 1, '+')
  }
}

// Paints a run of cells, whose position is relative to the site.
fn paint(edit grid: Grid, site: Site, rows_down: Int, left: Int, right: Int, symbol: Ascii) {
  for offset in left..=right { grid[site.row + rows_down][site.column + offset] = symbol }
}
