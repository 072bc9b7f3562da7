// The ground itself: a coastline and the sites that are waiting for names. None of it changes once
// it has been dredged, so a word that's true of a site stays true.
import random

pub const width = 70
pub const depth = 17
pub const sites_per_district = 5

const first_site_column = 6
const columns_per_site = 4

pub table Region | title: Str {
  west           | "the West End"
  middle         | "the Midlands"
  east           | "the East End"
}

// A kind's name is also the word for it. Heights are in feet.
pub table Kind | lowest: Int | highest: Int {
  hill         | 50          | 190
  creek        | 10          | 40
  landing      | 3           | 12
  marsh        | 1           | 4
  point        | 8           | 30
}

// No two sites in a district have the same ground, so its name can always tell one from the others.
pub table Ground | description: Str {
  red            | "The ground is red clay."
  white          | "The ground is white with dredged chalk."
  black          | "The ground is black harbour mud."
  green          | "The ground is already green with weed."
  grey           | "The ground is grey silt."
  stony          | "The ground is stony."
  sandy          | "The ground is sandy."
}

// Rows count from the north, and columns from the west.
pub data Site {
  number: Int,
  region: Region,
  kind: Kind,
  ground: Ground,
  column: Int,
  row: Int,
  feet_high: Int,
  paces_across: Int,
}

// The first and last rows of land in one column.
pub data Shore { north: Int, south: Int }

// The sites are numbered from 1, from west to east.
pub data Island { shores: List<Shore>, sites: List<Site> }

// A site's number finds it, and no two in a district have the same ground.
pub spec fn have_own_numbers_and_grounds(sites: [Site]) -> Bool {
  every at, site in sites {
    site.number == at + 1 and every other in 0..at {
      sites[other].region != site.region or sites[other].ground != site.ground
    }
  }
}

pub fn dredge(edit rng: random.Rng) -> Island {
  claim have_own_numbers_and_grounds(result.sites)

  var island = Island { shores: coastline(edit rng), sites: [] }
  for done, region in Region.all {
    grounds = rng.sample(Ground.all, sites_per_district)
    for slot, kind in district_kinds(edit rng) {
      invariant have_own_numbers_and_grounds(island.sites)
      invariant every site in island.sites {
        Int(site.region) < done
          or (site.region == region
            and any before in 0..min(slot, grounds.size) { grounds[before] == site.ground })
      }

      number = island.sites.size + 1
      column = first_site_column + (number - 1) * columns_per_site
      island.sites.push(Site {
        number,
        region,
        kind,
        ground: grounds[slot],
        column,
        row: draw_row(kind, island.shores[column], edit rng),
        feet_high: rng.between(kind.lowest, kind.highest),
        paces_across: rng.between(3, 40) * 10,
      })
    }
  }

  island
}

pub fn Island.sites_in(self, region: Region) -> [Site] {
  @sites.chunk(Int(region), sites_per_district)
}

// The westernmost column that lies nearer to this region's sites than to the previous region's.
pub fn Region.first_column(self) -> Int {
  first_site_column - 1 + Int(self) * sites_per_district * columns_per_site
}

// Every district has exactly two sites of one kind, so that there's something to confuse.
fn district_kinds(edit rng: random.Rng) -> List<Kind> {
  var kinds: List<Kind> = [:hill, :creek, :landing]
  twin = kinds[rng.below(kinds.size)]
  kinds.push(twin)
  kinds.push(if rng.chance(0.5) { :marsh } else { :point })
  rng.shuffle(edit kinds)
  kinds
}

// Each shore wanders a row at a time, and the two draw together at the island's ends.
fn coastline(edit rng: random.Rng) -> List<Shore> {
  middle = depth / 2
  var shores = List<Shore>(), above = 5, below = 5
  for column in 0..width {
    if column % 3 == 0 {
      above = (above + rng.between(-1, 1)).clamp(3, middle - 1)
      below = (below + rng.between(-1, 1)).clamp(3, middle - 1)
    }

    taper = (3 * min(column, width - 1 - column)).isqrt()
    shores.push(Shore { north: middle - min(above, taper), south: middle + min(below, taper) })
  }

  shores
}

fn draw_row(kind: Kind, shore: Shore, edit rng: random.Rng) -> Int {
  rows_inland = match kind {
    :point => -1
    :landing => 0
    :marsh => 1
    :creek => 3
    :hill => rng.between(3, max(3, (shore.south - shore.north) / 2))
  }

  if rng.chance(0.5) { shore.north + rows_inland } else { shore.south - rows_inland }
}

test "each district has every main kind, one pair, and no ground twice" (seed: Int) {
  var rng = random.new(seed)
  island = dredge(edit rng)
  expect island.sites.map(site => site.number) == List.filled_by(15, at => at + 1)
  for region in Region.all {
    sites = island.sites_in(region)
    kinds = Set.of(sites.map(site => site.kind))
    expect kinds.size == 4 and kinds.has(:hill) and kinds.has(:creek) and kinds.has(:landing)
    expect Set.of(sites.map(site => site.ground)).size == sites_per_district
  }
}
