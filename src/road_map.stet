// The invented country. Its towns stand in rows, and every road leads one row nearer to the coast.
// Each race deals new names and distances, so no one sign is the best every time.
import random { Rng }

const miles_per_row = 20
const max_detour = 6  // How much a town's distance may differ from its row's.

data Row { town_count: Size, names: Text }

// The names share nine letters, so that one hides in another, and get longer toward the coast.
const rows: List<Row> = [
  Row { town_count: 1, names: "NOWHERE" },
  Row { town_count: 2, names: "ARN ELM TOR ORE ALE MAR SAL TON" },
  Row { town_count: 3, names: "MARL TARN ALNE SALE MERE MORE SALT MALT" },
  Row { town_count: 4, names: "ALTON ARLEN MARON SLATE ELTON STORE SOREN MARNE" },
  Row { town_count: 3, names: "MALEN STERN ALMER TORNE SALON MORSE ARLOS TOLME" },
  Row { town_count: 4, names: "MALTON MARLEN SALTER ELMORE MERTON ALMERE MORTEN SALTON" },
  Row { town_count: 3, names: "SALTERN MARLSEA TARNSEA SELMORE MALTSEA MORNSEA SALMERE ALSTONE" },
]

const coast_row = rows.size - 1

// Column 0 is the middle of the map, and neighbors in a row are two columns apart.
// `miles` is the distance to the coast.
pub data Town { name: Text, row: Int, column: Int, miles: Int }
  where 0 <= row <= coast_row
    and row_miles(row) - max_detour <= miles <= row_miles(row) + max_detour

fn row_miles(row: Int) -> Int { (coast_row - row) * miles_per_row }

pub fn Town.is_on_coast(self) -> Bool { @miles == 0 }

// Whether one or more roads lead from here to `other`.
pub fn Town.leads_to(self, other: Town) -> Bool {
  other.row > @row and (other.column - @column).abs() <= other.row - @row
}

// The towns are in order of row, and then from left to right.
pub type RoadMap { pub readonly towns: List<Town> }

pub fn RoadMap.new(edit rng: Rng) -> RoadMap {
  var towns = List<Town>()
  for row, plan in rows {
    for index, name in rng.sample(plan.names.words().list(), plan.town_count) {
      detour = if row == coast_row { 0 } else { rng.between(-max_detour, max_detour) }
      column = 2 * index + 1 - plan.town_count
      towns.push(Town { name, row, column, miles: row_miles(row) + detour })
    }
  }

  RoadMap { towns }
}

pub fn RoadMap.start(self) -> Town { @towns[0] }

pub fn RoadMap.town_named(self, name: Str) -> Town? {
  @towns.first_where(town => town.name == name)
}

// The towns that are one road on from `town`.
pub fn RoadMap.next_towns(self, town: Town) -> List<Town> {
  @towns.filter(next => next.row == town.row + 1 and town.leads_to(next))
}

const column_width = 8
const picture_width = 8 * column_width

// Draws each town with its miles to the coast, and puts brackets around `here`.
pub fn RoadMap.picture(self, here: Town?) -> Text {
  var lines = List<Text>()
  for row in 0..rows.size {
    var labels = "", roads = ""
    for town in @towns.filter(town => town.row == row) {
      center = picture_width / 2 + town.column * column_width
      label = "{town.name} {town.miles}"
      add_centered(edit labels, center, if here == town { "[{label}]" } else { label })
      for next in @next_towns(town) {
        side = next.column - town.column
        add_centered(
          edit roads,
          center + side * column_width / 2,
          if side < 0 { "/" } else { "\\" },
        )
      }
    }

    lines.push(labels)
    if not roads.is_empty() { lines.push(roads) }
  }

  lines.push(("~".repeat(picture_width / 2 - 5) + " the coast ").pad_end(picture_width, '~'))
  lines.join("\n")
}

fn add_centered(edit line: Text, center: Int, text: Str) {
  line = line.pad_end(center - text.size / 2) + text
}
