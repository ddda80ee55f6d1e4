// The load that the package is tuned on: a load tester's one large table, and a game's many small
// ones. Build it with `stet build bench/load.stet`, and run tmp/load.
//
// It prints checksums of what it drew, which no change to the package may alter, and logs how long
// each part took. test/bench_checksums.sh checks the checksums.
import alias_table { AliasTable }
import random { Rng }

const round_count = 2
const draw_count = 50_000_000  // For each of the two users, in each round.
const request_count = 1_000_000
const request_build_count = 20
const loot_table_count = 10_000

// The kth most popular request weighs a billion divided by k.
fn request_entries(edit rng: Rng) -> List<(Int, Int)> {
  var entries = List.filled_by(request_count, index => (Int(index), 1_000_000_000 / (index + 1)))
  rng.shuffle(edit entries)
  entries
}

fn run_load_tester(edit rng: Rng) -> Int {
  entries = request_entries(edit rng)
  draws_of_each_kind = draw_count / request_build_count / 2
  var checksum = 0, building = 0s, drawing = 0s
  for _ in 0..request_build_count {
    started = Clock.monotonic()
    table = AliasTable.new(copy entries)
    built = Clock.monotonic()
    for _ in 0..draws_of_each_kind { checksum += table.draw(bound => rng.below(bound)) }
    for _ in 0..draws_of_each_kind { checksum += table.draw_from_bits(() => rng.next()) }
    building += built - started
    drawing += Clock.monotonic() - built
  }

  Log.line("requests: built in {building.ms()} ms, drawn in {drawing.ms()} ms")
  checksum
}

fn loot_tables(edit rng: Rng) -> List<AliasTable<Text>> {
  kinds = ["coin", "potion", "magic sword", "dragon egg", "scroll of town portal"]
  var building = 0s
  tables = List.filled_by(loot_table_count, _ => {
    entries = List.filled_by(rng.between(5, 200), index => {
      ("{kinds[rng.below(kinds.size)]} {index}", rng.between(0, 1000))
    })

    started = Clock.monotonic()
    table = AliasTable<Text>.new(entries)
    building += Clock.monotonic() - started
    table
  })

  Log.line("loot: built in {building.ms()} ms")
  tables
}

// Each chest is from a random table, and has 2, 4 or 6 items.
fn run_game(tables: [AliasTable<Text>], edit rng: Rng) -> Int {
  started = Clock.monotonic()
  var checksum = 0, pairs_left = draw_count / 2
  while pairs_left > 0 {
    table = tables[rng.below(tables.size)]
    pairs = min(rng.between(1, 3), pairs_left)
    for _ in 0..pairs {
      checksum += table.draw(bound => rng.below(bound)).size
      checksum += table.draw_from_bits(() => rng.next()).size
    }

    pairs_left -= pairs
  }

  Log.line("loot: drawn in {(Clock.monotonic() - started).ms()} ms")
  checksum
}

fn main() {
  var rng = random.new(2027)
  for _ in 0..round_count {
    tables = loot_tables(edit rng)
    Console.print("requests: {run_load_tester(edit rng)}")
    Console.print("loot: {run_game(tables, edit rng)}")
  }
}
