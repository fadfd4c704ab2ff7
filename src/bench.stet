// Checks the trie against the scan, and times them, on the same random groups.
import random
import extra/timing
import ./election { Candidate }
import ./ranges { Address, Range }
import ./rp_set { RpSet }

const multicast = Range { first: 0xe000_0000, length: 4 }

pub data Disagreement { group: Address, by_trie: Candidate?, by_scan: Candidate? }

// Uniform groups would seldom land in a narrow range. So half come from inside the candidates'
// ranges, a quarter from their edges, and a quarter from anywhere in the multicast block.
pub fn draw_groups(candidates: [Candidate], count: Size, seed: Int) -> List<Address> {
  var rng = random.new(seed)
  List.filled_by(count, _ => {
    range = rng.choice(candidates)?.range else multicast
    match rng.below(4) {
      0 => draw_inside(multicast, edit rng)
      1 => draw_at_edge(range, edit rng)
      else => draw_inside(range, edit rng)
    }
  })
}

fn draw_inside(range: Range, edit rng: random.Rng) -> Address {
  Address(range.first + rng.below(ranges.size_of(range.length)))
}

// Returns one of the range's ends, or an address just past one. The last address and the first
// count as neighbors.
fn draw_at_edge(range: Range, edit rng: random.Rng) -> Address {
  start = Int(range.first)
  end = start + ranges.size_of(range.length)
  Address.wrap([start - 1, start, end - 1, end][rng.below(4)])
}

// Returns how many of the groups have an RP. Fails at the first that gets two different answers.
pub fn compare(set: RpSet, candidates: [Candidate], groups: [Address]) -> Int {
  var served = 0
  for group in groups {
    by_trie = set.lookup(group)
    by_scan = election.scan(candidates, group)
    if by_trie != by_scan { fail Disagreement { group, by_trie, by_scan } }
    if by_trie is not none { served += 1 }
  }

  served
}

// Returns a table of the time that each takes for one lookup.
pub fn time(set: RpSet, candidates: [Candidate], groups: [Address]) -> Text {
  require groups.size >= 1

  inputs = timing.inputs(groups)
  report = timing.run((edit bench) => {
    bench.time("scan", inputs, group => election.scan(candidates, group))
    bench.time("trie", inputs, group => set.lookup(group))
  })

  report.comparison_text("scan")
}
