// The `bench` command, which reports on the trie and the scan for a table.
import cli
import extra/timing
import ./bench { Results }
import ./loading { load_candidates }
import ./output
import ./rp_set { RpSet }

pub data Options {
  groups: GroupCount = 2_000_000,  // how many groups to look up
  seed: Int = 1,                   // the same seed and table give the same groups
}

pub type GroupCount = u32 where it >= 1

// Without this, `--help` would leave out the comment on each option.
Options is cli.Cli

pub fn run(table: Path, options: Options) {
  // Repeats would slow only the scan. The rest stay in the table's order.
  candidates = Set.of(load_candidates(table, :sole_table)).keys()
  results = bench.run(RpSet.new(candidates), candidates, options.groups, options.seed)
  output.print(report(candidates.size, options.groups, results))
}

fn report(candidate_count: Int, group_count: Int, results: Results) -> Text {
  """
    candidates:  {candidate_count.with_commas()}
    groups:      {group_count.with_commas()}
    with an RP:  {results.served.with_commas()}
    The trie and the scan agree on every group.

    {times_text(results).trim_end()}

    """
}

// Returns a table of the time that each way takes for one group.
fn times_text(results: Results) -> Text {
  scan = timing.Case { name: "scan", samples_ns: results.scan_times }
  trie = timing.Case { name: "trie", samples_ns: results.trie_times }
  timing.Report { cases: [scan, trie] }.comparison_text("scan")
}
