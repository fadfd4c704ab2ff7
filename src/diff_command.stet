// The `diff` command, which shows the groups that move between two tables.
import cli
import ./comparison { Comparison, moves_are_noticed }
import ./diff
import ./election { Candidate }
import ./group_reader
import ./group_set { is_in_ranges }
import ./loading { load_candidates, load_groups }
import ./ranges { Address, Range, multicast }

pub data Options {
  only: cli.File?,  // compare just the groups and ranges in FILE
  list: Bool,       // print a line for each group that moves
}

Options is cli.Cli { only as "--only FILE" }

// Returns whether any group moves.
pub fn run(old_file: Path, new_file: Path, options: Options) -> Bool {
  // What's compared is the files, just as they were read, or without one, all of 224.0.0.0/4.
  claim before show_moves(old_table, new_table, only, list) {
    load_candidates(table: old_file) returned old_table
      and load_candidates(table: new_file) returned new_table
      and list == options.list
      and if options.only is none { only == [multicast] } else { load_groups returned only }
  }

  old_table = load_candidates(old_file, :old_table)
  new_table = load_candidates(new_file, :new_table)
  only: List<Range> = if options.only is some(file) {
    load_groups(file.path())
  } else {
    [multicast]
  }

  show_moves(old_table, new_table, only, options.list)
}

// Returns whether any group moves.
fn show_moves(
  old_table: [Candidate],
  new_table: [Candidate],
  take only: List<Range>,
  list: Bool,
) -> Bool {
  proved require group_reader.are_multicast(only)
  proved require not only.is_empty()
  claim before diff.print_report(shown) { shown.is_of(old_table, new_table, old only) }
  claim before diff.print_list(shown) { shown.is_of(old_table, new_table, old only) }

  // There's no verdict unless a group has been compared.
  claim before diff.print_report(shown) { shown.compared_count() >= 1 }
  claim before diff.print_list(shown) { shown.compared_count() >= 1 }

  // A change is never waved through if it would move a group that's in use.
  claim if succeeds and not list {
    result == any group: Address {
      is_in_ranges(group, old only)
        and election.scan(old_table, group)?.rp != election.scan(new_table, group)?.rp
    }
  }

  comparison = Comparison(old_table, new_table, only)
  proof moves_are_noticed(comparison)
  totals = if list { diff.print_list(comparison) } else { diff.print_report(comparison) }
  totals.moved > 0
}
