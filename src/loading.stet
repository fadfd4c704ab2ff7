// Loads the files that a command names.
import io
import ./election { Candidate }
import ./group_reader
import ./problems { Refusal, Source }
import ./ranges { Range }
import ./table_format
import ./table_reader

// Returns the table's candidates, which leave out its standbys.
pub fn load_candidates(table: Path, source: Source) -> List<Candidate> {
  claim if succeeds {
    any io.read(from, _) returned text {
      any table_reader.parse_table(_) returned parsed {
        from == table and table_format.is_table(text, parsed) and result == parsed.into_candidates()
      }
    }
  }

  claim if succeeds { table_format.are_allowed(result) }

  text = io.read(table)
  parsed = table_reader.parse_table(text) catch bad { fail Refusal.bad_line(source, bad) }
  parsed.into_candidates()
}

pub fn load_groups(file: Path) -> List<Range> {
  claim if succeeds {
    any io.read(from, _) returned text { from == file and group_reader.is_group_file(text, result) }
  }

  claim if succeeds { group_reader.are_multicast(result) and not result.is_empty() }

  text = io.read(file)
  found = group_reader.parse_groups(text) catch bad { fail Refusal.bad_line(:groups, bad) }
  if found.is_empty() { fail Refusal.no_groups }
  found
}
