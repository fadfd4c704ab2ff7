import system { FakeStdout }
import ./helpers { candidates_in }
import ./ranges { multicast }

with Stdout, Console = FakeStdout.new()

// A group moves in each of four blocks.
fn scattered() -> Comparison {
  old_table = candidates_in("239.255.255.255/32 10.0.0.1\n224.0.64.0/32 10.0.0.1")
  new_table = candidates_in("224.0.128.0/32 10.0.0.2\n224.0.0.0/32 10.0.0.2")
  Comparison(old_table, new_table, [multicast])
}

const scattered_list = """
  224.0.0.0 none -> 10.0.0.2 224.0.0.0/32
  224.0.64.0 10.0.0.1 224.0.64.0/32 -> none
  224.0.128.0 none -> 10.0.0.2 224.0.128.0/32
  239.255.255.255 10.0.0.1 239.255.255.255/32 -> none
  moved 4 of 268435456, lost 2, gained 2

  """

test "the cores keep the list in order however they take turns" {
  comparison = scattered()
  totals = simulate(() => print_list(comparison)) catch _ {
    // The simulation also makes writes fail, and then the output stops early.
    expect Stdout.write_unbuffered.calls.last()?.result != :done
    expect scattered_list.bytes.starts_with(Stdout.out)
    return
  }

  expect totals == Totals { moved: 4, lost: 2, gained: 2 } and Stdout.out == scattered_list.bytes
}

test "a failed write is reported, and the totals don't follow it" {
  Stdout.write_unbuffered.answer_next(:failed(:full))
  if each(false, true) {
    expect print_list(scattered()) fails output.LostOutput { .. }
  } else {
    expect print_report(scattered()) fails output.LostOutput { .. }
  }

  expect Stdout.out.is_empty()
}
