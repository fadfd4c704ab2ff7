import sim
import system { FakeStdin, FakeStdout }
import ./output { LostOutput }

with Stdin = FakeStdin.new([]), Stdout, Console = FakeStdout.new()

// Copies lines as far as the first that starts with `!`.
fn copy_lines(text: [u8], edit output: Output) -> Int {
  lines = text.split_inclusive('\n')
  for index, line in lines {
    expect line.ends_with("\n")
    if line.starts_with("!") { fail BadLine { number: index + 1, problem: :bad_group } }
    output.add(line.size + 3, (edit room) => {
      room[..line.size].copy_from(line)
      line.size
    })
  }

  lines.size
}

fn numbered_lines(count: Size) -> Text {
  List.filled_by(count, n => "{n}{"-".repeat(n * n % 23)}\n").join("")
}

test "every line comes out once and in order, wherever the blocks end" (size: u8, count: u8) {
  text = numbered_lines(count % 40)
  Stdin.input = copy text.bytes
  convert_lines(Int(size % 50) + 1, copy_lines)
  expect Stdout.out == text.bytes
}

test "the cores keep the order however they take turns, and stop at a bad line" {
  good = numbered_lines(12)
  Stdin.input = concat([good, "!\n", good, "!\n"])
  simulate(() => convert_lines(16, copy_lines)) catch e {
    match e {
      BadLine(bad) => expect bad.number == 13 and Stdout.out == good.bytes
      // The simulation also makes reads and writes fail, and then the output stops early.
      io.Error(_) => {
        expect Stdin.read_into.calls.any(call => call.result is not some(:ok(_) | :closed))
        expect good.bytes.starts_with(Stdout.out)
      }
      LostOutput(_) => {
        expect Stdout.write_unbuffered.calls.last()?.result != :done
        expect good.bytes.starts_with(Stdout.out)
      }
    }

    return
  }

  panic("it should have failed")
}

test "only the first line loses a byte-order mark, and the last needs no LF" {
  Stdin.input = copy "\u{feff}a\n\u{feff}b".bytes
  convert_lines(each(1, 5, 100), copy_lines)
  expect Stdout.out == "a\n\u{feff}b\n".bytes
}

test "a failed write is what's reported, and nothing is written after it" {
  Stdin.input = concat([numbered_lines(12), each("", "!\n")])
  Stdout.write_unbuffered.answer_next(:failed(:full))
  expect convert_lines(each(16, 1000), copy_lines) fails LostOutput {
    cause: io.Error { reason: :full, .. },
  }

  expect Stdout.out.is_empty()
}

test "a failed read isn't taken for the end of the input" {
  Stdin.read_into.answer_next(:failed(:other))
  expect convert_lines(16, copy_lines) fails io.Error { path: "standard input", reason: :other, .. }
}
