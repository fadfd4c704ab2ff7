// Turns the lines of standard input into standard output, a block at a time, on several cores.
must only panic explicitly

import cores
import io
import system
import tasks
import ./layout
import ./output { Output }
import ./problems { BadLine }

// Smaller blocks save memory, but a file takes longer to write in smaller pieces.
const usual_block_size = 256 << 10

// `text` starts with `size` bytes of whole lines, and `output` has what they were turned into.
type Block { text: List<u8> = [], size: Size = 0, output: Output = Output.new() }

// The same few blocks go round and round, which bounds the memory and keeps it in the cache.
locked port Spares = SpareBlocks { take_one, give_back }

type SpareBlocks { blocks: List<Block> }

const block_returned = tasks.Notify.new()

fn SpareBlocks.take_one(edit self) -> Block? { @blocks.pop() }

fn SpareBlocks.give_back(edit self, take block: Block) {
  @blocks.push(block)
  block_returned.wake_all()
}

// `unfinished` is the start of a line whose end hasn't been read yet.
type Input {
  block_size: Size,
  unfinished: List<u8> = [],
  has_begun: Bool = false,
  has_ended: Bool = false,
}

type Outcome = lines(Int) | stopped(BadLine)

// Calls `convert` with runs of whole lines, each of which ends with LF, and prints what it adds to
// the output, in order. It returns how many lines it was given. If it fails, what it has added is
// the last that's printed, and this fails with the line's number in the whole input.
pub fn convert_lines(
  block_size: Size = usual_block_size,
  convert: concurrent fn([u8], edit Output) -> Int fails BadLine,
) {
  require block_size > 0

  cores.at_most(output.max_cores)

  // The extra block keeps every core busy while a finished one waits for its turn.
  with Spares = SpareBlocks { blocks: List.filled(cores.count() + 1, Block {}) } {
    _ = cores.fold_stream(
      Input { block_size },
      Input.next,
      :in_order,
      0,
      (take block) => {
        outcome = Outcome.lines(convert(block.text[..block.size], edit block.output)) catch bad {
          :stopped(bad)
        }

        (block, outcome)
      },
      (edit lines_before, take converted) => {
        (block, outcome) = take converted
        print_block(block)
        match outcome {
          :lines(count) => lines_before = line_total(lines_before, count)
          :stopped(bad) => fail BadLine { ..bad, number: line_total(lines_before, bad.number) }
        }
      },
    )
  }
}

fn line_total(before: Int, more: Int) -> Int {
  before.checked_add(more) else panic("the input has fewer than 2^63 lines")
}

fn print_block(take block: Block) {
  output.print(block.output.bytes())
  block.output.clear()
  Spares.give_back(block)
}

// Returns the lines that have arrived, as soon as there is one.
fn Input.next(edit self) -> Block? {
  claim if succeeds and result is some(block) { has_whole_lines(block.text, block.size) }

  if @has_ended { return none }
  :ok(spare) = block_returned.wait_for_item(() => Spares.take_one()) else fail read_error(:canceled)

  var block = take spare

  // Room that's never used costs nothing, whereas growing would leave the smaller lists behind.
  block.output.reserve_if_new(4 * @block_size)
  block.size = @read_lines(edit block.text)
  if not @has_begun and block.text[..block.size].starts_with(layout.byte_order_mark) {
    block.text.remove_range(0, layout.byte_order_mark.size)
    block.size -= layout.byte_order_mark.size
  }

  @has_begun = true
  block
}

// Puts whole lines at the start of `text`, and returns their size.
fn Input.read_lines(edit self, edit text: List<u8>) -> Size {
  claim if succeeds { has_whole_lines(text, result) }

  var filled = @unfinished.size
  text.grow_to(filled, 0)
  text[..filled].copy_from(@unfinished)
  @unfinished.clear()
  loop {
    // Only a line that's longer than half a block makes the text grow.
    text.grow_to(max(@block_size, filled + @block_size / 2 + 1), 0)
    fresh = filled
    filled += read_into(edit text[filled..]) else break
    last_end = text[fresh..filled].find_last('\n') else continue
    @unfinished.extend(text[fresh + last_end + 1..filled])
    return fresh + last_end + 1
  }

  @has_ended = true
  if filled == 0 { return 0 }
  text[filled] = '\n'
  filled + 1
}

spec fn has_whole_lines(text: [u8], size: Int) -> Bool { size == 0 or text.get(size - 1) == '\n' }

// Returns how many bytes it read, or none at the end of the input.
fn read_into(edit buffer: [u8]) -> Int? {
  require buffer.size > 0
  claim if succeeds and result is some(size) { 1 <= size <= buffer.size }

  match Stdin.read_into(edit buffer) {
    :ok(size) => size
    :closed => none
    :failed(reason) => fail read_error(reason)
    :timed_out => fail read_error(:busy)
    :canceled => fail read_error(:canceled)
    :malformed => fail read_error(:other)
  }
}

fn read_error(reason: system.FsError) -> io.Error { io.Error { path: "standard input", reason } }
