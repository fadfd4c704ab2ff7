// How every command writes to standard output.
must only panic explicitly

import io

// Only one core writes at a time, so more cores than this would just wait for their turn.
pub const max_cores = 8

pub data LostOutput { cause: io.Error }

// Writes at once, since whoever sends the input may be waiting for this before they send more.
pub fn print(bytes: [u8]) {
  io.write_stdout(bytes) catch cause { fail LostOutput { cause } }
}

// Bytes to print, which can be written in place. The list keeps its length from block to block, so
// that it needn't be cleared again.
pub type Output { buffer: List<u8> = [], size: Size = 0 } where size <= buffer.size

pub fn Output.new() -> Output { Output {} }

// Sets this much room aside, unless the list is already in use.
pub fn Output.reserve_if_new(edit self, room: Int) {
  if @buffer.is_empty() { @buffer.reserve(room) }
}

pub fn Output.bytes(self) -> [u8] { @buffer[..@size] }

// Calls `write` with this much room after the bytes so far, and keeps as many as it returns.
pub inline fn Output.add(edit self, room: Size, write: fn(edit [u8]) -> Size) {
  @buffer.grow_to(@size + room, 0)
  written = write(edit @buffer[@size..@size + room])
  @size += written
}

pub fn Output.clear(edit self) { @size = 0 }
