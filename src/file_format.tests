type Payload = List<u8> where it.size > 0

// Returns a file, and the offset at which its checkpoint and each of its batches ends.
fn file_of(checkpoint: [u8], batches: [Payload]) -> (List<u8>, List<Int>) {
  (start, position) = new_file(checkpoint)
  var file = start, ends: List<Int> = [position.offset]
  for batch in batches {
    file += frame(batch, Position { ..position, offset: file.size })
    ends.push(file.size)
  }

  (file, ends)
}

fn batches_in(file: [u8]) -> List<List<u8>> { read(file).batches.map(batch => copy batch) }

fn sample_batches() -> List<Payload> { [copy "one".bytes, copy "two".bytes, copy "three".bytes] }

test "what's written reads back" (checkpoint: Payload, batches: List<Payload>) {
  (file, _) = file_of(checkpoint, batches)
  expect read(file).checkpoint == checkpoint and read(file).end.offset == file.size
  expect batches_in(file) == batches
}

test "a cut in the log leaves the whole batches, and a cut in the checkpoint is refused" {
  (file, ends) = file_of("state", sample_batches())
  for size in 0..=file.size {
    if size < ends[0] {
      expect read(file[..size]) fails Damage
    } else {
      expect batches_in(file[..size]) == sample_batches()[..ends.count(end => end <= size) - 1]
    }
  }
}

test "a flipped bit is refused, unless it's in the last batch, which then looks torn" {
  (file, ends) = file_of("state", sample_batches())
  for at in 0..file.size {
    for bit in 0..8 {
      var damaged = copy file
      damaged[at] ^= u8(1) << bit
      if at < ends[2] {
        expect read(damaged) fails Damage
      } else {
        expect batches_in(damaged) == sample_batches()[..2]
      }
    }
  }
}

test "zeros, or the log of an earlier file, aren't taken for batches" {
  (earlier, ends) = file_of("state", sample_batches())
  (file, _) = file_of("STATE", [])
  expect batches_in(file + earlier[ends[0]..]).is_empty()
  expect batches_in(file + List.filled(100, u8(0))).is_empty()
}
