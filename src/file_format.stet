// The layout of a database's file: a signature, a frame with a checkpoint, and then the log, which
// has a frame for each batch of changes since. A frame is
//
//     the payload's size (8 bytes) | its checksum (4) | the header's checksum (4) | the payload
//
// The header's checksum also covers the frame's offset and the checkpoint's checksum. So bytes that
// a power cut brings back from another place, or from an earlier file, don't pass for a frame.
import crc

const signature = "holdplan 1\n"
const header_size = 16

// Where the next frame goes.
pub data Position { offset: Size, seed: u32 }

pub data Contents { checkpoint: [u8], batches: List<[u8]>, end: Position }

pub type Damage = not_a_database | bad_frame(offset: Int)

// Returns the bytes of a file with an empty log, and where that log starts.
pub fn new_file(checkpoint: [u8]) -> (List<u8>, Position) {
  file = concat([signature, frame(checkpoint, Position { offset: signature.size, seed: 0 })])
  start = Position { offset: file.size, seed: crc.crc32c(0, checkpoint) }
  (file, start)
}

pub fn frame(payload: [u8], at: Position) -> List<u8> {
  require not payload.is_empty()  // So a run of zeros is never a frame.

  var out = List<u8>()
  out.put_le64(u64(payload.size))
  out.put_le32(crc.crc32c(0, payload))
  out.put_le32(header_checksum(out, at))
  out.extend(payload)
  out
}

// Fails with Damage. Only the last batch may be torn, since each is synced before the next is
// written. That one is left out, and `end` is then short of the file's size.
pub fn read(file: [u8]) -> Contents {
  if not file.starts_with(signature) { fail Damage.not_a_database }
  checkpoint = payload_at(file, Position { offset: signature.size, seed: 0 })
    else fail Damage.bad_frame(signature.size)

  seed = crc.crc32c(0, checkpoint)
  var offset = signature.size + header_size + checkpoint.size, batches = List<[u8]>()
  while payload_at(file, Position { offset, seed }) is some(batch) {
    batches.push(batch)
    offset += header_size + batch.size
  }

  for later in offset + 1..file.size {
    if size_at(file, Position { offset: later, seed }) is not none { fail Damage.bad_frame(offset) }
  }

  Contents { checkpoint, batches, end: Position { offset, seed } }
}

fn payload_at(file: [u8], at: Position) -> [u8]? {
  size = try size_at(file, at)
  start = at.offset + header_size
  if size > file.size - start { return none }
  payload = file[start..start + size]
  if file.le32(at.offset + 8) == crc.crc32c(0, payload) { payload } else { none }
}

// Returns the payload's size, if there's a sound header here.
fn size_at(file: [u8], at: Position) -> Size? {
  checksum = try file.le32(at.offset + 12)
  size = try Size.of(try file.le64(at.offset))
  is_sound = size > 0 and checksum == header_checksum(file[at.offset..at.offset + 12], at)
  if is_sound { size } else { none }
}

fn header_checksum(fields: [u8], at: Position) -> u32 {
  crc.crc32c(crc.crc32c(at.seed, u64(at.offset).le_bytes()), fields)
}
