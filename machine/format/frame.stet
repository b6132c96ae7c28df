// The header that goes before a checkpoint or a segment, and shows that its bytes arrived whole.
//
//   8 bytes  a mark that says which of the two it is
//   4 bytes  the version of the body's format
//   8 bytes  the size of the body
//   8 bytes  the CRC-64 of the body
//   4 bytes  the CRC-32 of all the above, so that damage to them isn't taken for something else
//
// Numbers have their lowest byte first. Every version has to keep this header.

import crc { crc32, crc64 }

pub const header_size = 32

const version_at = 8
const size_at = 12
const body_check_at = 20
const header_check_at = 28

pub table Kind       | mark: Str  | version: u32 {
  checkpoint         | "LSTPCHKP" | 1
  clocked_checkpoint | "LSTPCHKP" | 2
  segment            | "LSTPSGMT" | 1
}

// Whether the header names this kind's version. It checks nothing else.
pub fn has_version_of(kind: Kind, frame: [u8]) -> Bool {
  claim every whole: Kind {
    if is_whole(whole, frame) { result == (whole.version == kind.version) }
  }

  frame.le32(version_at) == kind.version
}

// Why bytes aren't a checkpoint, or aren't a segment. `damaged` is also for bytes whose checksums
// are right, but which no machine could have written.
pub type InvalidBytes = wrong_kind | cut_short | extended | damaged | unknown_version(u32)

InvalidBytes is Shown {
  fn text(self) -> Text {
    match self {
      :wrong_kind => "the bytes are of another kind"
      :cut_short => "the bytes are cut short"
      :extended => "the bytes go on past their end"
      :damaged => "the bytes are damaged"
      :unknown_version(number) => "the bytes are of the unknown version {number}"
    }
  }
}

// Whether the header is the right one for the bytes after it.
pub spec fn is_whole(kind: Kind, frame: [u8]) -> Bool {
  opaque

  claim if result { frame.size >= header_size }

  frame.size >= header_size
    and frame[..version_at] == kind.mark.bytes
    and frame.load_le32(version_at) == kind.version
    and Int(frame.load_le64(size_at)) == frame.size - header_size
    and frame.load_le64(body_check_at) == crc.crc64_of(0, frame[header_size..])
    and frame.load_le32(header_check_at) == crc.crc32_of(0, frame[..header_check_at])
}

pub fn framed(kind: Kind, body: [u8]) -> List<u8> {
  claim is_whole(kind, result) and result[header_size..] == body

  var frame = List.filled(header_size, u8(0))
  frame.reserve_exact(body.size)
  frame.extend(body)
  write_header(kind, edit frame)
  frame
}

// Fills in the room that was left for the header, so that a large body needn't be copied.
pub fn write_header(kind: Kind, edit frame: [u8]) {
  require frame.size >= header_size
  claim is_whole(kind, frame) and frame[header_size..] == (old frame)[header_size..]

  frame[..version_at].copy_from(kind.mark.bytes)
  frame.store_le32(version_at, kind.version)
  frame.store_le64(size_at, u64(frame.size - header_size))
  frame.store_le64(body_check_at, crc64(0, frame[header_size..]))
  frame.store_le32(header_check_at, crc32(0, frame[..header_check_at]))
}

pub fn body_of(kind: Kind, frame: [u8]) -> [u8] fails InvalidBytes {
  claim succeeds == is_whole(kind, frame)
  claim if succeeds { result == frame[header_size..] }

  if not kind.mark.bytes.starts_with(frame.first_items(version_at)) { fail :wrong_kind }
  if frame.size < header_size { fail :cut_short }
  if frame.load_le32(header_check_at) != crc32(0, frame[..header_check_at]) { fail :damaged }
  version = frame.load_le32(version_at)
  if version != kind.version { fail :unknown_version(version) }

  body = frame[header_size..]
  if u64(body.size) < frame.load_le64(size_at) { fail :cut_short }
  if u64(body.size) > frame.load_le64(size_at) { fail :extended }
  if frame.load_le64(body_check_at) != crc64(0, body) { fail :damaged }
  body
}
