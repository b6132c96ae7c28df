test "a frame gives back its body, and only as its own kind" (body: List<u8>) {
  expect body_of(:checkpoint, framed(:checkpoint, body)) == body
  expect body_of(:segment, framed(:segment, body)) == body
  expect body_of(:segment, framed(:checkpoint, body)) fails :wrong_kind
  expect body_of(:checkpoint, framed(:segment, body)) fails :wrong_kind
}

test "a frame of another length is refused" (kind: Kind, body: List<u8>, extra: u8) {
  frame = framed(kind, body)
  for size in 0..frame.size { expect body_of(kind, frame[..size]) fails :cut_short }
  expect body_of(kind, frame + [extra]) fails :extended
}

test "a frame with any one byte changed is refused" {
  frame = framed(:segment, "body")
  at = each(0..frame.size)
  for change in 1..256 {
    var changed = copy frame
    changed[at] ^= u8(change)
    reason: InvalidBytes = if at < version_at { :wrong_kind } else { :damaged }
    expect refusal(changed) == "{reason}"
  }
}

test "a whole frame of another version is refused" {
  var frame = framed(:segment, "body")
  number = each(u32(0), 2, 0xffff_ffff)
  frame.store_le32(version_at, number)
  frame.store_le32(header_check_at, crc32(0, frame[..header_check_at]))
  expect refusal(frame) == "the bytes are of the unknown version {number}"
}

test "the two versions of a checkpoint are told apart" (body: List<u8>) {
  (first, second) = (framed(:checkpoint, body), framed(:clocked_checkpoint, body))
  expect has_version_of(:clocked_checkpoint, second)
    and not has_version_of(:clocked_checkpoint, first)
  expect body_of(:clocked_checkpoint, second) == body
  expect body_of(:checkpoint, second) fails :unknown_version(2)
  expect body_of(:segment, second) fails :wrong_kind
}

fn refusal(frame: [u8]) -> Text {
  _ = body_of(:segment, frame) catch reason { return "{reason}" }
  "accepted"
}

test refusal {
  "halt"                      => "the bytes are of another kind"
  ""                          => "the bytes are cut short"
  framed(:segment, "") + [0]  => "the bytes go on past their end"
  "LSTPSGMT" + "?".repeat(24) => "the bytes are damaged"
}
