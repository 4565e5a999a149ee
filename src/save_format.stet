// The bytes of a save: a version in one byte, a body, and the CRC-32 of both, lowest byte first.
//
// Every version has to keep that frame, so that any release can tell a later version from damage.
// In version 1, the body is a Map from each key to its SavedKey, in Stet's binary format, in the
// order of latest uses.

import bytes { Anywhere, Bytes }
import crc
import ./histogram { BinIndex, Span }

const version: u8 = 1
const checksum_size = 4

pub data SavedKey {
  // The oldest is first.
  gaps: List<BinIndex>,
  size: Size,
  startup: Span,
  idle: Span,
}

SavedKey is Bytes

pub type BadSave =
  // It isn't as it was written, or it never was a save.
  | damaged
  // It's intact, but in a format that this release doesn't know.
  | unknown_version(u8)
  // It's intact, but has keys of another type, a key twice, or an impossible value.
  | bad_contents

BadSave is Shown {
  fn text(self) -> LogLine {
    match self {
      :damaged => "the save is damaged"
      :unknown_version(found) =>
        "the save has format version {found}, which this release can't read"
      :bad_contents => "the save has keys of another type, a key twice, or an impossible value"
    }
  }
}

pub fn encode<K: Key + Copy + Owned + Bytes<Anywhere>>(keys: Map<K, SavedKey>) -> List<u8> {
  claim is_intact(result)

  var save: List<u8> = [version]
  save.extend(bytes.encode(keys))
  save.put_le32(crc.crc32(0, save))
  save
}

pub fn decode<K: Key + Copy + Owned + Bytes<Anywhere>>(save: [u8]) -> Map<K, SavedKey>
    fails BadSave {
  claim never panics
  claim (fails :damaged) == not is_intact(save)

  end = save.size - checksum_size
  if end < 1 or save.le32(end) != crc.crc32(0, save[..end]) { fail :damaged }
  if save[0] != version { fail :unknown_version(save[0]) }

  // This tests each value against its type, and refuses a key that comes twice.
  bytes.try_decode<Map<K, SavedKey>>(save[1..end]) else fail :bad_contents
}

pub spec fn is_intact(save: [u8]) -> Bool {
  save.size > 4 and save.le32(save.size - 4) == crc.crc32_of(0, save[..save.size - 4])
}

pub proof fn one_changed_byte_is_damage(save: [u8], at: Int, byte: u8) {
  require is_intact(save) and 0 <= at < save.size and byte != save[at]
  claim not is_intact(save.with_item_at(at, byte))

  spec end = save.size - 4
  if at < end { crc.crc32_shows_change(0, save[..end], at, byte) }
}
