const sample = SavedKey { gaps: [310, 0, 7], size: 60, startup: 20s, idle: 20m }

fn with_keys<K: Key + Copy + Owned>(keys: [K]) -> Map<K, SavedKey> {
  Map.of(keys, key => (key, sample))
}

fn odd_keys() -> Map<Text, SavedKey> {
  with_keys<Text>(["", "naïve 🔑", "a \"quote\", and\na line"])
}

fn with_checksum(contents: [u8]) -> List<u8> {
  concat([contents, crc.crc32(0, contents).le_bytes()])
}

test "keys read back as they were written, in order" (
  numbers: Map<Int, SavedKey>,
  texts: Map<Text, SavedKey>,
) {
  expect decode<Int>(encode(numbers)).entry_list() == numbers.entry_list()
  expect decode<Text>(encode(texts)).entry_list() == texts.entry_list()
}

// A Map is written as a list of its keys and values.
fn with_two_keys(first: Int, second: Int) -> List<u8> {
  with_checksum([version] + bytes.encode((first, sample, second, sample)))
}

test "a key that comes twice is refused" {
  expect decode<Int>(with_two_keys(1, 2)) == with_keys([1, 2])
  expect decode<Int>(with_two_keys(1, 1)) fails :bad_contents
}

test "keys of another type are refused" {
  expect decode<Int>(encode(odd_keys())) fails :bad_contents
  expect decode<Text>(encode(with_keys([0]))) fails :bad_contents
  expect decode<Int>(encode(with_keys<Text>(["7"]))) fails :bad_contents
  expect decode<u8>(encode(with_keys([255, 256]))) fails :bad_contents
}

test "a save that's cut short, or has a byte added or changed, is damaged" {
  save = encode(odd_keys())
  expect decode<Text>(save) == odd_keys()
  for size in 0..save.size { expect decode<Text>(save[..size]) fails :damaged }
  for byte in 0..256 {
    expect decode<Text>(save + [u8(byte)]) fails :damaged
    for at in 0..save.size {
      var changed = copy save
      changed[at] = u8(byte)
      if changed != save { expect decode<Text>(changed) fails :damaged }
    }
  }
}

test "a body that's too short or too long is refused, even if its checksum matches" {
  save = encode(odd_keys())
  for size in 1..=save.size {
    if size != save.size - 4 {
      expect decode<Text>(with_checksum(save[..size])) fails :bad_contents
    }
  }
}

test "an unknown version is told from damage, whatever its body" (body: List<u8>) {
  found = u8(each(0, 2, 255))
  expect decode<Text>(with_checksum([found] + body)) fails :unknown_version(found)
}

// A SavedKey with no limits on its values.
data Forged is Bytes { gaps: List<Int>, size: Int, startup: Int, idle: Int }

fn forge(saved: Forged) -> List<u8> {
  with_checksum([version] + bytes.encode(Map.of_pairs([(1, saved)])))
}

test "each value is refused just outside its range" {
  largest = Forged { gaps: [0, 712], size: 1 << 56, startup: 1 << 60, idle: 1 << 60 }
  expect decode<Int>(forge(largest)).size == 1
  impossible = each(
    Forged { ..largest, gaps: [0, -1] },
    Forged { ..largest, gaps: [0, 713] },
    Forged { ..largest, size: -1 },
    Forged { ..largest, size: largest.size + 1 },
    Forged { ..largest, startup: -1 },
    Forged { ..largest, startup: largest.startup + 1 },
    Forged { ..largest, idle: -1 },
    Forged { ..largest, idle: largest.idle + 1 },
  )
  expect decode<Int>(forge(impossible)) fails :bad_contents
}

test "a changed body whose checksum matches is refused, or is read as a save that's valid" {
  save = encode(odd_keys())
  for at in 1..save.size - 4 {
    for byte in 0..256 {
      var changed = copy save[..save.size - 4]
      changed[at] = u8(byte)
      keys = decode<Text>(with_checksum(changed)) catch :bad_contents { continue }
      expect decode<Text>(encode(keys)) == keys
    }
  }
}
