// Ordinals on their way through the formats that a caller saves or sends them in.

import bytes { Bytes }
import json { Json }
import ordinals { Ordinal, from_tree, parse }
import /test/helpers/inputs { chain }
import ./samples { LargeSample }

data Checkpoint is Bytes, Json { current: Ordinal, visits: Map<Ordinal, Int> }

test "large ordinals read back as text, fields and keys" (a: LargeSample, b: LargeSample) {
  current = a.ordinal()
  expect parse("{current}") == current
  checkpoint = Checkpoint { current, visits: Map.of_pairs([(current, 1), (b.ordinal(), 2)]) }
  expect bytes.try_decode<Checkpoint>(bytes.encode(checkpoint)) == checkpoint
  expect json.try_decode<Checkpoint>(json.encode(checkpoint)) == checkpoint
}

test "bytes hold the written form, so what was saved earlier still reads" {
  text = "w^(w + 1)*18446744073709551617 + w^w + w + 5"
  expect bytes.encode(parse(text)) == bytes.encode<Text>(text)
  expect bytes.try_decode<Ordinal>(bytes.encode<Text>(text)) == parse(text)
}

test "saved text that isn't a normal form is refused" {
  saved = bytes.encode<Text>(each("", "1 + w", "w + w", "w^(1 + w)", "w^(w", "w +", "-1"))
  expect bytes.try_decode<Ordinal>(saved) is none
}

test "saved bytes that were cut short aren't read as a smaller ordinal" {
  saved = bytes.encode(parse("w^12*34 + 56"))
  expect bytes.try_decode<Ordinal>(saved[..each(0..saved.size)]) is none
}

test "bytes read back at any depth, and JSON up to 100,000 levels" {
  levels = each(1000, 1001, 3000, 100_000, 100_001)
  tower = parse("w^".repeat(levels) + "2", max_depth: levels)
  expect bytes.try_decode<Ordinal>(bytes.encode(tower)) == tower
  if levels <= 100_000 {
    expect json.decode<Ordinal>(json.encode(tower)) == tower
  } else {
    expect json.decode<Ordinal>(json.encode(tower)) fails _
  }
}

test "JSON that's too deep is refused with the limit, as a field and as a key" {
  deep = json.encode("w^".repeat(100_001) + "2")
  text = each(`{"current":` + deep + `,"visits":{}}`, `{"current":"1","visits":{` + deep + `:1}}`)

  _ = json.decode<Checkpoint>(text) catch problem {
    expect "{problem.reason}".contains("nested at most 100000 deep")
    return
  }

  expect false
}

test "a coefficient may be longer than the 5,000 digits that a Nat's own JSON allows" {
  long = parse("w^{"7".repeat(5001)}*{"9".repeat(5001)}")
  expect json.decode<Ordinal>(json.encode(long)) == long
  expect bytes.try_decode<Ordinal>(bytes.encode(long)) == long
}

test "a long chain's ordinal reads back from JSON, as a field and as a key" {
  current = from_tree(chain(each(1003, 100_000)))
  checkpoint = Checkpoint { current, visits: Map.of_pairs([(current, 1)]) }
  saved = json.encode(checkpoint)
  expect json.decode<Checkpoint>(saved) == checkpoint
  expect json.decode_saved<Checkpoint>(saved) == checkpoint
}
