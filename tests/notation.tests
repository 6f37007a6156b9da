import json
import ordinals { Ordinal, parse }

test "a written form reads back as it was written" {
  text = each(
    "0",
    "7",
    "w",
    "w + 1",
    "w*2",
    "w^2*3 + w + 5",
    "w^w*2",
    "w^(w*2)",
    "w^(w + 1)*2 + w^w + w^10",
    "w^(w^(w^w))",
    "w^18446744073709551616*18446744073709551617 + 18446744073709551618",
  )

  expect "{parse(text)}" == text
}

test "other spellings are read, and come out in the one written form" {
  (text, written) = each(
    ("ω^2·3+ω", "w^2*3 + w"),
    (" w ^ ( 2 ) * 3\n", "w^2*3"),
    ("w^w^2*3", "w^(w^2)*3"),
    ("w^1*1 + w^0*007", "w + 7"),
    ("0 + w^3*0 + w + 0", "w"),
  )

  expect "{parse(text)}" == written
}

test "what isn't a normal form is refused, at the place where it goes wrong" {
  (text, column, message) = each(
    ("", 1, "expected a number or w"),
    ("-1", 1, "expected a number or w"),
    ("w +", 4, "expected a number or w"),
    ("w^", 3, "expected a number, w or ("),
    ("w*w", 3, "expected a number"),
    ("1 + w", 5, "each term needs a smaller exponent than the one before it"),
    ("w^(w + w)", 8, "each term needs a smaller exponent than the one before it"),
    ("w^2 + w^(w^w + 1)*2", 7, "each term needs a smaller exponent than the one before it"),
    ("w^w^(w + 1", 11, "expected `)`"),
  )

  expect parse(text) fails ordinals.ParseError { message, offset: column - 1, line: 1, column }
}

test "nothing may be left open or left over" {
  expect parse(each("w^(w", "w)", "2*w", "2^w", "w w", "1 2", "w^2^3", "w*2*3")) fails _
}

test "these ordinals are in rising order" {
  rising = ["0", "9", "10", "w", "w + 1", "w*2", "w^2", "w^2 + w*9", "w^w", "w^w*2", "w^(w + 1)"]
  i = each(0..rising.size)
  j = each(0..rising.size)
  expect parse(rising[i]).compare(parse(rising[j])) == (i - j).sign()
}

test "the limit on nesting is exact, and the caller can change it" {
  expect parse("w^".repeat(100_000) + "2") succeeds
  expect parse("w^".repeat(100_001) + "2") fails ordinals.ParseError {
    message: "exponents are nested deeper than max_depth, which is 100000",
    ..,
  }

  expect parse("w^".repeat(1000) + "2", max_depth: 1000) succeeds
  expect parse("w^".repeat(1001) + "2", max_depth: 1000) fails _
  expect parse("w^(".repeat(1_000_000)) fails _
  expect parse("w^".repeat(1001) + "2", max_depth: 1001) succeeds
  expect parse("w^(w^2)", max_depth: 1) fails ordinals.ParseError {
    message: "exponents are nested deeper than max_depth, which is 1",
    ..,
  }
}

test "any text is either refused, or has a written form that reads back" (picks: List<u8>) {
  tokens = ["w", "w", "^", "^(", ")", "*", "+", "0", "1", "2", " ", "ω"]
  ordinal = parse(picks.map(pick => tokens[pick % 12]).join("")) catch _ { return }
  expect parse("{ordinal}") == ordinal
}

test "JSON holds the written form, and nothing but a normal form" {
  expect json.encode([parse("w^2+1")]) == `["w^2 + 1"]`
  expect json.try_decode<Ordinal>(`"w^2 + 1"`) == parse("w^2 + 1")
  expect json.try_decode<Ordinal>(`"1 + w"`) is none
}

test "only a finite ordinal is a number" {
  expect parse("0").to_int() == 0 and parse("12").to_int() == 12
  expect parse("9223372036854775808").to_int() is none and parse("9223372036854775808").is_finite()
  expect parse("w + 1").to_nat() is none and not parse("w + 1").is_finite()
}
