// Reads the lines and names that expressions, measures and rules are written in.

part of ordinals

// Has `read` consume each line that isn't blank. A failure gets its position in the whole text.
fn read_lines(text: Str, read: fn(edit scan.Scanner) fails ParseError) fails ParseError {
  var whole = scan.new(text)
  while whole.skip_to_token() is not none {
    start = whole.offset()
    var line = scan.new(whole.eat_until('\n').trim_suffix("\r"))
    read(edit line) catch problem { fail placed_in_whole(problem, whole, start) }
    if line.skip_to_token() is not none {
      fail whole.error_at(start + line.offset(), "expected the end of the line")
    }
  }
}

// Takes a problem in the piece of `whole` that begins at `start`, and gives it its position there.
fn placed_in_whole(problem: ParseError, whole: scan.Scanner, start: Size) -> ParseError {
  offset = Size.of(start + problem.offset) else panic("a problem lies inside its text")
  whole.error_at(offset, problem.message)
}

// Skips spaces, and returns the offset of what follows them.
fn token_start(edit input: scan.Scanner) -> Size {
  _ = input.skip_to_token()
  input.offset()
}

const name_characters = ascii_set_where(c => c is 'a'..='z' | 'A'..='Z' | '0'..='9' | '_')

fn is_name(text: Str) -> Bool {
  text.get(0) is some(first) and first.is_letter() and text.bytes.all(c => name_characters.has(c))
}

// Reads a name, after any spaces.
fn read_name(edit input: scan.Scanner, if_missing: Str) -> Text fails ParseError {
  _ = input.skip_to_token()
  read_adjacent_name(edit input, if_missing)
}

// Reads a name that has no space before it.
fn read_adjacent_name(edit input: scan.Scanner, if_missing: Str) -> Text fails ParseError {
  start = input.offset()
  name = input.eat_while(name_characters)
  if not is_name(name) { fail input.error_at(start, if_missing) }
  name
}
