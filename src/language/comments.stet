// Only a line feed ends a comment, but an editor may start a new line at other characters. What
// follows one of those would look like code, and never run.
import scan
import /src/problem

const comment_or_text = ascii_set("#\"")
const text_stops = ascii_set("\"\\\n")

// Fails if a comment holds such a character. The source needn't parse.
pub fn check(source: Str) {
  var input = scan.new(source)
  while not input.is_at_end() {
    _ = input.eat_until_one_of(comment_or_text)
    if input.eat("\"") { skip_rest_of_text(edit input) } else { check_comment(edit input) }
  }
}

fn skip_rest_of_text(edit input: scan.Scanner) {
  loop {
    _ = input.eat_until_one_of(text_stops)
    if not (input.eat(`\"`) or input.eat(`\\`) or input.eat(`\`)) { break }
  }

  _ = input.eat("\"")
}

fn check_comment(edit input: scan.Scanner) {
  start = input.offset()
  rest_of_line = input.eat_until('\n')
  comment = if input.eat("\n") { rest_of_line.trim_suffix("\r") } else { rest_of_line }
  for character in comment.chars {
    if character is '\r' | '\u{b}' | '\u{c}' | '\u{85}' | '\u{2028}' | '\u{2029}' {
      (line, code) = (scan.position(input.text, start).line, Int(character).hex(4).upper_ascii())
      fail problem.invalid("line {line}: this comment seems to end at U+{code}, but goes on")
    }
  }
}
