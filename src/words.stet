// Reads the words and numerals of a rules file, for the parser. It skips any spaces and comments
// before them. Punctuation needs no help, so the parser takes that straight from the scanner.
//
//   word    = (letter accent* | digit | "_")*
//   numeral = (letter | digit | "_" | "." | "+" | "-")*
import scan
import unicode

const reserved: List<Text> = [
  "tick", "sensor", "let", "rule", "not", "and", "or", "for", "of", "within", "ago", "ever", "once",
  "since", "time",
]

const digits_and_underscore = ascii_set("0123456789_")

// `start` is its offset, for a message about it. The text is empty if something else came next.
pub data Word { start: Size, text: Text }

// What may be a number or a duration. It takes in any letters, so that `10min` is refused whole.
pub data Numeral { start: Size, text: Text }

pub fn Word.is_reserved(self) -> Bool { reserved.has(@text) }

pub fn Word.is_name(self) -> Bool {
  not @text.is_empty() and not @text[0].is_digit() and not @is_reserved()
}

// Returns the composed form, so that all the spellings of a name are one name.
pub fn read(edit input: scan.Scanner) -> Word {
  _ = input.skip_to_token()
  start = input.offset()
  Word { start, text: unicode.nfc(read_as_spelled(edit input)) }
}

// Returns the next word, to compare with a keyword. Those have one spelling, so it isn't composed.
pub fn peek(take input: scan.Scanner) -> Str {
  _ = input.skip_to_token()
  read_as_spelled(edit input)
}

// Reads the next word only if it's this keyword.
pub fn accept(edit input: scan.Scanner, keyword: Str) -> Bool {
  // The first test is quick, and rules out most words. The second rules out a longer one.
  var ahead = copy input
  ahead.eat_token(keyword) and peek(input) == keyword and input.eat_token(keyword)
}

pub fn read_numeral(edit input: scan.Scanner) -> Numeral {
  _ = input.skip_to_token()
  start = input.offset()
  text = input.eat_chars_while(c => c is '0'..='9' | '_' | '.' | '+' | '-' or unicode.is_letter(c))
  Numeral { start, text }
}

fn read_as_spelled(edit input: scan.Scanner) -> Str {
  start = input.offset()
  loop {
    if not input.eat_chars_while(unicode.is_letter).is_empty() {
      _ = input.eat_chars_while(is_accent)
    } else if input.eat_while(digits_and_underscore).is_empty() {
      return input.text_since(start)
    }
  }
}

// An invisible mark would make two names that look the same.
fn is_accent(c: Char) -> Bool {
  if c is '\u{0}'..='\u{7f}' { return false }  // This saves a search of the tables.
  unicode.category(c) is :nonspacing_mark | :spacing_mark and not unicode.is_default_ignorable(c)
}
