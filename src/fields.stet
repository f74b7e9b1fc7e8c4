// The values that callers send to more than one route.
import smtp
import unicode
import server/owned

// A list's `after` and `limit`, from the query string.
pub type Paging = owned.Wanted<100>

// One line, which is safe in a mail's subject.
pub type Name = Text
  where is_line(it, 200), "must be one line of 1 to 200 characters, with no space around it"

pub type Prose = Text where is_prose(it), "must be 1 to 2,000 characters of plain text"

pub type Email = Text where smtp.Address.parse(it) is not none, "must be an email address"

fn is_line(text: Str, max_chars: Int) -> Bool {
  text.char_count() <= max_chars
    and shows_something(text)
    and unicode.trim(text) == text
    and not text.char_list().any(char => char.is_unsafe_to_print())
}

fn is_prose(text: Str) -> Bool {
  text.char_count() <= 2_000
    and shows_something(text)
    and text.char_list().all(char => char is '\n' | '\r' | '\t' or not char.is_unsafe_to_print())
}

// A zero-width space or the like isn't white space, but a text of nothing else still looks empty.
fn shows_something(text: Str) -> Bool {
  text.char_list().any(char => not char.is_space() and not unicode.is_default_ignorable(char))
}

expect is_prose("Two lines:\r\n\tthe second.\n") and not is_prose("\u{1b}[2J")
expect is_line("Participant support", 19) and is_line("é", 1)
expect not is_line(each("", " ", " a", "a\u{a0}", "a\nb", "abcd"), 3)
