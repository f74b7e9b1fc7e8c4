// Which texts are accepted, and which names look alike. README.md has the definitions.
import unicode

// One line, which is safe in a mail's subject.
pub type Name = Text
  where is_line(it, 200), "must be one line of 1 to 200 characters, with no space around it"

pub type Prose = Text where is_prose(it), "must be 1 to 2,000 characters of plain text"

fn is_line(text: Str, max_chars: Int) -> Bool {
  text.char_count() <= max_chars
    and shows_something(text)
    and unicode.trim(text) == text
    and not text.char_list().any(char => char.is_unsafe_to_print())
}

fn is_prose(text: Str) -> Bool {
  text.char_count() <= 2_000
    and shows_something(text)
    and text.char_list().all(char => char is '\n' | '\r' | '\t' or not char.is_unsafe_to_print())
}

// A zero-width space or the like isn't white space, but a text of nothing else still looks empty.
fn shows_something(text: Str) -> Bool { text.char_list().any(shows) }

fn shows(char: Char) -> Bool {
  not (char.is_space() or unicode.is_default_ignorable(char) or is_drawn_blank(char))
}

// Unicode doesn't list these as unseen: Braille's blank, the annotation marks and the null
// notehead.
fn is_drawn_blank(char: Char) -> Bool { char is '\u{2800}' | '\u{fff9}'..='\u{fffb}' | '\u{1d159}' }

// Two names or references look alike if they have the same key. What doesn't show is dropped first,
// since it may stand between a letter and its accent.
pub fn look_key(name: Str) -> Text {
  var seen = ""
  for char in name.chars {
    if shows(char) { seen.push_char(char) }
  }

  unicode.name_key(seen)
}

expect is_prose("Two lines:\r\n\tthe second.\n") and not is_prose("\u{1b}[2J")
expect is_line("Participant support", 19) and is_line("é", 1)
expect not is_line(each("", " ", " a", "a\u{a0}", "a\nb", "abcd"), 3)
