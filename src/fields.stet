// The values that callers send to more than one route.
import smtp
import unicode
import server/owned

// A list's `after` and `limit`, from the query string.
pub type Paging = owned.Wanted<100>

// One line, which is safe in a mail's subject.
pub type Name = Text
  where is_line(it, 200), "must be one line of 1 to 200 characters, with no space around it"

pub type Email = Text where smtp.Address.parse(it) is not none, "must be an email address"

fn is_line(text: Str, max_chars: Int) -> Bool {
  1 <= text.char_count() <= max_chars
    and unicode.trim(text) == text
    and not text.char_list().any(char => char.is_unsafe_to_print())
}

expect is_line("Participant support", 19) and is_line("é", 1)
expect not is_line(each("", " ", " a", "a\u{a0}", "a\nb", "abcd"), 3)
