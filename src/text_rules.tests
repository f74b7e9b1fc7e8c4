import keys
import maps
import sim
import unicode
import server/scenarios
import ./budget { Award, Change, Decision, Line, Notice, NoticeLine }
import ./scene { Office, amendment_json, award_json, office, transfer_json, with_server }

// ## Texts that look blank

// White space and the characters that don't show, as README.md defines those.
fn unseen_chars() -> List<Char> {
  var found = "\u{2800}\u{fff9}\u{fffa}\u{fffb}\u{1d159}".char_list()
  for property in ["White_Space", "Default_Ignorable_Code_Point"] {
    ranges = unicode.property_ranges(property) else panic("Unicode has this property")
    for range in ranges.chunks(2) {
      for code in range[0]..=range[1] { found.push(Char.of(u32(code)) else continue) }
    }
  }

  found
}

test "no name, justification or note may look empty" {
  chars = unseen_chars()
  expect chars.size > 4_000
  for char in chars {
    for text in ["{char}", "{char} {char}"] {
      expect Name.of(text) is none and Prose.of(text) is none
    }
  }
}

test "any character counts as a text, and in comparing names, just when it shows" {
  unseen = Set.of(unseen_chars())
  for code in 0..=0x10ffff {
    char = Char.of(u32(code)) else continue
    (text, is_seen) = ("{char}", not unseen.has(char))
    is_allowed = is_seen and not char.is_unsafe_to_print()
    expect (Name.of(text) is not none) == is_allowed and (Prose.of(text) is not none) == is_allowed
    expect look_key(text).is_empty() != is_seen
  }
}

// Persian needs a zero-width non-joiner, and an emoji may have a joiner or end with a selector.
test "unseen characters are fine beside ones that show" {
  text = each("می\u{200c}خواهم", "👩\u{200d}🔬", "Hearts ❤\u{fe0f}", "co\u{ad}operate", "0")
  expect Name.of(text) is not none and Prose.of(text) is not none
}

// Sends the text in each field that has to show something.
fn expect_refused_everywhere(at: Office, pending_id: Int, text: Str) {
  (ann, amendments) = (at.ann.client, "{at.award}/amendments")
  dollar: List<Text> = [scene.change("travel", "1")]
  answers = [
    ann.post("{at.award}/transfers", transfer_json("salaries", "travel", "1", text)),
    scene.reply(at.oz.client, :transfer(pending_id), "approve", note: text),
    at.amend(text, dollar),
    ann.post(amendments, amendment_json("Mod 1", dollar, justification: text)),
    at.amend("Mod 1", new_categories: [scene.new_category(text, "1")]),
    ann.post("/awards", award_json(at.oz.id, title: text)),
    ann.post("/awards", award_json(at.oz.id, sponsor: text)),
    ann.post("/awards", award_json(at.oz.id, scene.equal_categories(["salaries", text], 100))),
    scene.post_account(scene.operator(), text, "bo@example.edu", "administrator"),
  ]

  for refused in answers { expect refused.status() == 400 }
}

test "every route refuses a text that's drawn blank, and keeps one that shows as it was typed"
    with scenarios, Keys, keys.KeyChecks = scene.test_keys() {
  with_server(() => {
    at = office()
    id = at.send("salaries", "travel", "12000").int_at("id")
    for text in ["\u{2800}", "\u{fff9}", "\u{fffa}", "\u{fffb}", "\u{1d159}", "\u{2800}\u{200b}"] {
      expect_refused_everywhere(at, id, text)
    }

    expect at.show(:transfer(id)).text_at("status") == "pending"
    for text in ["\u{2801}", "a\u{2800}"] {
      body = transfer_json("salaries", "travel", "1", text)
      sent = at.ann.client.post("{at.award}/transfers", body)
      expect sent.text_at("status") == "applied" and sent.text_at("justification") == text
    }

    expect at.ann.client.get("/transfers").text_at("items.2.justification") == "a\u{2800}"
  })
}

// ## Names that look alike

// Whether an award with these two categories, and another between them, is refused.
fn are_twins(first: Str, second: Str) -> Bool {
  lines = [
    Line { name: first, starting: 1, is_restricted: true },
    Line { name: "in between", starting: 1, is_restricted: false },
    Line { name: second, starting: 1, is_restricted: false },
  ]

  award = Award { title: "Coral reefs", sponsor: "NSF", total: 3, officer_id: 7 }
  _ = budget.open(award, lines) catch :duplicate_category { return true }
  false
}

test "no character that doesn't show makes a new category, even between a letter and its accent" {
  for char in unseen_chars() {
    expect are_twins("caf\u{e9}", "{char}ca{char}fe{char}\u{301}{char}")
  }
}

// Unicode's default rules don't pair the dotless i with I, which README.md says.
test "no change of case or of normal form makes a new category" {
  for code in 0..0x30000 {
    name = "{Char.of(u32(code)) else continue}"
    if name == "ı" { continue }
    for twin in [unicode.upper(name), unicode.lower(name), unicode.nfd(name), unicode.nfc(name)] {
      expect twin == name or are_twins(name, twin)
    }
  }
}

// Each of these differs from the rest in a way that counts, and has several ways to be typed.
table Letter  | spellings: [Str; 3] {
  e           | ["e", "E", "e"]
  e_acute     | ["\u{e9}", "E\u{301}", "e\u{200b}\u{301}"]
  e_two_marks | ["\u{1ec7}", "E\u{323}\u{302}", "e\u{302}\u{34f}\u{323}"]
  cyrillic_e  | ["\u{435}", "\u{415}", "\u{435}"]
  wide_e      | ["\u{ff45}", "\u{ff25}", "\u{ff45}"]
  sigma       | ["σ", "Σ", "ς"]
  hyphen      | ["-", "-", "-"]
}

const gaps: [Str; 5] = ["", " ", "\u{a0}", "  ", "\u{200d}"]

type Word = List<Letter> where 1 <= it.size <= 3

fn typed_somehow(word: Word) -> Text {
  word.map(letter => "{sim.one_of(letter.spellings)}{sim.one_of(gaps)}").join("")
}

test "two names are one category just when they have the same letters, however they're typed" (
  word: Word,
  other: Word,
) {
  expect are_twins(typed_somehow(word), typed_somehow(word))
  expect are_twins(typed_somehow(word), typed_somehow(other)) == (word == other)
}

test "an accent, punctuation or a letter of another alphabet makes a new category" {
  (one, other) = (each(Letter.all), each(Letter.all))
  expect are_twins("caf{one.spellings[0]}", "caf{other.spellings[1]}") == (one == other)
  expect not are_twins("caf", "caf{one.spellings[0]}")
}

// Whether an amendment with the second reference is refused, once one with the first has ended.
fn is_refused_after(first: Str, decision: Decision, second: Str) -> Bool {
  award = Award { title: "Coral reefs", sponsor: "NSF", total: 1, officer_id: 7 }
  var amended = budget.open(award, [Line { name: "travel", starting: 1, is_restricted: false }])
  lines = [NoticeLine { category: "travel", change: Change { target: :existing, amount: 1 } }]
  amended.amend(Notice { reference: first, lines }, :administrator(3), Moment.epoch())
  id = maps.last_key(amended.amendments)
  amended.reply_to_amendment(id, decision, :officer(7), Moment.epoch())

  notice = Notice { reference: second, lines }
  amended.amend(notice, :administrator(3), Moment.epoch()) catch :duplicate_reference {
    return true
  }

  false
}

test "an approved reference, and no other, rules out those with the same letters" (
  word: Word,
  other: Word,
) {
  expect is_refused_after(typed_somehow(word), :approve, typed_somehow(word))
  expect is_refused_after(typed_somehow(word), :approve, typed_somehow(other)) == (word == other)
  expect not is_refused_after(typed_somehow(word), :deny, typed_somehow(word))
}
