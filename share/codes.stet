// Quakes' codes. A code such as S0173a is an S, the sol on which the quake was recorded, and a
// letter that tells that sol's quakes apart.

pub const code_size = 6
const short_code_size = 5  // Without its leading zero, as in S173a.

pub type Code = Text where is_code(it), "Write a quake's code like S0173a."

pub fn is_code(text: Str) -> Bool {
  text.size == code_size and text[0] == 'S' and has_sol(text.bytes) and text[5] is 'a'..='z'
}

fn has_sol(bytes: [u8]) -> Bool {
  bytes.size == code_size and bytes[1..5].all(byte => byte.is_digit())
}

// Reads a code as people type it, in either case.
pub fn parse(typed: Str) -> Code? {
  rest = try typed.trim().lower_ascii().strip_prefix("s")
  Code.of("S{rest}")
}

expect parse("S0173a") == "S0173a" and parse(" s0173A ") == "S0173a"
expect parse(each("", "S173a", "S0173", "S01733", "S0173ab", "T0173a", "S017é")) is none

// ## Mentions

// These spec functions share nothing with the code that finds mentions, so a slip there can't
// change what mentions are claimed to be.
pub spec fn is_named_in(text: Str, code: Code) -> Bool {
  any end in 1..=text.size { is_named_up_to(text, end, code) }
}

// Whether a mention of the quake ends just before this byte. "A further letter comes straight after
// a mention, and names the quake of the same sol with that letter."
spec fn is_named_up_to(text: Str, end: Int, code: Code) -> Bool {
  decreases end

  if is_full_code_at(text, end - 6, code) or is_short_code_at(text, end - 5, code) { return true }
  is_further_letter_at(text, end - 1, code[5]) and any earlier: Code {
    (every i in 1..=4 { earlier[i] == code[i] }) and is_named_up_to(text, end - 2, earlier)
  }
}

// "A code that's written as the catalog has it is a mention wherever it is. In any other mix of
// cases, it's one unless it follows a letter."
spec fn is_full_code_at(text: Str, at: Int, code: Code) -> Bool {
  0 <= at <= text.size - 6
    and text[at] is 'S' | 's'
    and (every i in 1..=4 { text[at + i] == code[i] })
    and (text[at + 5] == code[5] or text[at + 5] == code[5] - 'a' + 'A')
    and ((every i in 0..6 { text[at + i] == code[i] })
      or at == 0
      or text[at - 1] is not 'a'..='z' | 'A'..='Z')
}

// "A short code is an S, exactly three digits and a letter, in any mix of cases. It names the quake
// with a zero before those digits. It counts only if no ASCII letter comes just before it, and no
// ASCII letter or digit just after it."
spec fn is_short_code_at(text: Str, at: Int, code: Code) -> Bool {
  0 <= at <= text.size - 5
    and text[at] is 'S' | 's'
    and code[1] == '0'
    and (every i in 1..=3 { text[at + i] == code[i + 1] })
    and (text[at + 4] == code[5] or text[at + 4] == code[5] - 'a' + 'A')
    and (at == 0 or text[at - 1] is not 'a'..='z' | 'A'..='Z')
    and (at + 5 == text.size or text[at + 5] is not 'a'..='z' | 'A'..='Z' | '0'..='9')
}

// "A slash or a comma and then one ASCII letter. It counts only if it's in the same case as the
// code's own letter, and no ASCII letter or digit comes just after it." In a run of them, each has
// the case of the one before, and so of the code's.
spec fn is_further_letter_at(text: Str, at: Int, letter: u8) -> Bool {
  2 <= at < text.size
    and text[at - 1] is '/' | ','
    and text[at] == (if text[at - 2] is 'a'..='z' { letter } else { letter - 'a' + 'A' })
    and (at + 1 == text.size or text[at + 1] is not 'a'..='z' | 'A'..='Z' | '0'..='9')
}

fn follows_letter(text: Str, at: Int) -> Bool { at > 0 and is_letter(text[at - 1]) }

fn is_letter(byte: u8) -> Bool { byte is 'a'..='z' | 'A'..='Z' }

fn ends_word(text: Str, end: Int) -> Bool {
  end == text.size or not (is_letter(text[end]) or text[end].is_digit())
}

// After a letter a code's case has to be right, so that "plotS0173a.png" has one and
// "Mars2020rover" doesn't.
fn full_code_at(text: Str, at: Int) -> Code? {
  claim every code: Code { (result == code) == is_full_code_at(text, at, code) }

  if not 0 <= at <= text.size - code_size or text[at] is not 'S' | 's' { return none }
  typed = try text.bytes[at..at + code_size].utf8()
  if follows_letter(text, at) { Code.of(typed) } else { parse(typed) }
}

// A short code has to stand apart, since "GPS100m" and "S100Hz" aren't quakes.
fn short_code_at(text: Str, at: Int) -> Code? {
  claim every code: Code { (result == code) == is_short_code_at(text, at, code) }

  if not 0 <= at <= text.size - short_code_size or text[at] is not 'S' | 's' { return none }
  if follows_letter(text, at) or not ends_word(text, at + short_code_size) { return none }
  parse("S0{try text.bytes[at + 1..at + short_code_size].utf8()}")
}

// The bytes from `start` up to `end` name this quake.
data Mention { code: Code, start: Int, end: Int }

// The b in "S0173a/b". It has to stand alone and match in case, since "S0173a/plots" and
// "S0173a/Z.mseed" are paths.
fn further_letter_after(text: Str, earlier: Mention) -> Code? {
  require 1 <= earlier.end <= text.size - 2
  claim every code: Code {
    (result == code)
      == (is_further_letter_at(text, earlier.end + 1, code[5])
        and every i in 1..=4 { earlier.code[i] == code[i] })
  }

  at = earlier.end + 1
  if text[at - 1] is not '/' | ',' or not ends_word(text, at + 1) { return none }
  if (text[at] is 'a'..='z') != (text[at - 2] is 'a'..='z') { return none }
  parse("{earlier.code[..code_size - 1]}{try text.bytes[at..at + 1].utf8()}")
}

// Every mention, in order. Each is found at its last byte, so a run of further letters is read
// once.
fn mentions(text: Str) -> List<Mention> {
  claim every code: Code {
    is_named_in(text, code) == result.any(mention => mention.code == code)
  }

  var found = List<Mention>()
  for end in 1..=text.size {
    invariant found.strictly_sorted((a, b) => a.end < b.end)
    invariant every mention in found {
      1 <= mention.end < end and is_named_up_to(text, mention.end, mention.code)
    }

    invariant every done in 1..end {
      every code: Code {
        if is_named_up_to(text, done, code) {
          any mention in found { mention.end == done and mention.code == code }
        }
      }
    }

    if mention_up_to(text, end, found.last()) is some(mention) { found.push(mention) }
  }

  found
}

fn mention_up_to(text: Str, end: Int, latest: Mention?) -> Mention? {
  require 1 <= end <= text.size
  proved require every code: Code {
    if end >= 2 and text[end - 2] is '/' | ',' {
      is_named_up_to(text, end - 2, code) == (latest?.end == end - 2 and latest?.code == code)
    }
  }

  claim every code: Code { (result?.code == code) == is_named_up_to(text, end, code) }
  claim if result is some(mention) { mention.end == end }

  if full_code_at(text, end - code_size) is some(code) {
    return Mention { code, start: end - code_size, end }
  }

  if short_code_at(text, end - short_code_size) is some(code) {
    return Mention { code, start: end - short_code_size, end }
  }

  earlier = try latest
  if earlier.end != end - 2 { return none }
  Mention { code: try further_letter_after(text, earlier), start: end - 1, end }
}

// The quakes that a text names, each once and in order.
pub fn mentioned_in(text: Str) -> List<Code> {
  claim every code: Code { result.has(code) == is_named_in(text, code) }

  // Whatever the rule says, a code that a reader can find in the text is never missed.
  claim every code: Code {
    if text.contains(code) { result.has(code) }
  }

  // Nor is a word that's a code without its leading zero.
  claim every code: Code {
    if code[1] == '0' and text.contains(" S{code[2..]} ") { result.has(code) }
  }

  // Nor is the second of a pair that's written as S0173a/b.
  claim every first: Code, second: Code {
    if first[..5] == second[..5] and text.contains("{first}/{second[5..]} ") { result.has(second) }
  }

  prove every at: Int, code: Code {
    if appears_at(text.bytes, code.bytes, at) { is_named_up_to(text, at + 6, code) }
  }

  prove every at: Int, code: Code {
    if code[1] == '0' and appears_at(text.bytes, " S{code[2..]} ".bytes, at) {
      is_named_up_to(text, at + 6, code)
    }
  }

  prove every at: Int, first: Code, second: Code {
    if first[..5] == second[..5] and appears_at(text.bytes, "{first}/{second[5..]} ".bytes, at) {
      is_named_up_to(text, at + 6, first) and is_named_up_to(text, at + 8, second)
    }
  }

  distinct(mentions(text).map(mention => copy mention.code))
}

// The parts of a figure that can tag its post.
pub data FigureWords { name: Text, caption: Text }

// The server tags a post with these, and the page's forms ask for a forecast of the same. The
// title, the text, each file name and each caption are read on their own.
pub fn mentioned_in_post(title: Str, text: Str, figures: [FigureWords]) -> List<Code> {
  claim every code: Code {
    result.has(code)
      == (is_named_in(title, code) or is_named_in(text, code) or any figure in figures {
        is_named_in(figure.name, code) or is_named_in(figure.caption, code)
      })
  }

  in_figures = figures.flat_map(figure => mentioned_in(figure.name) + mentioned_in(figure.caption))
  distinct(mentioned_in(title) + mentioned_in(text) + in_figures)
}

pub fn distinct(found: [Code]) -> List<Code> {
  claim every code: Code { result.has(code) == found.has(code) }
  claim result.strictly_sorted((a, b) => a < b)

  var unique = List<Code>()
  ordered = found.sorted()
  for at, code in ordered {
    invariant unique.strictly_sorted((a, b) => a < b)
    invariant if at == 0 { unique.is_empty() } else { unique.last() == ordered[at - 1] }

    if unique.last() != code { unique.push(code) }
  }

  unique
}

// This takes linear time, since a post may have thousands of tags.
pub fn without(found: [Code], left_out: [Code]) -> List<Code> {
  claim result == found.filter(code => not left_out.has(code))

  unwanted = Set.of(left_out)
  found.filter(code => not unwanted.has(code))
}

pub type Piece = words(Text) | mention(code: Code, typed: Text)

spec fn Piece.shown(self) -> [u8] {
  match self {
    :words(words) => words.bytes
    :mention(_, typed) => typed.bytes
  }
}

// Cuts a text at its mentions, so that a page can make each a link.
pub fn pieces(text: Str) -> List<Piece> {
  // "A post's words are shown exactly as its author typed them."
  claim result.flat_map(piece => piece.shown()) == text.bytes

  var found = List<Piece>(), done = 0
  for mention in mentions(text) {
    invariant 0 <= done <= text.size
      and found.flat_map(piece => piece.shown()) == text.bytes[..done]

    Mention { code, start, end } = mention

    // In "S0173S235b", two codes share a letter. The first keeps it, and a short code links from
    // the rest.
    if start < done and end - start == code_size { continue }
    if done < start { found.push(:words(text[done..start])) }
    found.push(:mention(code, text[max(done, start)..end]))
    done = end
  }

  if done < text.size { found.push(:words(text[done..])) }
  found
}
