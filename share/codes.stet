// Quakes' codes. A code such as S0173a is an S, the sol on which the quake was recorded, and a
// letter that tells that sol's quakes apart.

pub const code_size = 6

pub type Code = Text where is_code(it), "Write a quake's code like S0173a."

pub fn is_code(text: Str) -> Bool {
  text.size == code_size and text[0] == 'S' and has_sol(text.bytes) and text[5] is 'a'..='z'
}

fn has_sol(bytes: [u8]) -> Bool {
  bytes.size == code_size and bytes[1..5].all(byte => byte.is_digit())
}

// Reads a code as people type it, in either case.
pub fn parse(typed: Str) -> Code? {
  rest = try typed.trim().lower_ascii().strip_prefix("s")
  Code.of("S{rest}")
}

expect parse("S0173a") == "S0173a" and parse(" s0173A ") == "S0173a"
expect parse(each("", "S173a", "S0173", "S01733", "S0173ab", "T0173a", "S017é")) is none
