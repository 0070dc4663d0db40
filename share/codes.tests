const letters: Str = "abcdefghijklmnopqrstuvwxyzABCDEFGHIJKLMNOPQRSTUVWXYZ"

test "a code is found in either case, whatever punctuation is round it" {
  expect mentioned_in("S1222a") == ["S1222a"]
  expect mentioned_in("Compare s0235B (and S0173a/S0235b).") == ["S0173a", "S0235b"]
  expect mentioned_in("plots/run_S1222a_BHZ.png") == ["S1222a"]
  expect mentioned_in("“S1222a”—é S0173a's coda") == ["S0173a", "S1222a"]
  expect mentioned_in("Both S1222as") == ["S1222a"]
}

test "a code is found after any character, but after a letter only in the catalog's case" {
  recased = each("s0235b", "S0235B", "s0235B")
  for number in 0..=255 {
    between = "{Char(u8(number))}"
    expect mentioned_in("S0173a{between}S0235b") == ["S0173a", "S0235b"]

    both = mentioned_in("S0173a{between}{recased}") == ["S0173a", "S0235b"]
    expect both == not letters.contains(between)
  }

  expect mentioned_in("S0173a{each("", "-", "–", "\u{200b}", "和")}S0235b") == ["S0173a", "S0235b"]
}

test "every letter and digit can be in a code, in either case" {
  for at, letter in "abcdefghijklmnopqrstuvwxyz".bytes {
    code = Code("S{(at % 10 * 1111).zero_pad(4)}{Char(letter)}")
    expect mentioned_in(code.lower_ascii()) == [code] and mentioned_in(code.upper_ascii()) == [code]
  }
}

test "what only looks like a code isn't one" {
  expect mentioned_in(
    each("", "S", "Mars2020rover", "MARS2020ROVER", "S12222a", "S1222é", "s1222 a")
  ) == []
}

test "a short code is found unless a letter comes before it, or a letter or a digit after it" {
  short = each("S235b", "s235b", "S235B", "s235B")
  expect mentioned_in(short) == ["S0235b"]
  for number in 0..=255 {
    beside = "{Char(u8(number))}"
    is_word = letters.contains(beside) or "0123456789".contains(beside)
    expect mentioned_in("{beside}{short}").join("")
      == if letters.contains(beside) { "" } else { "S0235b" }
    expect mentioned_in("{short}{beside}").join("") == if is_word { "" } else { "S0235b" }
  }
}

test "a further letter needs a slash or a comma, the code's case, and no letter or digit after it" {
  (code, is_lower) = each(("S0173a", true), ("s173a", true), ("s0173A", false), ("S173A/A", false))
  letter: Str = if is_lower { "b" } else { "B" }
  for number in 0..=255 {
    byte = "{Char(u8(number))}"
    is_word = letters.contains(byte) or "0123456789".contains(byte)
    expect mentioned_in("{code}{byte}{letter}").has("S0173b") == (byte == "/" or byte == ",")
    expect mentioned_in("{code}/{letter}{byte}").has("S0173b") == not is_word

    counts = (if is_lower { letters[..26] } else { letters[26..] }).contains(byte)
    named = if counts { "S0173{byte.lower_ascii()}" } else { "S0173a" }
    expect mentioned_in("{code},{byte}").last() == named
  }
}

test "a further letter follows only a mention, and takes that one's sol" {
  expect mentioned_in("plotS0173a/b,c/d S235b,a")
    == ["S0173a", "S0173b", "S0173c", "S0173d", "S0235a", "S0235b"]
  expect mentioned_in("S0173a/S235b/c") == ["S0173a", "S0235b", "S0235c"]
  expect mentioned_in("S0173S0235b/c") == ["S0173s", "S0235b", "S0235c"]
  expect mentioned_in(
    each("S0173a/B/c", "S0173ab/c", "S0173a//b", "S0173a /b", "S0173a/ b", "S0173a x/b")
  ) == ["S0173a"]
  expect mentioned_in(each("a/b", "/b", "GPS100m/s", "Mars2020r/b", "S0173/b")) == []
}

test "nothing else is guessed at" {
  expect mentioned_in(each("S0173a-c", "S0173a/ｂ", "S0173a\u{ff0f}b", "S0173a/\u{ad}b"))
    == ["S0173a"]
  expect mentioned_in(
    each(
      "Fig. S2a",
      "Fig. S12b",
      "S0173",
      "S173",
      "sol 173",
      "S173 a",
      "Ｓ173a",
      "S173ａ",
      "S1\u{ad}73a",
    )
  ) == []
}

test "a text is cut at each mention" {
  expect pieces("") == []
  expect pieces("S0173S0235b") == [:mention("S0173s", "S0173S"), :words("0235b")]
  expect pieces("S0173S235b") == [:mention("S0173s", "S0173S"), :mention("S0235b", "235b")]
  expect pieces("(s235B)") == [:words("("), :mention("S0235b", "s235B"), :words(")")]
  expect pieces("s173A/B,Cé") == [
    :mention("S0173a", "s173A"), :words("/"), :mention("S0173b", "B"), :words(","),
    :mention("S0173c", "C"), :words("é"),
  ]
  expect pieces("é s0173a,S0235b")
    == [:words("é "), :mention("S0173a", "s0173a"), :words(","), :mention("S0235b", "S0235b")]
}

test "a code that starts a word is found and linked in any text" (before: Text, after: Text) {
  text = "{before} S0173a{after}"
  expect mentioned_in(text).has("S0173a") and pieces(text).has(:mention("S0173a", "S0173a"))
}

test "the pieces of a text spell it exactly" (gaps: List<Text>) {
  text =
    gaps.join(each("S0173a", " s0173a", "S0173A", "S0173", " s173A", "S0173S173a", "S0173a/b,c"))
  rejoined = pieces(text).map(piece => match piece {
    :words(words) => copy words
    :mention(_, typed) => copy typed
  })

  expect rejoined.join("") == text
}

type Sol = Int where 0 <= it <= 1500
type Letter = u8 where 'a' <= it <= 'z'

// One sol's quakes as a scientist might write them. Each further letter has a comma or a slash.
data Run { sol: Sol, first: Letter, further: List<(Bool, Letter)>, is_short: Bool, is_upper: Bool }

test "each quake of a run is found and linked, however the run is written" (runs: List<Run>) {
  var text = "", links = List<Piece>()
  gap: Str = each(" ", "/", ",", "é")
  for run in runs {
    digits = run.sol.zero_pad(if run.is_short { 3 } else { 4 })
    for at, (has_comma, letter) in [(false, run.first)] + run.further {
      lower = if at == 0 { "s{digits}{Char(letter)}" } else { "{Char(letter)}" }
      typed = if run.is_upper { lower.upper_ascii() } else { lower }
      text.add(if at == 0 { gap } else if has_comma { "," } else { "/" })
      text.add(typed)
      links.push(:mention(Code("S{run.sol.zero_pad(4)}{Char(letter)}"), typed))
    }
  }

  expect pieces(text).filter(piece => piece is :mention(_, _)) == links
  named = links.filter_map(link => if link is :mention(code, _) { some(copy code) } else { none })
  expect mentioned_in(text) == Set.of(named).keys().sorted()
}
