// Tells whether readers could take one person's name for another's.
import unicode

// Each character in the first column passes for the one in the second, as a capital or as a small
// letter. Most are Cyrillic or Greek.
const twins: [(Str, Char)] = [
  ("аα", 'a'), ("вβ", 'b'), ("с", 'c'), ("еε", 'e'), ("нηһ", 'h'), ("ј", 'j'), ("кκ", 'k'),
  ("1iıіιӏ", 'l'), ("мμ", 'm'), ("ν", 'n'), ("0оο", 'o'), ("рρ", 'p'), ("ѕ", 's'), ("тτ", 't'),
  ("хχ", 'x'), ("уυ", 'y'), ("ζ", 'z'),
]

// Names that look alike have the same outline. It leaves out case, spaces, punctuation and whatever
// can't be seen, and keeps accents.
pub fn outline(name: Str) -> Text {
  var kept = ""
  for char in unicode.fold_full(unicode.nfkd(name)).chars {
    if is_lettering(char) { kept.push_char(plain_twin(char)) }
  }

  kept
}

fn is_lettering(char: Char) -> Bool {
  not unicode.is_default_ignorable(char)
    and (unicode.is_letter(char)
      or unicode.is_digit(char)
      or unicode.mark_category(char) is not none)
}

fn plain_twin(char: Char) -> Char {
  twins.first_where(row => row.0.contains("{char}"))?.1 else char
}

// These invisible characters make a browser draw letters in another order, as "nnA" for "Ann".
pub fn reorders_letters(name: Str) -> Bool {
  for char in name.chars {
    if char is '\u{202a}'..='\u{202e}' | '\u{2066}'..='\u{2069}' { return true }
  }

  false
}
