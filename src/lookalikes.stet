// Tells whether readers could take one person's name for another's.
import unicode

// Each character in the first column passes for the one in the second, as a capital or as a small
// letter. Most are Cyrillic or Greek.
const twins: [(Str, Char)] = [
  ("аαɑ", 'a'), ("вβ", 'b'), ("с", 'c'), ("ԁ", 'd'), ("еε", 'e'), ("ɡ", 'g'), ("нηһ", 'h'),
  ("ј", 'j'), ("кκ", 'k'), ("1iıіιӏɩǀ|", 'l'), ("мμ", 'm'), ("ν", 'n'), ("0оο", 'o'), ("рρ", 'p'),
  ("ԛ", 'q'), ("ѕ", 's'), ("тτ", 't'), ("ѵ", 'v'), ("ԝ", 'w'), ("хχ", 'x'), ("уυү", 'y'),
  ("ζ", 'z'),
]

// Names that look alike have the same outline. It leaves out case, spaces, punctuation and whatever
// can't be seen, and keeps accents.
pub fn outline(name: Str) -> Text {
  var kept = ""
  for char in unicode.fold_full(unicode.nfkd(name)).chars {
    plain = plain_twin(char)
    if is_lettering(plain) { kept.push_char(plain) }
  }

  kept.replace("rn", "m").replace("vv", "w")
}

fn is_lettering(char: Char) -> Bool {
  not unicode.is_default_ignorable(char)
    and (unicode.is_letter(char)
      or unicode.is_digit(char)
      or unicode.mark_category(char) is not none)
}

fn plain_twin(char: Char) -> Char {
  twins.first_where(row => row.0.contains("{char}"))?.1 else char
}

// The table can't have every letter that passes for a Latin one, but such a letter has to share a
// word with real ones, unless the whole word is faked.
pub fn mixes_alphabets(name: Str) -> Bool {
  name.split(' ').list().any(word => {
    scripts = "{word}{unicode.nfkd(word)}".chars.list().map(unicode.script)
    scripts.has(:latin) and scripts.any(script => script is not :latin | :common | :inherited)
  })
}

// These invisible characters make a browser draw letters in another order, as "nnA" for "Ann".
pub fn reorders_letters(name: Str) -> Bool {
  for char in name.chars {
    if char is '\u{202a}'..='\u{202e}' | '\u{2066}'..='\u{2069}' { return true }
  }

  false
}
