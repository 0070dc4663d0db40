test "names that readers couldn't tell apart have one outline" {
  disguised: Str = each(
    "ines LÓPEZ",
    " Ines  López\u{a0}",
    "Ines López.",
    "Ines Lo\u{301}pez",                   // The accent is a character of its own.
    "In\u{200b}es López\u{3164}\u{2800}",  // None of these three can be seen.
    "Ｉnes 𝖫ópez",
    "lnes López",
    "\u{399}n\u{435}s L\u{43e}\u{301}\u{440}ez",  // These are Greek and Cyrillic.
  )

  expect outline(disguised) == outline("Ines López")
}

test "names that readers can tell apart don't" {
  names: [Str] = ["Ann", "Anna", "Ann B", "Ann 2", "Änn", "Анна", "安", "राम", "रोम"]
  expect Set.of(names.map(name => outline(name))).size == names.size
}

expect reorders_letters(each("\u{202e}nnA", "Lee\u{2067} Ann")) and not reorders_letters("آن Ann")
