// A refusal can give a secret away as well as a reply can, so the proofs compare both.

pub type Outcome<T, E> = replied(T) | refused(E)

pub fn of<T, E>(query: fn() -> T fails E) -> Outcome<T, E> {
  :replied(query() catch refusal { return :refused(refusal) })
}
