// Proves that the catalog and a quake's screen tell a visitor no secret.
part of quakes

pub proof fn same_tags(a: State, b: State, visitor: Viewer, tagged: [Code]) {
  require visitor.cannot_tell(a, b)
  claim if tags(a, visitor, tagged) returns first and tags(b, visitor, tagged) returns second {
    first == second
  }

  prove every code: Code { a.release(visitor, code) == b.release(visitor, code) } by {
    state.same_quake(a, b, visitor, code)
  }
}

pub proof fn list_keeps_secrets(a: State, b: State, now: Now) {
  require state.differ_only_in_secrets(a, b, time.date(now))
  claim if list(none, a, now) returns first and list(none, b, now) returns second {
    first == second
  }

  state.same_catalog(a, b, Viewer(none, now))
}

pub fn get_keeps_secrets(a: State, b: State, now: Now, code: Code) -> ProofOnly<Bool>
    fails nothing {
  proved require state.differ_only_in_secrets(a, b, time.date(now))
  claim result

  proof state.same_quake(a, b, Viewer(none, now), code)

  first = outcomes.of(() => get(none, a, now, code))
  second = outcomes.of(() => get(none, b, now, code))
  proof_only(identical(first, second))
}
