// Proves that the page's header tells a visitor nothing that's saved, secret or not.
part of account

pub proof fn me_keeps_secrets(a: State, b: State, now: Now) {
  claim me(none, a, now) == me(none, b, now)
}
