// Who may change what. Each function refuses in words that the person will understand, before a
// rule in rules.stet would have to.
part of state

fn is_manager(tx: Tx) -> Bool { tx.role >= Role.manager.rank() }

// ## Quakes

fn check_keeps_catalog(tx: Tx) {
  if not is_manager(tx) {
    fail calls.forbidden("Only a data manager can change the catalog.")
  }
}

// A new quake has no date, so adding one never makes anything public.
pub fn State.add_quake(edit self, tx: Tx, code: Code, details: Details) {
  check_keeps_catalog(tx)
  if @quakes.has(code) {
    fail calls.invalid("{code} is already in the catalog.", field: "code")
  }

  @quakes.insert(code, Quake { details })
}
