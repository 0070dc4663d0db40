// The rules that every change has to follow, whichever mutation, job or sign-up made it. If one is
// broken, nothing is saved. Those with a `proved require` are also proved for every mutation.
part of state

pub State is saved_state.Stored {
  keeps_members = true
  keeps_jobs = true
  staff_role = Role.manager.rank()  // The lowest rank for an export that takes `Staff`.

  fn rules(before: State, after: State, edit tx: Tx) {
    State { names, quakes } = after
    by_manager = tx.role >= Role.manager.rank()

    only_own_name = names.all_changes(before.names, (member_id, _, _) => member_id == tx.user_id)
    tx.guard_rule("only a data manager can set someone else's name", only_own_name or by_manager)

    only_managers = quakes.all_changes(before.quakes, (_, _, _) => by_manager)
    kept_catalog = tx.keeps_rule("only a data manager changes the catalog", only_managers)
    proved require kept_catalog
  }
}
