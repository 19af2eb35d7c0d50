// Who may set, replace or delete someone's name.
part of state

fn check_names(before: State, after: State, edit tx: saved_state.Tx, is_secretary: Bool) {
  only_own_name = after.names.all_changes(before.names, (id, _, _) => id == tx.user_id)
  tx.guard_rule("only the secretary sets someone else's name", is_secretary or only_own_name)

  kept_names = tx.keeps_rule(
    "no entry or invitation renames someone who is on the list, is a member or has a password",
    settled_names_stay(before, after, tx),
  )
  proved require kept_names

  kept_accounts = tx.keeps_rule(
    "nobody is deleted while they're on the list or in the register",
    after.names.all_changes(before.names, (id, _, name) => {
      name is not none or not (after.places.has(id) or after.memberships.has(id))
    }),
  )
  proved require kept_accounts
}

// People may rename themselves, but a secretary can't do so by entering their own address.
fn settled_names_stay(before: State, after: State, tx: saved_state.Tx) -> Bool {
  after.names.all_changes(before.names, (id, old_name, name) => {
    if old_name is none or name is none or old_name == name { return true }
    standing = (before.places.has(id), before.memberships.has(id))
    (id == tx.user_id and standing == (after.places.has(id), after.memberships.has(id)))
      or (standing == (false, false) and tx.members.get(id)?.invited == true)
  })
}
