// The rules about saved data. They run after every change, whichever mutation made it, and if one
// is broken, nothing is saved.
part of state

pub State is saved_state.Stored {
  keeps_members = true
  keeps_jobs = true
  staff_role = Role.collector.rank()

  fn rules(before: State, after: State, edit tx: saved_state.Tx) {
    // A new table won't compile until it's listed here.
    State { names, specimens, notes, asks, last_number: _ } = after
    role = roles.with_rank(tx.role)

    only_own_name = names.all_changes(before.names, (id, _, _) => id == tx.user_id)
    tx.guard_rule("only a collector names someone else", only_own_name or role is :collector)

    listed_by_family = specimens.all_new_values(
      before.specimens,
      specimen => specimen.listed_by,
      id => id == tx.user_id and role is :family | :collector,
    )
    tx.guard_rule("only the family lists specimens, each in their own name", listed_by_family)

    changed_by_lister = specimens.all_changes(before.specimens, (_, old_row, new_row) => {
      was = old_row else return true
      new_row?.fossil == was.fossil
        or role is :collector
        or (role is :family and was.listed_by == tx.user_id)
    })

    tx.guard_rule(
      "only the collector, or whoever listed a specimen, corrects or removes it",
      changed_by_lister,
    )

    decided_by_collector = specimens.all_changes(before.specimens, (_, old_row, new_row) => {
      now = new_row else return true
      now.standing == (old_row?.standing else :unpinned) or role is :collector
    })

    tx.guard_rule("only the collector pins", decided_by_collector)

    pinned_stays = specimens.all_changes(before.specimens, (_, old_row, new_row) => {
      old_row?.standing != :pinned or new_row is not none
    })

    tx.guard_rule("a pinned specimen is never removed", pinned_stays)

    notes_by_family = notes.all_changes(before.notes, (_, _, _) => role is :family | :collector)
    tx.guard_rule("only the family writes notes", notes_by_family)

    own_asks = asks.all_changes(before.asks, (key, _, _) => key.1 == tx.user_id and role is :friend)
    tx.guard_rule("only a friend asks, and only in their own name", own_asks)

    asked_for_spares = asks.all_changes(before.asks, (key, old_ask, new_ask) => {
      old_ask is not none
        or new_ask is none
        or (before.specimens.get(key.0) is some(specimen) and before.is_spare(specimen))
    })

    tx.guard_rule("only a spare is asked for", asked_for_spares)
  }
}
