// The rules about saved data. They run after every change, whichever mutation made it, and if one
// is broken, nothing is saved.
part of state

pub State is saved_state.Stored {
  keeps_members = true
  keeps_jobs = true
  staff_role = Role.collector.rank()

  fn rules(before: State, after: State, edit tx: saved_state.Tx) {
    // A new table won't compile until it's listed here.
    State { names, specimens, notes, asks, last_number: _ } = after
    role = roles.with_rank(tx.role)

    only_own_name = names.all_changes(before.names, (id, _, _) => id == tx.user_id)
    tx.guard_rule("only a collector names someone else", only_own_name or role is :collector)

    listed_by_family = specimens.all_new_values(
      before.specimens,
      specimen => specimen.listed_by,
      id => id == tx.user_id and role is :family | :collector,
    )
    tx.guard_rule("only the family lists specimens, each in their own name", listed_by_family)

    changed_by_lister = specimens.all_changes(before.specimens, (_, old_row, new_row) => {
      was = old_row else return true
      new_row?.fossil == was.fossil
        or role is :collector
        or (role is :family and was.listed_by == tx.user_id)
    })

    tx.guard_rule(
      "only the collector, or whoever listed a specimen, corrects or removes it",
      changed_by_lister,
    )

    decided_by_collector = specimens.all_changes(before.specimens, (_, old_row, new_row) => {
      (was, now) = (old_row?.standing else :unpinned, new_row?.standing else :unpinned)
      now == was or role is :collector or (was == :promised(tx.user_id) and now is :unpinned)
    })

    tx.guard_rule(
      "only the collector pins or gives, though a friend may let go",
      decided_by_collector,
    )

    spoken_for_stays = specimens.all_changes(before.specimens, (_, old_row, new_row) => {
      new_row is not none or old_row?.standing == :unpinned
    })

    tx.guard_rule("a specimen that's pinned or promised is never removed", spoken_for_stays)

    only_spares_go = specimens.all_changes(before.specimens, (_, old_row, new_row) => {
      now = new_row else return true
      now.standing is :unpinned | :pinned
        or old_row?.standing == now.standing
        or after.is_outdone(now.fossil)
    })

    tx.guard_rule(
      "whatever is promised or handed over is outdone by one that stays",
      only_spares_go,
    )

    to_one_asker = specimens.all_changes(before.specimens, (number, old_row, new_row) => {
      (was, now) = (old_row?.standing, new_row?.standing else :unpinned)
      was == now or match now {
        :promised(friend_id) =>
          was == :unpinned and asks.get((number, friend_id))?.is_declined == false
        :given(gift) => was == :promised(gift.friend_id)
        :unpinned | :pinned => true
      }
    })

    tx.guard_rule(
      "an unpinned specimen is promised to one who asked, and goes only to them",
      to_one_asker,
    )

    gifts_are_final = specimens.all_old_rows(before.specimens, was => was.standing is not :given(_))
    tx.guard_rule("a hand-over is final", gifts_are_final)

    notes_by_family = notes.all_changes(before.notes, (_, _, _) => role is :family | :collector)
    tx.guard_rule("only the family writes notes", notes_by_family)

    own_asks = asks.all_changes(before.asks, (key, old_ask, new_ask) => {
      is_declining = old_ask is some(was) and new_ask == Ask { ..was, is_declined: true }
      (role is :friend and key.1 == tx.user_id) or (role is :collector and is_declining)
    })

    tx.guard_rule("a friend asks in their own name, and the collector can only decline", own_asks)

    asked_for_spares = asks.all_changes(before.asks, (key, old_ask, new_ask) => {
      old_ask is not none
        or new_ask is none
        or (before.specimens.get(key.0) is some(specimen) and before.is_spare(specimen))
    })

    tx.guard_rule("only a spare is asked for", asked_for_spares)
  }
}
