// The rules about saved data. They run after every change, whichever mutation made it, and if one
// is broken, nothing is saved. Each `proved require` has the prover show that no mutation can break
// that rule, including one that's added later.
part of state

pub State is saved_state.Stored {
  keeps_members = true
  keeps_jobs = true
  staff_role = Role.collector.rank()

  fn rules(before: State, after: State, edit tx: saved_state.Tx) {
    // A new table won't compile until it's listed here.
    State { names, specimens, notes, asks, last_number: _ } = after
    role = roles.with_rank(tx.role)
    is_family = role is :family | :collector

    // ## Who may change what

    only_own_name = names.all_changes(before.names, (id, _, _) => id == tx.user_id)
    kept_names =
      tx.keeps_rule("only a collector names someone else", only_own_name or role is :collector)
    proved require kept_names

    listed = specimens.all_new_values(
      before.specimens,
      it => it.listed_by,
      id => id == tx.user_id and is_family,
    )
    kept_listed = tx.keeps_rule("only the family lists specimens, each in their own name", listed)
    proved require kept_listed

    corrected = specimens.all_changes(
      before.specimens,
      (_, was, now) => may_correct(role, tx.user_id, was, now),
    )
    kept_corrected = tx.keeps_rule(
      "only the collector, or whoever listed a specimen, corrects or removes it",
      corrected,
    )
    proved require kept_corrected

    // Otherwise one of the family could take a specimen over, and then correct it.
    same_lister = specimens.all_changes(
      before.specimens,
      (_, was, now) => was is none or now is none or was?.listed_by == now?.listed_by,
    )
    kept_lister = tx.keeps_rule("a specimen stays in the name of whoever listed it", same_lister)
    proved require kept_lister

    noted = notes.all_changes(before.notes, (number, _, _) => {
      specimen = before.specimens.get(number) else return is_family
      is_in_charge(role, tx.user_id, specimen)
    })

    kept_noted =
      tx.keeps_rule("only the collector, or whoever listed a specimen, writes its notes", noted)
    proved require kept_noted

    decided = specimens.all_changes(
      before.specimens,
      (_, was, now) => may_decide(role, tx.user_id, was, now),
    )
    kept_decided =
      tx.keeps_rule("only the collector pins or gives, though a friend may let go", decided)
    proved require kept_decided

    asked = asks.all_changes(before.asks, (key, was, now) => {
      (role is :friend and key.1 == tx.user_id) or (role is :collector and is_declining(was, now))
    })

    kept_asked =
      tx.keeps_rule("a friend asks in their own name, and the collector can only decline", asked)
    proved require kept_asked

    // ## Catalog numbers

    // With the invariants on `last_number`, this rules out the number of one that was removed.
    is_unused = specimens.all_changes(
      before.specimens,
      (number, was, _) => was is not none or number > before.last_number,
    )
    kept_unused = tx.keeps_rule("a new specimen gets a number that was never used", is_unused)
    proved require kept_unused

    // ## Kinds and beds

    // `Name` can't say this, since it has to take those that were saved before there was a rule.
    named = specimens.all_changes(before.specimens, (_, was, now) => {
      Fossil { kind, bed, .. } = now?.fossil else return true
      (was?.fossil.kind == kind or is_visible(kind)) and (was?.fossil.bed == bed or is_visible(bed))
    })

    kept_named = tx.keeps_rule("a specimen is never given an invisible kind or bed", named)
    proved require kept_named

    // ## What a request records

    for_spares = asks.all_changes(before.asks, (key, was, now) => {
      was is not none or now is none or before.offers(key.0)
    })

    kept_for_spares = tx.keeps_rule("only a spare that's on offer is asked for", for_spares)
    proved require kept_for_spares

    as_offered = asks.all_changes(before.asks, (key, was, now) => {
      was is not none or now is none or now?.fossil == before.specimens.get(key.0)?.fossil
    })

    kept_as_offered = tx.keeps_rule("a request records the fossil as it was offered", as_offered)
    proved require kept_as_offered

    as_asked = asks.all_changes(
      before.asks,
      (_, was, now) => was is none or now is none or is_declining(was, now),
    )
    kept_as_asked = tx.keeps_rule("a request can be declined, but never rewritten", as_asked)
    proved require kept_as_asked

    // ## What may leave the drawer

    best_stays =
      specimens.all_changes(before.specimens, (_, was, now) => after.keeps_a_better(was, now))
    kept_best =
      tx.keeps_rule("whatever is promised or handed over is outdone by one that stays", best_stays)
    proved require kept_best

    to_one = specimens.all_changes(
      before.specimens,
      (number, was, now) => after.goes_to_one_asker(number, was, now),
    )
    kept_to_one = tx.keeps_rule(
      "an unpinned specimen is promised to one who asked, and goes only to them",
      to_one,
    )
    proved require kept_to_one

    to_a_friend = specimens.all_changes(
      before.specimens,
      (_, was, now) => goes_to_a_friend(tx.members, was, now),
    )
    kept_to_a_friend = tx.keeps_rule(
      "a spare is only promised or handed over to a club friend who isn't disabled",
      to_a_friend,
    )
    proved require kept_to_a_friend

    stays = specimens.all_changes(
      before.specimens,
      (_, was, now) => now is not none or was?.standing == :unpinned,
    )
    kept_stays = tx.keeps_rule("a specimen that's pinned or promised is never removed", stays)
    proved require kept_stays

    is_final = specimens.all_old_rows(before.specimens, was => was.standing is not :given(_))
    kept_final = tx.keeps_rule("a hand-over is final", is_final)
    proved require kept_final

    notes_are_final = notes.all_changes(
      before.notes,
      (number, _, _) => before.specimens.get(number)?.standing is not some(:given(_)),
    )
    kept_final_notes = tx.keeps_rule("the notes on a gift are final", notes_are_final)
    proved require kept_final_notes
  }

  // These are true of all the rows. A new release also tests them on the rows that it starts with.
  fn invariants(before: State, after: State, edit checks: saved_state.Checks) {
    State { specimens, notes, asks, last_number, .. } = after

    kept_counting = checks.keeps_rule(
      "the last catalog number never goes down",
      last_number >= before.last_number,
    )
    proved require kept_counting

    numbered = specimens.all_changes(before.specimens, (number, was, now) => {
      now is none or was?.number == now?.number or (now?.number == number and number <= last_number)
    })

    kept_numbered = checks.keeps_rule("a specimen is saved under its own, counted number", numbered)
    proved require kept_numbered

    // This can be broken from either table, so it takes two rules.
    answers = specimens.all_changes(before.specimens, (number, was, now) => {
      friend_id = now?.standing.friend_id() else return true
      was?.standing.friend_id() == friend_id or is_open(asks.get((number, friend_id)))
    })

    kept_answers = checks.keeps_rule("a promise or a gift answers an open request", answers)
    proved require kept_answers

    stays_open = asks.all_changes(before.asks, (key, was, now) => {
      is_open(now) or not is_open(was) or specimens.get(key.0)?.standing.friend_id() != key.1
    })

    kept_open = checks.keeps_rule("a request stays open while it's promised or given", stays_open)
    proved require kept_open

    has_notes = specimens.all_changes(before.specimens, (number, was, now) => {
      (was is none) == (now is none) or after.has_own_notes(number)
    }) and notes.all_changes(before.notes, (number, _, _) => after.has_own_notes(number))

    kept_has_notes = checks.keeps_rule("a specimen and its notes come and go together", has_notes)
    proved require kept_has_notes

    proved require if before.is_valid() and checks.have_passed() { after.is_valid() }
  }
}

// What the invariants add up to. They look only at the rows that changed, and this is about all.
spec fn State.is_valid(self) -> Bool {
  every number: Int {
    match @specimens.row(number) {
      some(specimen) => specimen.number == number
        and number <= @last_number
        and @notes.row(number)?.owner == the_family
        and match specimen.standing {
          :promised(friend_id) => @asks.row((number, friend_id))?.is_declined == false
          :given(gift) => @asks.row((number, gift.friend_id))?.is_declined == false
          :unpinned | :pinned => true
        }
      none => @notes.row(number) is none
    }
  }
}

pub proof fn new_state_is_valid() { claim State {}.is_valid() }

// In these, `was` is none for a row that's being added, and `now` for one that's being removed.

fn may_correct(role: Role, user_id: Str, was: Specimen?, now: Specimen?) -> Bool {
  saved = was else return true
  now?.fossil == saved.fossil or is_in_charge(role, user_id, saved)
}

fn is_in_charge(role: Role, user_id: Str, specimen: Specimen) -> Bool {
  role is :collector or (role is :family and specimen.listed_by == user_id)
}

fn may_decide(role: Role, user_id: Str, was: Specimen?, now: Specimen?) -> Bool {
  (from, to) = (was?.standing else :unpinned, now?.standing else :unpinned)
  to == from or role is :collector or (from == :promised(user_id) and to is :unpinned)
}

fn is_open(ask: Ask?) -> Bool { ask?.is_declined == false }

fn State.offers(self, number: Int) -> Bool {
  @specimens.get(number) is some(it) and it.standing is :unpinned and @is_outdone(it.fossil)
}

fn State.has_own_notes(self, number: Int) -> Bool {
  if @specimens.has(number) {
    @notes.get(number)?.owner == the_family
  } else {
    not @notes.has(number)
  }
}

fn is_declining(was: Ask?, now: Ask?) -> Bool {
  was is some(ask) and now == Ask { ..ask, is_declined: true }
}

fn State.keeps_a_better(self, was: Specimen?, now: Specimen?) -> Bool {
  leaving = now else return true
  leaving.standing is :unpinned | :pinned
    or was?.standing == leaving.standing
    or @is_outdone(leaving.fossil)
}

fn State.goes_to_one_asker(self, number: Int, was: Specimen?, now: Specimen?) -> Bool {
  (from, to) = (was?.standing, now?.standing else :unpinned)
  from == to or match to {
    :promised(friend_id) => from == :unpinned and is_open(@asks.get((number, friend_id)))
    :given(gift) => from == :promised(gift.friend_id)
    :unpinned | :pinned => true
  }
}

// A promise or a gift that was made earlier stands, whatever has become of the account since.
fn goes_to_a_friend(accounts: members.Members, was: Specimen?, now: Specimen?) -> Bool {
  friend_id = now?.standing.friend_id() else return true
  was?.standing == now?.standing
    or (accounts.get(friend_id) is some(account)
      and not account.disabled
      and roles.with_rank(account.role) is :friend)
}
