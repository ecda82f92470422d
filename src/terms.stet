// The words that the claims use, written from SPEC.md and NOTES.md. None of this is built. It
// shares only `outdoes`, `tray_of` and `tray_key` with the code, which each have a claim, and
// `Run.has` and `is_visible`, which are tested.
part of state

// ## People

pub spec fn is_collector(user: User) -> Bool { user.role >= Role.collector.rank() }

// The collector is one of the family.
pub spec fn is_of_family(user: User) -> Bool { user.role >= Role.family.rank() }

pub spec fn is_friend(user: User) -> Bool { Role.friend.rank() <= user.role < Role.family.rank() }

pub spec fn is_enabled_friend(accounts: members.Members, id: Str) -> Bool {
  accounts.get(id) is some(member)
    and not member.disabled
    and Role.friend.rank() <= member.role < Role.family.rank()
}

// ## The drawer

pub spec fn State.saved(self, number: Int) -> Specimen? { @specimens.row(number) }

// Whether this is a saved specimen, which may have been given away.
pub spec fn State.holds(self, specimen: Specimen) -> Bool {
  any number: Int { @specimens.row(number) == specimen }
}

// Whether a specimen is still in the drawer, and has this kind and bed.
pub spec fn Specimen.lies_in(self, key: TrayKey) -> Bool { @tray_key() == key }

// Whether these are all of the drawer's specimens of one kind and bed, and no others.
pub spec fn State.is_tray(self, tray: [Specimen], key: TrayKey) -> Bool {
  (every specimen in tray { @holds(specimen) and specimen.lies_in(key) }) and every number: Int {
    if @specimens.row(number) is some(specimen) and specimen.lies_in(key) { tray.has(specimen) }
  }
}

// Whether these are from one tray, and each specimen there is matched or outdone by one of them.
pub spec fn State.are_leaders(self, some_of_tray: [Specimen], key: TrayKey) -> Bool {
  opaque

  (every leader in some_of_tray { @holds(leader) and leader.lies_in(key) }) and every number: Int {
    if @specimens.row(number) is some(specimen) and specimen.lies_in(key) {
      any leader in some_of_tray { leader.is_as_good_as(specimen) }
    }
  }
}

pub spec fn Specimen.is_as_good_as(self, other: Specimen) -> Bool {
  (own, theirs) = (@fossil.measures, other.fossil.measures)
  own.size >= theirs.size
    and own.completeness >= theirs.completeness
    and own.detail >= theirs.detail
}

// Rule 20: whether its kind and its bed can each be seen, or else are as they were saved.
pub spec fn has_no_new_invisible_name(fossil: Fossil, saved: Fossil?) -> Bool {
  (is_visible(fossil.kind) or saved?.kind == fossil.kind)
    and (is_visible(fossil.bed) or saved?.bed == fossil.bed)
}

// ## Keepers and spares

pub spec fn State.has_better(self, fossil: Fossil) -> Bool {
  any number: Int {
    @specimens.row(number) is some(other)
      and other.lies_in(tray_of(fossil))
      and outdoes(other.fossil.measures, fossil.measures)
  }
}

// Rule 1. What the family is shown and what the friends are offered are both held to this.
pub spec fn State.has_as_spare(self, specimen: Specimen) -> Bool {
  opaque

  specimen.standing is :unpinned | :promised(_) and @has_better(specimen.fossil)
}

// A promised spare leaves the friends' list.
pub spec fn State.has_on_offer(self, specimen: Specimen) -> Bool {
  opaque

  @has_as_spare(specimen) and specimen.standing is not :promised(_)
}

// ## Requests

pub spec fn State.saved_ask(self, number: Int, friend_id: Str) -> Ask? {
  @asks.row((number, friend_id))
}

// Rule 8: a request shows its fossil as it was offered, or as it is while it's a spare or theirs.
pub spec fn State.may_show_asker(self, number: Int, friend_id: Str, fossil: Fossil) -> Bool {
  opaque

  @saved_ask(number, friend_id)?.fossil == fossil
    or (@saved(number) is some(now)
      and fossil == now.fossil
      and (@has_as_spare(now) or (now.standing is :given(gift) and gift.friend_id == friend_id)))
}

// The mark "Changed since asked": what was asked for, if it differs from the fossil as it is now.
pub spec fn Ask.mark_against(self, now: Fossil) -> Fossil? {
  opaque

  (was, own) = (@fossil.measures, now.measures)
  differs = tray_of(@fossil).0 != tray_of(now).0
    or tray_of(@fossil).1 != tray_of(now).1
    or was.size != own.size
    or was.completeness != own.completeness
    or was.detail != own.detail
  if differs { @fossil } else { none }
}

// ## Secrets

// The specimen with this number, unless that's a keeper.
pub spec fn State.unless_keeper(self, number: Int) -> Specimen? {
  specimen = try @saved(number)
  if @has_as_spare(specimen) or specimen.standing is :given(_) { specimen } else { none }
}

pub spec fn State.promised_to(self, number: Int) -> Text? {
  if @saved(number)?.standing is some(:promised(friend_id)) { friend_id } else { none }
}

// Rule 8: whether two drawers have the same spares, gifts, promises, requests and people's names.
// Their keepers may differ in any way, even in how many there are.
pub spec fn State.differs_only_in_keepers(self, other: State) -> Bool {
  identical(@names, other.names) and identical(@asks, other.asks) and every number: Int {
    @unless_keeper(number) == other.unless_keeper(number)
      and @promised_to(number) == other.promised_to(number)
  }
}

// ## Changes

// Whether every other specimen is as it was, with its notes, and so is every request.
pub spec fn State.only_changed(self, before: State, number: Int) -> Bool {
  @specimens.differs_only_at(before.specimens, number)
    and @notes.differs_only_at(before.notes, number)
    and identical(@asks, before.asks)
}

// Whether every other request is as it was.
pub spec fn State.only_changed_ask(self, before: State, number: Int, friend_id: Str) -> Bool {
  @asks.differs_only_at(before.asks, (number, friend_id))
}

// Whether every specimen is as it was, with its notes.
pub spec fn State.has_same_specimens(self, before: State) -> Bool {
  identical(@specimens, before.specimens) and identical(@notes, before.notes)
}

// Whether one specimen has been given this standing, and nothing else about any specimen changed.
pub spec fn State.has_decided(self, before: State, number: Int, standing: Standing) -> Bool {
  before.saved(number) is some(was)
    and @saved(number) == Specimen { ..was, standing }
    and @specimens.differs_only_at(before.specimens, number)
    and identical(@notes, before.notes)
}

pub spec fn State.has_same_asks(self, before: State) -> Bool { identical(@asks, before.asks) }

pub spec fn State.has_notes(self, number: Int, notes: Notes) -> Bool {
  @notes.row(number) == Private(the_family, SavedNotes { notes })
}

// ## Imports

pub spec fn State.has_tray(self, key: TrayKey) -> Bool {
  any number: Int { @saved(number)?.lies_in(key) == true }
}

pub spec fn State.has_newly_on_offer(self, before: State, specimen: Specimen) -> Bool {
  @has_on_offer(specimen)
    and not (before.saved(specimen.number) is some(was) and before.has_on_offer(was))
}

pub spec fn State.has_newly_on_hold(self, before: State, specimen: Specimen) -> Bool {
  specimen.standing is :promised(_)
    and not @has_as_spare(specimen)
    and before.saved(specimen.number) is some(was)
    and before.has_as_spare(was)
}

pub spec fn State.last_used(self) -> Int { @last_number }

// Whether one specimen is as it was, with its notes, or is still not there.
pub spec fn State.has_same(self, before: State, number: Int) -> Bool {
  @saved(number) == before.saved(number) and @notes.row(number) == before.notes.row(number)
}

// Rule 13: whether this person could have got here by listing, correcting and pinning alone.
pub spec fn State.is_reached_by_hand(self, before: State, user: User) -> Bool {
  identical(@asks, before.asks)
    and identical(@names, before.names)
    and @last_number >= before.last_number
    and every number: Int {
      @has_same(before, number)
        or (@saved(number) is some(now)
          and @notes.row(number)?.owner == the_family
          and has_no_new_invisible_name(now.fossil, before.saved(number)?.fossil)
          and match before.saved(number) {
            some(was) => was.standing is not :given(_)
              and (is_collector(user) or (is_of_family(user) and was.listed_by == user.id))
              and (now.number, now.listed_by) == (was.number, was.listed_by)
              and (now.standing == was.standing
                or (is_collector(user) and was.standing is :unpinned and now.standing is :pinned))
            none => is_of_family(user)
              and before.last_number < number <= @last_number
              and (now.number, now.listed_by) == (number, user.id)
              and (now.standing is :unpinned or (is_collector(user) and now.standing is :pinned))
          })
    }
}

pub spec fn State.has_made(self, before: State, change: Change) -> Bool {
  before.saved(change.number) is some(was)
    and @saved(change.number) == Specimen {
      ..was,
      fossil: change.fossil.now,
      standing: if change.pins { :pinned } else { was.standing },
    }
    and every notes: Notes {
      if before.has_notes(change.number, notes) {
        @has_notes(change.number, Notes {
          finder: change.finder?.now else notes.finder,
          place: change.place?.now else notes.place,
          story: change.story?.now else notes.story,
        })
      }
    }
}

// Whether these finds have been listed, in order, under the next numbers.
pub spec fn State.has_listed(
  self,
  before: State,
  user: User,
  finds: [NewFind],
  numbers: [Int],
) -> Bool {
  numbers.size == finds.size
    and @last_number == before.last_number + finds.size
    and every i in 0..finds.size {
      numbers[i] == before.last_number + 1 + i
        and @saved(numbers[i]) == Specimen {
          number: numbers[i],
          fossil: finds[i].label.fossil,
          listed_by: user.id,
          standing: if finds[i].is_pinned { :pinned } else { :unpinned },
        }
        and @has_notes(numbers[i], finds[i].label.notes)
    }
}

// Rule 12: whether all of a plan has been saved, and every other specimen is as it was.
pub spec fn State.has_carried_out(
  self,
  before: State,
  user: User,
  plan: Plan,
  numbers: [Int],
) -> Bool {
  @has_listed(before, user, plan.new_finds, numbers)
    and (every change in plan.changes { @has_made(before, change) })
    and every number: Int {
      before.last_number < number <= @last_number
        or (any change in plan.changes { change.number == number })
        or @has_same(before, number)
    }
}

// ## Runs of numbers

// Whether this is a specimen in the run, and is neither pinned, promised nor given away.
pub spec fn State.has_removable(self, run: Run, number: Int) -> Bool {
  run.has(number) and @saved(number)?.standing == :unpinned
}

// Whether something would still outdo this fossil if the whole run went.
pub spec fn State.has_better_outside(self, run: Run, fossil: Fossil) -> Bool {
  any number: Int {
    @saved(number) is some(other) and not run.has(other.number) and other.outdoes_in_tray(fossil)
  }
}

// Whether something will still outdo it once the run's list has gone.
pub spec fn State.has_better_after(self, run: Run, fossil: Fossil) -> Bool {
  any number: Int {
    @saved(number) is some(other) and other.outlasts(run) and other.outdoes_in_tray(fossil)
  }
}

pub spec fn Specimen.outlasts(self, run: Run) -> Bool {
  not run.has(@number) or @standing is not :unpinned
}

// `outdoes` compares only measures. This also takes being in the drawer, in that fossil's tray.
pub spec fn Specimen.outdoes_in_tray(self, fossil: Fossil) -> Bool {
  @lies_in(tray_of(fossil)) and outdoes(@fossil.measures, fossil.measures)
}

// Rule 18: it's outside the run, it will be a spare, and it wouldn't be if the whole run went.
pub spec fn State.needs_warning(self, run: Run, specimen: Specimen) -> Bool {
  opaque

  not run.has(specimen.number)
    and specimen.standing is :unpinned | :promised(_)
    and @has_better_after(run, specimen.fossil)
    and not @has_better_outside(run, specimen.fossil)
}
