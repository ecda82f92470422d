// Who may see and do what. Queries and mutations get their rows from these functions, and don't
// test the user themselves.
part of state

table may(role: Role, action: Action) -> Bool {
  :friend    | :browse              => true
  _          | :browse              => false
  :collector | _                    => true
  :family    | :see_drawer or :list => true
  _          | _                    => false
}

table refusal(action: Action) -> Str {
  :browse        => "That page is for friends from the club."
  :see_drawer    => "Only the family can look in the drawer."
  :list          => "Only the family can list specimens."
  :change_any    => "Only the collector, or whoever listed a specimen, can change it."
  :remove_run    => "Only the collector can remove a run of numbers."
  :pin           => "Only the collector can pin or unpin a specimen."
  :give          => "Only the collector decides who gets a spare."
  :manage_people => "Only the collector can do that."
}

pub fn is_allowed(user: User, action: Action) -> Bool {
  claim result == match action {
    :browse => is_friend(user)
    :see_drawer | :list => is_of_family(user)
    :change_any | :remove_run | :pin | :give | :manage_people => is_collector(user)
  }

  may(roles.with_rank(user.role), action)
}

pub fn permit(user: User, action: Action) {
  if is_allowed(user, action) { return }
  if roles.with_rank(user.role) is :waiting {
    fail calls.forbidden("The collector hasn't let you in yet.")
  }

  fail calls.forbidden(refusal(action))
}

// Returns why this person can't be promised or handed a spare, or none if they can.
pub fn absence_of(accounts: members.Members, id: Str) -> Absence? {
  claim (result is none) == is_enabled_friend(accounts, id)
  claim (result == :disabled) == (accounts.get(id)?.disabled == true)

  member = accounts.get(id) else return :not_a_friend
  if member.disabled { return :disabled }
  if roles.with_rank(member.role) is :friend { none } else { :not_a_friend }
}

// ## What the family sees

// Everyone's email address, by account id, for a collector. The rest of the family gets none.
pub fn addresses(user: User, accounts: members.Members) -> Map<Text, Text> {
  claim succeeds == is_of_family(user)
  claim if succeeds and not is_collector(user) { result.size == 0 }

  permit(user, :see_drawer)
  if not is_allowed(user, :manage_people) { return Map() }
  Map.of(accounts.list().items, member => (member.id, member.name))
}

// This includes the ones that have been given away.
pub fn State.all_specimens(self, user: User) -> List<Specimen> {
  claim succeeds == is_of_family(user)
  claim if succeeds { result == @specimens.entries().map(row => row.1) }

  permit(user, :see_drawer)
  @specimens.all().values()
}

// The specimens in the drawer, a tray at a time, in order of kind and then bed.
pub fn State.trays(self, user: User) -> List<List<Specimen>> {
  claim succeeds == is_of_family(user)
  claim if succeeds {
    every tray in result {
      tray.size > 0 and tray[0].tray_key() is some(key) and @is_tray(tray, key)
    }
  }

  // No specimen is left out, and no tray comes twice.
  claim if succeeds {
    every number: Int {
      if @saved(number) is some(specimen) and specimen.standing is not :given(_) {
        any tray in result {
          any it in tray { identical(it, specimen) }
        }
      }
    }
  }

  claim if succeeds { result.all_distinct(tray => tray[0].tray_key()) }

  permit(user, :see_drawer)
  @tray_keys().map(key => @tray(key))
}

// The specimens that a fossil is, or would be, compared with.
pub fn State.tray_for(self, user: User, fossil: Fossil) -> List<Specimen> {
  claim succeeds == is_of_family(user)
  claim if succeeds { @is_tray(result, tray_of(fossil)) }

  permit(user, :see_drawer)
  @tray(tray_of(fossil))
}

pub fn State.specimen(self, user: User, number: Int) -> Specimen {
  claim succeeds == (is_of_family(user) and @specimens.row(number) is not none)
  claim if succeeds { @specimens.row(number) == result }

  permit(user, :see_drawer)
  @specimens.get(number) else fail calls.not_found("There's no No. {number} in the drawer.")
}

// This is the only function that can look inside the notes, as the claim in main.stet says.
pub fn State.notes_on(self, user: User, number: Int) -> Notes {
  claim succeeds == is_of_family(user)

  permit(user, :see_drawer)
  saved = @notes.get(number) else panic("every specimen is saved with its notes")
  saved.read(private_rows.read_as(the_family))?.notes else panic("the family owns all notes")
}

// The requests for a specimen that haven't been declined, each with its friend's id.
pub fn State.open_asks(self, user: User, number: Int) -> List<(Text, Ask)> {
  claim succeeds == is_of_family(user)
  claim if succeeds {
    every open in result { @saved_ask(number, open.0) == open.1 }
  }

  permit(user, :see_drawer)
  asks = @asks.all().under(number).to_list()
  asks.filter(((_, ask)) => not ask.is_declined).map(((key, ask)) => (key.1, ask))
}

// The specimens that are promised, and the spares that someone is waiting to hear about.
pub fn State.wanted_specimens(self, user: User) -> List<Specimen> {
  claim succeeds == is_of_family(user)

  spares = @spare_set()
  @all_specimens(user).filter(specimen => {
    specimen.standing is :promised(_)
      or (spares.has(specimen) and not @open_asks(user, specimen.number).is_empty())
  })
}

// The people who have left since they were promised a spare, by account id.
pub fn State.absences(self, user: User, accounts: members.Members) -> Map<Text, Absence> {
  claim succeeds == is_of_family(user)

  absent = @all_specimens(user).filter_map(specimen => {
    :promised(id) = specimen.standing else return none
    (id, try absence_of(accounts, id))
  })

  Map.of(absent, pair => pair)
}

const given_refusal = "It has been given away, so its record is final."

pub const promised_refusal =
  "It's promised to a friend, so the collector has to take that back first."

// Returns why the user may not correct or remove this specimen, or none if they may.
pub fn change_refusal(user: User, specimen: Specimen) -> Str? {
  if specimen.standing is :given(_) { return given_refusal }
  if specimen.listed_by == user.id or is_allowed(user, :change_any) { return none }
  refusal(:change_any)
}

// Returns why the user may not pin a specimen that stands like this, or none if they may.
pub fn pin_refusal(user: User, standing: Standing) -> Str? {
  claim (result is none) == (is_collector(user) and standing is :unpinned | :pinned)

  if not is_allowed(user, :pin) { return refusal(:pin) }
  match standing {
    :unpinned | :pinned => none
    :promised(_) => promised_refusal
    :given(_) => given_refusal
  }
}

pub fn State.specimen_to_change(self, user: User, number: Int) -> Specimen {
  claim succeeds
    == (@saved(number) is some(saved)
      and saved.standing is not :given(_)
      and (is_collector(user) or (is_of_family(user) and saved.listed_by == user.id)))
  claim if succeeds { @saved(number) == result }

  specimen = @specimen(user, number)
  if change_refusal(user, specimen) is some(reason) { fail calls.forbidden(reason) }
  specimen
}

// A specimen for the collector to pin or to give, which has to be in the drawer still.
pub fn State.specimen_to_decide(self, user: User, number: Int, action: Action) -> Specimen {
  claim if succeeds { is_of_family(user) }

  permit(user, action)
  specimen = @specimen(user, number)
  if specimen.standing is :given(_) { fail calls.invalid("No. {number} has been given away.") }
  specimen
}

// The specimens in a run, each with its number, including any that have been given away.
pub fn State.specimens_in(self, user: User, run: Run) -> List<(Int, Specimen)> {
  claim succeeds == is_collector(user)
  claim if succeeds {
    every row in result { run.has(row.0) and @saved(row.0) == row.1 }
  }

  claim if succeeds {
    every number: Int {
      if run.has(number) and @saved(number) is some(specimen) { result.has((number, specimen)) }
    }
  }

  claim if succeeds { result.strictly_sorted((a, b) => a.0 < b.0) }

  permit(user, :remove_run)
  @specimens.all().from(run.first).through(run.last).to_list()
}

// ## What an import would change

// The trays that were empty in `before`.
pub fn State.trays_new_since(self, before: State, user: User) -> List<List<Specimen>> {
  claim succeeds == is_of_family(user)
  claim if succeeds {
    every tray in result {
      tray.size > 0
        and tray[0].tray_key() is some(key)
        and @is_tray(tray, key)
        and not before.has_tray(key)
    }
  }

  claim if succeeds {
    every number: Int {
      if @saved(number) is some(specimen)
          and specimen.tray_key() is some(key)
          and not before.has_tray(key) {
        any tray in result { tray.has(specimen) }
      }
    }
  }

  known = Set.of(before.tray_keys())
  trays = @trays(user)
  prove every key in known { before.has_tray(key) }
  prove every tray in trays {
    every specimen in tray { specimen.lies_in(tray_of(tray[0].fossil)) }
  }

  trays.filter(tray => not known.has(tray_of(tray[0].fossil)))
}

// The specimens that are on offer, and weren't in `before`.
pub fn State.offered_since(self, before: State, user: User) -> List<Specimen> {
  claim succeeds == is_of_family(user)
  claim if succeeds {
    every specimen in result { @holds(specimen) and @has_newly_on_offer(before, specimen) }
  }

  claim if succeeds {
    every number: Int {
      if @saved(number) is some(specimen) and @has_newly_on_offer(before, specimen) {
        result.has(specimen)
      }
    }
  }

  permit(user, :see_drawer)
  were_spares = before.spare_set()
  @spares().filter(specimen => {
    was_on_offer = before.specimens.get(specimen.number) is some(was)
      and was.standing is :unpinned
      and were_spares.has(was)
    specimen.standing is :unpinned and not was_on_offer
  })
}

// The promised specimens that are keepers, and were spares in `before`.
pub fn State.on_hold_since(self, before: State, user: User) -> List<Specimen> {
  claim succeeds == is_of_family(user)
  claim if succeeds {
    every specimen in result { @holds(specimen) and @has_newly_on_hold(before, specimen) }
  }

  claim if succeeds {
    every number: Int {
      if @saved(number) is some(specimen) and @has_newly_on_hold(before, specimen) {
        result.has(specimen)
      }
    }
  }

  (spares, were_spares) = (@spare_set(), before.spare_set())
  @all_specimens(user).filter(specimen => {
    specimen.standing is :promised(_)
      and not spares.has(specimen)
      and before.specimens.get(specimen.number) is some(was)
      and were_spares.has(was)
  })
}

// ## What a friend sees

fn State.is_on_offer(self, specimen: Specimen) -> Bool {
  claim result == @has_on_offer(specimen)

  specimen.standing is :unpinned and @is_spare(specimen)
}

pub fn State.spares_on_offer(self, user: User) -> List<Specimen> {
  claim succeeds == is_friend(user)
  claim if succeeds {
    every specimen in result { @holds(specimen) and @has_on_offer(specimen) }
  }

  claim if succeeds {
    every number: Int {
      if @saved(number) is some(specimen) and @has_on_offer(specimen) { result.has(specimen) }
    }
  }

  claim if succeeds and @is_valid() { result.strictly_sorted((a, b) => a.number < b.number) }

  permit(user, :browse)
  spares = @spares()
  prove every it in spares { @has_on_offer(it) == (it.standing is :unpinned) }
  spares.filter(specimen => specimen.standing is :unpinned)
}

// A keeper gets the same refusal as a number that was never used.
pub fn State.spare_on_offer(self, user: User, number: Int) -> Specimen {
  claim succeeds == (is_friend(user) and @saved(number) is some(saved) and @has_on_offer(saved))
  claim if succeeds { @saved(number) == result }

  permit(user, :browse)
  if @specimens.get(number) is some(specimen) and @is_on_offer(specimen) { return specimen }
  fail calls.not_found("That one isn't on offer any more.")
}

// A friend's own request, with as much as they may know of the specimen.
pub data OwnAsk { number: Int, ask: Ask, fossil: Fossil, progress: Progress }

pub spec fn OwnAsk.is_fit_for(self, db: State, user: User) -> Bool {
  db.saved_ask(@number, user.id) == @ask
    and db.may_show_asker(@number, user.id, @fossil)
    and (@progress is not :waiting | :promised or db.saved(@number)?.fossil == @fossil)
}

pub fn State.own_ask(self, user: User, number: Int) -> OwnAsk? {
  claim succeeds == is_friend(user)

  claim if succeeds { (result is none) == (@saved_ask(number, user.id) is none) }
  claim if succeeds and result is some(own) { own.is_fit_for(self, user) and own.number == number }

  permit(user, :browse)
  ask = try @asks.get((number, user.id))
  @as_own(ask, user.id, number, is_spare: @specimens.get(number) is some(it) and @is_spare(it))
}

pub fn State.has_own_ask(self, user: User, number: Int) -> Bool {
  claim succeeds == is_friend(user)
  claim if succeeds { result == (@saved_ask(number, user.id) is not none) }

  permit(user, :browse)
  @asks.has((number, user.id))
}

// `is_spare` is passed in, so that a list of requests can work out all the spares just once.
fn State.as_own(self, ask: Ask, friend_id: Str, number: Int, is_spare: Bool) -> OwnAsk {
  specimen = @specimens.get(number)
  progress = progress_of(ask, friend_id, specimen, is_spare)
  current = if progress is :waiting | :promised | :received { specimen?.fossil } else { none }
  OwnAsk { number, fossil: current else ask.fossil, ask, progress }
}

fn progress_of(ask: Ask, friend_id: Str, found: Specimen?, is_spare: Bool) -> Progress {
  if ask.is_declined { return :declined }
  specimen = found else return :unavailable
  match specimen.standing {
    :given(gift) => if gift.friend_id == friend_id { :received } else { :taken }
    :promised(chosen) if chosen != friend_id => :taken
    :promised(_) => if is_spare { :promised } else { :on_hold }
    :unpinned | :pinned => if is_spare { :waiting } else { :unavailable }
  }
}

pub fn State.own_asks(self, user: User) -> List<OwnAsk> {
  claim succeeds == is_friend(user)
  claim if succeeds {
    every own in result { own.is_fit_for(self, user) }
  }

  claim if succeeds {
    every number: Int {
      if @saved_ask(number, user.id) is not none {
        any own in result { own.number == number }
      }
    }
  }

  // So what privacy.stet proves of one request is true of each of these.
  claim if succeeds {
    every own in result { @own_ask(user, own.number) == own }
  }

  permit(user, :browse)
  spares = @spare_set()
  @asks.all_with_key(it => it.friend, user.id).to_list().map((((number, _), ask)) => {
    @as_own(ask, user.id, number, is_spare: @specimens.get(number) is some(it) and spares.has(it))
  })
}
