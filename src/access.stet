// Who may see and do what. Queries and mutations get their rows from these functions, and don't
// test the user themselves.
part of state

table may(role: Role, action: Action) -> Bool {
  :friend    | :browse              => true
  _          | :browse              => false
  :collector | _                    => true
  :family    | :see_drawer or :list => true
  _          | _                    => false
}

table refusal(action: Action) -> Str {
  :browse        => "That page is for friends from the club."
  :see_drawer    => "Only the family can look in the drawer."
  :list          => "Only the family can list specimens."
  :change_any    => "Only the collector, or whoever listed a specimen, can change it."
  :pin           => "Only the collector can pin or unpin a specimen."
  :manage_people => "Only the collector can do that."
}

pub fn is_allowed(user: User, action: Action) -> Bool { may(roles.with_rank(user.role), action) }

pub fn permit(user: User, action: Action) {
  if is_allowed(user, action) { return }
  if roles.with_rank(user.role) is :waiting {
    fail calls.forbidden("The collector hasn't let you in yet.")
  }

  fail calls.forbidden(refusal(action))
}

// ## What the family sees

// The specimens in the drawer, a tray at a time, in order of kind and then bed.
pub fn State.trays(self, user: User) -> List<List<Specimen>> {
  permit(user, :see_drawer)
  keys = Set.of(@specimens.all_by(it => it.tray).map(row => tray_of(row.value().fossil)))
  var trays = List<List<Specimen>>()
  for key in keys { trays.push(@tray(key)) }
  trays
}

// The specimens that a fossil is, or would be, compared with.
pub fn State.tray_for(self, user: User, fossil: Fossil) -> List<Specimen> {
  permit(user, :see_drawer)
  @tray(tray_of(fossil))
}

pub fn State.specimen(self, user: User, number: Int) -> Specimen {
  permit(user, :see_drawer)
  @specimens.get(number) else fail calls.not_found("There's no No. {number} in the drawer.")
}

// This is the only function that can look inside the notes, as the claim in main.stet says.
pub fn State.notes_on(self, user: User, number: Int) -> Notes {
  claim if succeeds { user.role >= Role.family.rank() }

  permit(user, :see_drawer)
  saved = @notes.get(number) else panic("every specimen is saved with its notes")
  saved.read(private_rows.read_as(the_family))?.notes else panic("the family owns all notes")
}

// Returns why the user may not correct or remove this specimen, or none if they may.
pub fn change_refusal(user: User, specimen: Specimen) -> Str? {
  if specimen.listed_by == user.id or is_allowed(user, :change_any) { return none }
  refusal(:change_any)
}

pub fn State.specimen_to_change(self, user: User, number: Int) -> Specimen {
  specimen = @specimen(user, number)
  if change_refusal(user, specimen) is some(reason) { fail calls.forbidden(reason) }
  specimen
}

// ## What a friend sees

pub fn State.spares_on_offer(self, user: User) -> List<Specimen> {
  claim if succeeds {
    every specimen in result { @is_spare(specimen) }
  }

  permit(user, :browse)
  @specimens.all().values().filter(specimen => @is_spare(specimen))
}

// A keeper gets the same refusal as a number that was never used.
pub fn State.spare_on_offer(self, user: User, number: Int) -> Specimen {
  claim if succeeds { @is_spare(result) }

  permit(user, :browse)
  if @specimens.get(number) is some(specimen) and @is_spare(specimen) { return specimen }
  fail calls.not_found("That one isn't on offer any more.")
}

// A friend's own request, with as much as they may know of the specimen.
pub data OwnAsk { number: Int, ask: Ask, fossil: Fossil, progress: Progress }

pub fn State.own_ask(self, user: User, number: Int) -> OwnAsk? {
  permit(user, :browse)
  ask = try @asks.get((number, user.id))
  if @specimens.get(number) is some(specimen) and @is_spare(specimen) {
    return OwnAsk { number, ask, fossil: specimen.fossil, progress: :waiting }
  }

  OwnAsk { number, fossil: ask.fossil, ask, progress: :unavailable }
}

pub fn State.own_asks(self, user: User) -> List<OwnAsk> {
  permit(user, :browse)
  @asks.all_with_key(it => it.friend, user.id).keys().filter_map(key => @own_ask(user, key.0))
}
