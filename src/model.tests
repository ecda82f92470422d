// Plays generated histories on the real server and on a plain model of NOTES.md, which uses none of
// the app's rules. After each step, they have to agree on whether it was allowed, and on what the
// family and each friend are shown.
import calls { Edit, Seen }
import server/scenarios { TestClient, wait }
import ../share/fossils { Fossil, Label, Measures }
import ../share/progress { Progress }
import ../share/runs { Run }
import ../share/status { Status }
import ./account { signed_in }
import ./catalog
import ./drawer { listing }
import ./entries { Entry }
import ./giving { hand_over_now, promise_now }
import ./importing { confirming, lines_of, numbered, preview_by }
import ./main { play }
import ./offers { Offer }
import ./people { collector, invited }
import ./removals
import ./requests
import ./roles { Role }
import ./specimens { correct_to, remove_now }

// Few values, so that steps often meet on one specimen, and ties are common.
type Small = Int where 1 <= it <= 3
type Number = Int where 1 <= it <= 4
type Friend = bo | cy
type Relative = mary | joe
type Bed = lias | shouted_lias | gault

data Find { bed: Bed, size: Small, detail: Small }

// What's in a row's Status, and the status that a download writes with the same word.
table Written | text: Str      | word: Status? {
  empty       | ""             | none
  blank       | " \u{200e}"    | none
  pinned      | "Pinned"       | some(:pinned)
  odd_pinned  | " PINNED"      | some(:pinned)
  keeper      | "Keeper"       | some(:keeper)
  odd_keeper  | "keeper\u{a0}" | some(:keeper)
  spare       | "Spare"        | some(:spare)
  given       | "Given"        | some(:given)
  given_away  | "Given away"   | none
  promised    | "Promised"     | none
  pin         | "Pin"          | none
}

// A spreadsheet's row, which is a new find if it has no number.
data Line { number: Number?, find: Find, status: Written }
data File { lines: [Line?; 3], lists_all: Bool }
data Account { role: Role = :friend, is_disabled: Bool = false }

type Step =
  | list(Relative, Find)
  | correct(Relative, Number, Find)
  | remove(Relative, Number)
  | remove_run(Relative, first: Number, count: Small)
  | pin(Number, Bool)
  | ask(Friend, Number)
  | withdraw(Friend, Number)
  | decline(Friend, Number)
  | promise(Friend, Number)
  | take_back(Friend, Number)
  | hand_over(Friend, Number)
  | change_account(Friend, Account)
  | come_back(Friend)
  | bring_in(Relative, File)

fn Find.fossil(self) -> Fossil {
  Fossil {
    kind: "Ammonite",
    bed: match @bed {
      :lias => "Lias"
      :shouted_lias => "LIAS"
      :gault => "Gault"
    },
    measures: Measures { size: @size, completeness: 3, detail: @detail },
  }
}

fn Find.shares_tray(self, other: Find) -> Bool { (@bed is :gault) == (other.bed is :gault) }

fn Find.beats(self, other: Find) -> Bool {
  @shares_tray(other)
    and @size >= other.size
    and @detail >= other.detail
    and (@size > other.size or @detail > other.detail)
}

// ## The model

data Item {
  number: Int,
  find: Find,
  lister: Relative,
  is_pinned: Bool = false,
  chosen: Friend? = none,
  is_given: Bool = false,
}

data Request { number: Int, friend: Friend, offered: Find, is_declined: Bool = false }

data Model {
  items: List<Item> = [],
  requests: List<Request> = [],
  listed: Int = 0,
  accounts: List<Account> = [Account {}, Account {}],
}

fn Model.is_in_club(self, friend: Friend) -> Bool { @accounts[Int(friend)] == Account {} }

fn Model.item(self, number: Int) -> Item? { copy @items.first_where(it => it.number == number) }

fn Model.in_drawer(self) -> List<Item> { @items.filter(it => not it.is_given) }

fn Model.is_beaten(self, find: Find) -> Bool { @in_drawer().any(it => it.find.beats(find)) }

fn Model.status(self, item: Item) -> Status {
  if item.is_given { return :given }
  if item.is_pinned { return :pinned }
  if @is_beaten(item.find) { :spare } else { :keeper }
}

fn Model.is_offered(self, item: Item) -> Bool { @status(item) is :spare and item.chosen is none }

// Of the keepers that beat it, the one whose measures add up to most, and then the earliest.
fn Model.rival(self, find: Find) -> Int? {
  best = @in_drawer().filter(it => it.find.beats(find) and not @is_beaten(it.find))
  best.min_by(it => (-Int(it.find.size) - it.find.detail, it.number))?.number
}

fn Model.request(self, friend: Friend, number: Int) -> Request? {
  copy @requests.first_where(it => it.friend == friend and it.number == number)
}

fn Model.askers(self, number: Int) -> List<Friend> {
  @requests.filter(it => it.number == number and not it.is_declined).map(it => it.friend)
}

// What they asked for, if that isn't what the specimen is now.
fn Model.mark(self, friend: Friend, number: Int) -> Fossil? {
  (was, now) = ((try @request(friend, number)).offered, (try @item(number)).find)
  if was.shares_tray(now) and was.size == now.size and was.detail == now.detail { return none }
  was.fossil()
}

fn Model.progress(self, request: Request) -> Progress {
  if request.is_declined { return :declined }
  item = @item(request.number) else return :unavailable
  is_spare = @status(item) is :spare
  chosen = item.chosen else return if is_spare { :waiting } else { :unavailable }
  if chosen != request.friend { return :taken }
  if item.is_given { return :received }
  if is_spare { :promised } else { :on_hold }
}

// The numbers in a run that could each be removed by itself.
fn Model.going(self, first: Int, count: Int) -> List<Int> {
  in_run = @items.filter(it => first <= it.number < first + count)
  in_run.filter(it => not it.is_pinned and it.chosen is none).map(it => it.number)
}

// Each specimen outside a run that will be a spare, and wouldn't be if the whole run went, with the
// one that it will be beside.
fn Model.warning(self, first: Int, count: Int) -> List<(Int, Int)> {
  going = @going(first, count)
  after = Model { ..self, items: @items.filter(it => not going.has(it.number)) }
  without = Model { ..self, items: @items.filter(it => not (first <= it.number < first + count)) }
  without.items
    .filter(it => after.status(it) is :spare and without.status(it) is not :spare)
    .map(it => (it.number, after.rival(it.find) else never))
}

fn Model.allows(self, step: Step) -> Bool {
  if step is :bring_in(by, file) { return @allows_file(by, file) }
  if step is :remove_run(by, _, _) { return by is :mary }
  if step is :list(_, _) | :change_account(_, _) | :come_back(_) { return true }
  if step is :ask(friend, _) | :withdraw(friend, _) | :promise(friend, _) | :hand_over(friend, _)
      and not @is_in_club(friend) {
    return false
  }

  if step is :withdraw(friend, number) {
    return @request(friend, number) is some(request) and @progress(request) is not :received
  }

  item = @item(step.number()) else return false
  not item.is_given and match step {
    :correct(by, _, _) => by is :mary or by == item.lister
    :remove(by, _) =>
      (by is :mary or by == item.lister) and not item.is_pinned and item.chosen is none
    :pin(_, is_pinned) => not is_pinned or item.chosen is none
    :ask(friend, number) => @is_offered(item) and @request(friend, number) is none
    :decline(friend, _) => item.chosen != friend
    :promise(friend, number) => @is_offered(item) and @askers(number).has(friend)
    :take_back(friend, _) => item.chosen == friend
    :hand_over(friend, _) => item.chosen == friend and @status(item) is :spare
    :list(_, _) | :withdraw(_, _) | :change_account(_, _) | :come_back(_) | :bring_in(_, _) => never
    :remove_run(_, _, _) => never
  }
}

fn Step.number(self) -> Int {
  match self {
    :list(_, _) | :change_account(_, _) | :come_back(_) | :bring_in(_, _) => 0
    :remove_run(_, _, _) => 0
    :correct(_, number, _) | :remove(_, number) | :pin(number, _) => number
    :ask(_, number) | :withdraw(_, number) | :decline(_, number) => number
    :promise(_, number) | :take_back(_, number) | :hand_over(_, number) => number
  }
}

fn Model.apply(edit self, step: Step) {
  for edit item in @items {
    if item.number != step.number() { continue }
    match step {
      :correct(_, _, find) => item.find = find
      :pin(_, is_pinned) => item.is_pinned = is_pinned
      :promise(friend, _) => item.chosen = friend
      :take_back(friend, _) | :withdraw(friend, _) => if item.chosen == friend {
        item.chosen = none
      }
      :hand_over(_, _) => item.is_given = true
      else => {}
    }
  }

  match step {
    :list(lister, find) => {
      @listed += 1
      @items.push(Item { number: @listed, find, lister })
    }
    :remove(_, number) => @items.retain(it => it.number != number)
    :remove_run(_, first, count) => {
      going = @going(first, count)
      @items.retain(it => not going.has(it.number))
    }
    :ask(friend, number) =>
      @requests.push(Request { number, friend, offered: (@item(number) else never).find })
    :withdraw(friend, number) => @requests.retain(it => it.friend != friend or it.number != number)
    :decline(friend, number) => for edit request in @requests {
      if request.friend == friend and request.number == number { request.is_declined = true }
    }
    :change_account(friend, account) => @accounts[Int(friend)] = account
    :come_back(friend) => @accounts[Int(friend)] = Account {}
    :bring_in(by, file) => @apply_file(by, file)
    else => {}
  }
}

// ## A spreadsheet, in the model

fn Line.is_pinned(self) -> Bool { @status.word == :pinned }

fn Model.allows_file(self, by: Relative, file: File) -> Bool {
  lines = file.lines.filter_map(line => line)
  lines.all(line => {
    if line.number is none and line.status is :given | :given_away { return false }
    number = line.number else return not line.is_pinned() or by is :mary
    item = @item(number) else return false
    lines.count(other => other.number == number) == 1
      and (line.find == item.find or @allows(:correct(by, number, line.find)))
      and (not line.is_pinned() or item.is_pinned or (by is :mary and @allows(:pin(number, true))))
  })
}

// The file's new finds that aren't left out, each with its row.
fn Model.new_in(self, file: File) -> List<(Int, Line)> {
  var found = List<(Int, Line)>()
  for position, cells in file.lines {
    line = cells else continue
    is_listed = @items.any(it => {
      it.find.shares_tray(line.find)
        and (it.find.size, it.find.detail) == (line.find.size, line.find.detail)
    })

    if line.number is none and (file.lists_all or not is_listed) {
      found.push((position + 2, line))
    }
  }

  found
}

fn Model.apply_file(edit self, lister: Relative, file: File) {
  for (_, line) in @new_in(file) {
    @listed += 1
    @items.push(Item { number: @listed, find: line.find, lister, is_pinned: line.is_pinned() })
  }

  for edit item in @items {
    line = file.lines.filter_map(it => it).first_where(it => it.number == item.number) else continue
    item.find = line.find
    item.is_pinned = item.is_pinned or line.is_pinned()
  }
}

// Each row whose Status says something, and neither pins nor is what a download would give now.
fn Model.ignored_in(self, file: File) -> List<(Int, Text)> {
  var found = List<(Int, Text)>()
  for position, cells in file.lines {
    line = cells else continue
    if line.status is :empty | :blank or line.is_pinned() { continue }
    is_told = if line.number is some(number) {
      line.status.word != @status(@item(number) else never)
    } else {
      @new_in(file).any(((row, _)) => row == position + 2)
    }

    if is_told { found.push((position + 2, line.status.text)) }
  }

  found
}

// What the preview should say of the trays, the offers and the holds.
fn Model.outlook(self, by: Relative, file: File) -> List<Text> {
  var after = copy self
  after.apply_file(by, file)
  var names = Map.of(@items, it => (it.number, "No. {it.number}"))
  for position, (row, _) in @new_in(file) { names[@listed + 1 + position] = "row {row}" }

  var lines = List<Text>()
  for is_gault in [true, false] {
    first = after.in_drawer().first_where(it => (it.find.bed is :gault) == is_gault) else continue
    if @in_drawer().any(it => it.find.shares_tray(first.find)) { continue }
    lines.push("new tray: Ammonite, {first.find.fossil().bed}")
  }

  for item in after.items {
    if not after.is_offered(item) or (@item(item.number) is some(was) and @is_offered(was)) {
      continue
    }

    rival = after.rival(item.find) else never
    lines.push("{names.get(item.number) else never} beside {names.get(rival) else never}")
  }

  for request in @requests.sorted_by(it => it.number) {
    if @progress(request) is :promised and after.progress(request) is :on_hold {
      lines.push("No. {request.number} on hold for {request.friend.name}")
    }
  }

  lines
}

// ## The server

data Cast { relatives: List<TestClient>, friends: List<TestClient>, friend_ids: List<Text> }

fn Cast.send(edit self, step: Step, model: Model) {
  mary = @relatives[0]
  match step {
    :list(by, find) => expect @relatives[Int(by)].send(listing(find.fossil())) == model.listed + 1
    :correct(by, number, find) => correct_to(@relatives[Int(by)], number, find.fossil())
    :remove(by, number) => remove_now(@relatives[Int(by)], number)
    :remove_run(by, first, count) => {
      (sender, run) = (@relatives[Int(by)], Run { first, last: first + count - 1 })
      shown = mary.send(Server.removals.preview(run))
      expect shown.going.map(it => it.number) == model.going(first, count)
      expect shown.warning.map(it => (it.number, it.beside)) == model.warning(first, count)
      removed = sender.send(Server.removals.confirm(run, shown.fingerprint))
      expect removed.count == shown.going.size and removed.warning == shown.warning
    }
    :pin(number, is_pinned) => mary.send(Server.specimens.set_pinned(number, is_pinned))
    :ask(friend, number) => {
      // Even for a keeper, they guess its measures right.
      find = model.item(number)?.find else Find { bed: :lias, size: 1, detail: 1 }
      @friends[Int(friend)].send(
        Server.offers.ask(Seen.of(Offer { number, fossil: find.fossil() }), "")
      )
    }
    :withdraw(friend, number) => {
      own = @friends[Int(friend)].send(Server.offers.my_requests())
      request = own.first_where(it => it.number == number) else fail calls.not_found()
      @friends[Int(friend)].send(Server.offers.withdraw(Seen.of(request)))
    }
    :decline(friend, number) => mary.send(Server.giving.decline(number, @friend_ids[Int(friend)]))
    :promise(friend, number) => promise_now(mary, number, @friend_ids[Int(friend)])
    :take_back(friend, number) =>
      mary.send(Server.giving.take_back(number, @friend_ids[Int(friend)]))
    :hand_over(friend, number) => hand_over_now(mary, number, @friend_ids[Int(friend)])
    :change_account(friend, account) => @set_account(friend, account)
    :come_back(friend) => @set_account(friend, Account {})
    :bring_in(by, file) => {
      (sender, text) = (@relatives[Int(by)], file.text())
      shown = preview_by(sender, text, lists_all: file.lists_all)
      numbers = sender.send(confirming(text, shown, lists_all: file.lists_all))
      expect numbers == List.filled_by(model.new_in(file).size, i => model.listed + 1 + i)
      expect lines_of(shown) == model.outlook(by, file)
      expect shown.reading.ignored_statuses.map(it => (it.row, it.written))
        == model.ignored_in(file)
    }
  }
}

fn File.text(self) -> Text {
  rows = @lines.map(cells => {
    line = cells else return ""
    (number, status) = (line.number.map(it => "{it}") else "", line.status.text)
    "{number},Ammonite,{line.find.fossil().bed},{line.find.size},3,{line.find.detail},{status}"
  })

  numbered(rows, more: ",Status")
}

fn Cast.set_account(edit self, friend: Friend, account: Account) {
  (mary, id) = (@relatives[0], @friend_ids[Int(friend)])
  mary.send(Server.people.set_role(id, account.role))
  mary.send(Server.people.set_disabled(id, account.is_disabled))
  if not account.is_disabled { @friends[Int(friend)] = signed_in(friend.name) }
}

// A broken rule or a panic is no way to refuse.
fn Cast.is_accepted(edit self, step: Step, model: Model) -> Bool {
  @send(step, model) catch refusal {
    is_shut_out =
      step is :ask(friend, _) | :withdraw(friend, _) and model.accounts[Int(friend)].is_disabled
    expect if is_shut_out {
      refusal.kind is :signed_out
    } else {
      refusal.kind is :invalid | :forbidden | :not_found
    }

    return false
  }

  true
}

fn Model.expect_entry(self, entry: Entry) {
  item = @item(entry.number) else panic("it isn't in the model")
  expect entry.fossil == item.find.fossil() and entry.status == @status(item)
  expect entry.outdone_by?.number == @rival(item.find)
}

fn Model.expect_family_view(self, relative: TestClient) {
  shown = relative.send(Server.drawer.trays()).flat_map(tray => tray.entries)
  expect shown.map(it => it.number).sorted() == @in_drawer().map(it => it.number)
  for entry in shown { @expect_entry(entry) }

  expect relative.send(Server.catalog.rows()).map(it => (it.number, it.status, it.friend))
    == @items.map(it => (it.number, @status(it), Text(it.chosen?.name else "")))
  expect relative.send(Server.requests.gifts()).map(it => (it.number, it.friend.name))
    == @items.filter(it => it.is_given).map(it => (it.number, Text(it.chosen?.name else "")))

  wanted = @in_drawer().filter(it => {
    it.chosen is not none or (@is_offered(it) and not @askers(it.number).is_empty())
  })

  open = relative.send(Server.requests.open())
  expect open.map(
    it => (it.entry.number, it.askers.map(asker => asker.friend.name), it.promised_to?.friend.name)
  )
    == wanted.map(
      it => (
        it.number,
        @askers(it.number).map(friend => Text(friend.name)),
        it.chosen.map(friend => Text(friend.name)),
      )
    )
  for it in open {
    @expect_entry(it.entry)
    marks = @askers(it.entry.number).map(friend => @mark(friend, it.entry.number))
    expect it.askers.map(asker => asker.changed_from) == marks
  }

  expect relative.send(Server.requests.undecided_count()) == wanted.count(it => it.chosen is none)
}

fn Model.expect_forecast(self, relative: TestClient, find: Find) {
  forecast = relative.send(Server.drawer.forecast(find.fossil()))
  expect forecast.is_first == not @in_drawer().any(it => it.find.shares_tray(find))
  expect forecast.outdone_by?.number == @rival(find)
  expect forecast.new_spares.sorted()
    == @items.filter(it => @status(it) is :keeper and find.beats(it.find)).map(it => it.number)
}

fn Model.expect_friend_view(self, friend: Friend, client: TestClient) {
  expect client.send(Server.offers.list())
      .map(it => (it.offer.number, it.offer.fossil, it.is_asked_for))
    == @items.reversed()
      .filter(it => @is_offered(it))
      .map(it => (it.number, it.find.fossil(), @request(friend, it.number) is not none))

  expect client.send(Server.offers.my_requests())
      .map(it => (it.number, it.progress, it.fossil, it.changed_from))
    == @requests.reversed().filter(it => it.friend == friend).map(request => {
      progress = @progress(request)
      now = if progress is :waiting | :promised | :received {
        @item(request.number)?.find
      } else {
        none
      }

      mark = if progress is :waiting | :promised { @mark(friend, request.number) } else { none }
      (request.number, progress, (now else request.offered).fossil(), mark)
    })
}

// Generated steps alone would seldom get as far as a hand-over, so each history starts with these.
const opening: List<Step> = [
  :list(:mary, Find { bed: :lias, size: 3, detail: 2 }),
  :list(:joe, Find { bed: :lias, size: 2, detail: 2 }),
  :list(:joe, Find { bed: :shouted_lias, size: 1, detail: 2 }),
  :ask(:cy, 2),
  :ask(:bo, 2),
  :ask(:bo, 3),
  :promise(:bo, 3),
]

fn expect_agreement(steps: [Step]) {
  ((bo, bo_id), (cy, cy_id)) = (invited("bo", :friend), invited("cy", :friend))
  var cast = Cast {
    relatives: [collector(), invited("joe", :family).0],
    friends: [bo, cy],
    friend_ids: [bo_id, cy_id],
  }

  var model = Model {}
  for position, step in opening + steps {
    wait(1s)  // so that no two requests are made at the same time
    if step is :list(_, find) { model.expect_forecast(cast.relatives[1], find) }
    expect cast.is_accepted(step, model) == model.allows(step)
    if model.allows(step) { model.apply(step) }
    if position + 1 < opening.size { continue }
    model.expect_family_view(cast.relatives[1])
    for friend in Friend.all {
      if model.is_in_club(friend) { model.expect_friend_view(friend, cast.friends[Int(friend)]) }
    }
  }
}

test "the server agrees with a plain model, whatever happens" (steps: [Step; 32]) with scenarios {
  set_time_limit(2m)
  play(() => expect_agreement(steps))
}

test "and whatever becomes of the account of a friend who has been promised a spare"
    with scenarios {
  account = Account { role: each(Role.all), is_disabled: each(false, true) }
  play(() => expect_agreement([
    :change_account(:bo, account),
    :promise(:bo, 2),
    :hand_over(:bo, 3),
    :come_back(:bo),
    :hand_over(:bo, 3),
    :change_account(:bo, account),
  ]))
}

test "and whatever a promised spare is corrected to" with scenarios {
  find = Find { bed: each(Bed.all), size: each(1, 2, 3), detail: each(1, 2, 3) }
  play(() => expect_agreement([:correct(:joe, 3, find), :hand_over(:bo, 3), :take_back(:bo, 3)]))
}

test "and whatever run is removed, with a gift, a promise and a pin in the drawer" with scenarios {
  (first, count): (Number, Small) = (each(1, 2, 3, 4), each(1, 2, 3))
  play(() => expect_agreement([
    :list(:joe, Find { bed: :gault, size: 1, detail: 1 }),
    :list(:joe, Find { bed: :gault, size: 2, detail: 1 }),
    :hand_over(:bo, 3),
    :promise(:cy, 2),
    :pin(4, true),
    :remove_run(:mary, first, count),
  ]))
}

type Fate = left | pinned | promised | given

fn Fate.steps(self, number: Number) -> List<Step> {
  promising: List<Step> = [:ask(:cy, number), :promise(:cy, number)]
  match self {
    :left => []
    :pinned => [:pin(number, true)]
    :promised => promising
    :given => promising + [Step.hand_over(:cy, number)]
  }
}

// A long history seldom has a run to warn of, so this ends by listing every run of four specimens.
test "and whatever stays in a run, and whatever that outdoes" (specimens: [(Find, Fate); 4])
    with scenarios {
  set_time_limit(2m)
  var steps: List<Step> = [:withdraw(:bo, 3), :withdraw(:cy, 2)]
  steps.push(:list(:joe, Find { bed: :lias, size: 1, detail: 1 }))
  for i, (find, _) in specimens {
    steps.push(:correct(:mary, Number.of(i + 1) else never, find))
  }

  for i, (_, fate) in specimens { steps += fate.steps(Number.of(i + 1) else never) }

  // Joe is refused, so each is listed from the same drawer.
  for first in 1..=4 {
    for count in 1..=3 { steps.push(:remove_run(:joe, first, count)) }
  }

  play(() => expect_agreement(steps))
}

// A long history seldom has a file that's allowed, so these are of little else.
test "and whatever files are brought in" (files: [(Relative, File); 4], is_given: Bool)
    with scenarios {
  set_time_limit(2m)
  start: List<Step> = if is_given { [:hand_over(:bo, 3), :promise(:cy, 2)] } else { [] }
  play(() => expect_agreement(start + files.map(((by, file)) => Step.bring_in(by, file))))
}

test "and whatever Status a keeper, a pin, a promise, a gift or a new find is given"
    with scenarios {
  set_time_limit(2m)
  status = each(Written.all)
  (best, spare) = (Find { bed: :lias, size: 3, detail: 2 }, Find { bed: :lias, size: 2, detail: 2 })
  (gift, favorite) =
    (Find { bed: :shouted_lias, size: 1, detail: 2 }, Find { bed: :gault, size: 1, detail: 1 })

  // The first new find is already listed.
  lines = [
    Line { number: 1, find: best, status },
    Line { number: 2, find: spare, status },
    Line { number: 3, find: gift, status },
    Line { number: 4, find: favorite, status },
    Line { number: none, find: spare, status },
    Line { number: none, find: Find { ..spare, detail: 1 }, status },
  ]
  start: List<Step> = [:hand_over(:bo, 3), :promise(:cy, 2), :list(:joe, favorite), :pin(4, true)]
  files =
    lines.map(line => Step.bring_in(:mary, File { lines: [none, line, none], lists_all: false }))
  play(() => expect_agreement(start + files))
}
