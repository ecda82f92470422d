// The friends' requests, in the order that they move: to decide, to hand over, and given away.
import fields
import extra/data_table { DataTable, Query }
import ../../share/absence { Absence }
import ../../share/names
import ../../src/account
import ../../src/requests { GiftRow, Wanted }
import ./layout { Empty, Shell }
import ./parts/browsing { Paged, with_tidy_search }
import ./parts/friend_name { full_name }
import ./parts/wanted_card { WantedCard }

view RequestsScreen() at "/requests" in Shell {
  live me = await Server.account.me()
  live open = await Server.requests.open()
  live gifts = await Server.requests.gifts()
  live addresses = await Server.requests.addresses()
  live absences = await Server.requests.absences()
  live undecided = @open.filter(wanted => wanted.promised_to is none)
  live promised = @open.filter(wanted => wanted.promised_to is not none)

  <title>"Requests"</title>
  <header>
    <hgroup>
      <h1>"Requests"</h1>
      <p>
        "The collector promises each spare to one friend, and records it when it's handed over."
      </p>
    </hgroup>
  </header>
  if @open.is_empty() {
    <Empty title="Nobody is waiting">
      <p>"When a club friend asks for a spare, it appears here."</p>
    </Empty>
  }
  <Pile
    title="To decide"
    pile={@undecided}
    addresses={@addresses}
    absences={@absences}
    may_give={@me.may(:give)}
  />
  <Pile
    title="To hand over"
    pile={@promised}
    addresses={@addresses}
    absences={@absences}
    may_give={@me.may(:give)}
  />
  if not @gifts.is_empty() {
    <section>
      <h2>"Given away"</h2>
      <GiftTable gifts={@gifts} addresses={@addresses}/>
    </section>
  }
}

view Pile(
  title: Str,
  pile: List<Wanted>,
  addresses: Map<Text, Text>,
  absences: Map<Text, Absence>,
  may_give: Bool,
) {
  if pile.is_empty() { return }

  <section>
    <h2>"{title} ({pile.size})"</h2>
    <Paged items={pile}>
      view shown(page) {
        for wanted in page key wanted.entry.number {
          <WantedCard
            wanted={wanted}
            addresses={addresses}
            absences={absences}
            may_give={may_give}
          />
        }
      }
    </Paged>
  </section>
}

// The address is part of `friend`, so that the filter keeps two friends of one name apart too.
// `words` is for the search.
data GiftLine { number: Int, kind: Text, bed: Text, friend: Text, given_at: Moment, words: Text }

GiftLine is fields.Fields

view GiftTable(gifts: List<GiftRow>, addresses: Map<Text, Text>) {
  var query = Query {}
  live lines = gifts.map(gift => {
    GiftRow { number, kind, bed, given_at, .. } = gift
    friend = full_name(gift.friend, addresses)
    GiftLine { number, kind, bed, friend, given_at, words: names.tidy("{kind} {bed} {friend}") }
  })

  live columns = [
    data_table.column("kind", "Specimen", also_shows: ["number", "words"]),
    data_table.column("bed", "Rock bed"),
    data_table.column("friend", "Given to", filter: true),
    data_table.column("given_at", "When"),
  ]
  live table = data_table.table(
    @lines,
    gift => "{gift.number}",
    @columns,
    @query,
    default_sort: "-given_at",
    on.query: @query = with_tidy_search(value),
  )

  <DataTable table={@table} label="Given away">
    view cell(gift, field) {
      match field {
        "kind" => <a class="row-link" href="/drawer/{gift.number}">
          "No. {gift.number}, {gift.kind}"
        </a>
        else => "{@table.cell_text(gift, field)}"
      }
    }
  </DataTable>
}
