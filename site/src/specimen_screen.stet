// One specimen, with why it's a keeper or a spare, the family's notes and the rest of its tray.
import calls
import icons { Icon }
import router
import widgets/dialog
import widgets/toasts
import ../../share/names { isolated }
import ../../src/account { Friend }
import ../../src/entries { Entry }
import ../../src/requests
import ../../src/specimens { Record }
import ./layout { Shell }
import ./parts/drawing { Drawing }
import ./parts/friend_name { FriendName }
import ./parts/measures { grade_word }
import ./parts/pairing { Pairing }
import ./parts/pin_button { PinButton }
import ./parts/tile { StatusBadge, Tiles }

view SpecimenScreen(number: Int) at "/drawer/{number}" in Shell {
  live record = await Server.specimens.record(number)
  live addresses = await Server.requests.addresses()
  live fossil = @record.entry.fossil

  <title>"No. {number}, {@fossil.kind}"</title>
  <header>
    <hgroup>
      <h1>"No. {number}, {@fossil.kind}"</h1>
      <p>"{isolated(@fossil.bed)} · listed by {@record.listed_by}"</p>
    </hgroup>
    <Buttons record={@record}/>
  </header>
  <div class="with-aside">
    <article class="card portrait">
      <Drawing fossil={@fossil}/>
      <Facts record={@record}/>
    </article>
    <article class="card stack verdict">
      <Verdict entry={@record.entry} recipient={@record.recipient} addresses={@addresses}/>
    </article>
  </div>
  if @record.tray.size > 1 {
    <section>
      <h2>"The whole tray"</h2>
      <Tiles class="roomy" entries={@record.tray} current={number}/>
    </section>
  }
}

view Buttons(record: Record) {
  live number = record.entry.number
  live decision = calls.deciding_on(record.listing)

  fn remove() {
    title = "No. {@number}"
    detail = "This is for a specimen that's lost, or was listed by mistake. Its notes go too, and whatever it alone outdid becomes a keeper."
    if not await dialog.confirm(
      "Remove {title}?",
      detail: detail,
      accept: "Remove it",
      is_destructive: true,
    ) {
      return
    }

    await Server.specimens.remove(@decision.seen)
    router.replace("/drawer")
    toasts.show("{title} has been removed.")
  }

  <div class="row">
    if record.may_pin { <PinButton entry={record.entry}/> }
    if record.change_refusal is none {
      <a class="button" href="/drawer/{@number}/correct"><Icon name={icons.pencil}/>"Correct"</a>
    }
    if record.may_remove {
      <button class="ghost" on.click={await remove()}><Icon name={icons.trash_2}/>"Remove"</button>
    }
  </div>
}

view Facts(record: Record) {
  live measures = record.entry.fossil.measures
  live notes = record.listing.label.notes

  <dl class="facts">
    <Fact name="Size" value="{@measures.size} mm"/>
    <Fact
      name="Completeness"
      value="{@measures.completeness} of 5 · {grade_word(:completeness, @measures.completeness)}"
    />
    <Fact name="Detail" value="{@measures.detail} of 5 · {grade_word(:detail, @measures.detail)}"/>
    <Fact name="Found by" value={@notes.finder}/>
    <Fact name="Kept in" value={@notes.place}/>
    <Fact name="Story" value={@notes.story}/>
  </dl>
}

view Fact(name: Str, value: Str) {
  if not value.is_blank() {
    <dt>{name}</dt>
    <dd>{value}</dd>
  }
}

view Verdict(entry: Entry, recipient: Friend?, addresses: Map<Text, Text>) {
  <div><StatusBadge status={entry.status} is_promised={entry.is_promised}/></div>
  if recipient is some(friend) {
    if entry.status is :given {
      <h2>"Given to " <FriendName friend={friend} addresses={addresses}/></h2>
      return
    }

    <p>
      "It's promised to "
      <a href="/requests"><FriendName friend={friend} addresses={addresses}/></a> "."
    </p>
  }
  if entry.outdone_by is some(rival) {
    <Pairing fossil={entry.fossil} number={entry.number} rival={rival}/>
    if entry.status is :pinned {
      <p class="muted">"It's a favorite, so it stays all the same."</p>
    }
  } else {
    <h2>"Nothing outdoes it"</h2>
    <p class="muted">
      "Nothing else of this kind from this bed is as good on all three measures and better on one."
    </p>
  }
}
