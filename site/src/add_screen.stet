// Listing new finds. The verdict shows beside the form before anything is saved.
import editing { Draft }
import widgets/toasts
import ../../share/fossils { Fossil, Label }
import ../../share/names { is_visible }
import ../../src/drawer
import ./layout { Shell }
import ./parts/drawing { Drawing, Sketch }
import ./parts/label_fields { LabelFields }
import ./parts/pairing { Pairing }

view AddScreen() at "/drawer/add" in Shell {
  // This query is refused for anyone outside the family, who then isn't shown the form.
  live names = await Server.drawer.names_in_use()

  // A day's finds often share a kind, a bed and a finder, so the next form starts with the last's.
  var previous: Label? = none
  var draft = Draft<Label>.blank().preset((edit next) => if @previous is some(last) {
    next.fossil.kind.set(last.fossil.kind)
    next.fossil.bed.set(last.fossil.bed)
    next.notes.finder.set(last.notes.finder)
    next.notes.place.set(last.notes.place)
  })

  <title>"List a find"</title>
  <header>
    <h1>"List a find"</h1>
    <div class="row">
      <a class="button" href="/catalog/import">"Bring a spreadsheet in"</a>
      <a class="button" href="/drawer">"Back to the drawer"</a>
    </div>
  </header>
  <div class="with-aside top">
    <form
      class="card"
      edits={edit @draft}
      key={1}
      on.submit={
        number = await Server.drawer.add(form)
        @previous = @draft.value()
        form.reset()
        toasts.show("Listed as No. {number}.", kind: :success)
      }
    >
      <LabelFields label={edit @draft} names={@names}/>
      <footer><button class="primary">"Add to the drawer"</button></footer>
    </form>
    <aside class="card stack verdict" aria-live="polite">
      if @draft.fossil.value() is some(fossil)
          and is_visible(fossil.kind)
          and is_visible(fossil.bed) {
        <Forecast fossil={fossil}/>
      } else {
        <Sketch shape={:ammonite}/>
        <h2>"Keeper or spare?"</h2>
        <p class="muted">"Fill in the kind, the bed and the three measures to find out."</p>
      }
    </aside>
  </div>
}

view Forecast(fossil: Fossil) {
  live answer = Server.drawer.forecast(fossil)

  forecast = @answer else return

  if forecast.outdone_by is some(rival) {
    <h2>"This would be a spare"</h2>
    <Pairing fossil={fossil} number={none} rival={rival}/>
  } else {
    <Drawing fossil={fossil}/>
    <h2>"This would be a keeper"</h2>
    if forecast.is_first {
      <p>"It's your first of this kind from this bed."</p>
    } else if forecast.new_spares.is_empty() {
      <p>"Nothing in its tray outdoes it."</p>
    } else {
      numbers = forecast.new_spares.map(number => "No. {number}").join(", ")
      noun = if forecast.new_spares.size == 1 { "a spare" } else { "spares" }
      <p>"It would make {noun} of {numbers}."</p>
    }
  }
}
