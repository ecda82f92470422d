// Correcting what was written about a specimen.
import editing { Draft }
import router
import ../../src/drawer
import ../../src/specimens
import ./layout { Shell }
import ./parts/label_fields { LabelFields }

view CorrectScreen(number: Int) at "/drawer/{number}/correct" in Shell {
  live record = await Server.specimens.record(number)
  live names = await Server.drawer.names_in_use()
  var draft = Draft.of(@record.listing.label)

  <title>"Correct No. {number}"</title>
  <h1>"Correct No. {number}"</h1>
  if @record.change_refusal is some(reason) {
    <p class="alert">{reason}</p>
    return
  }

  <form
    class="card"
    style.max-width="44rem"
    edits={edit @draft}
    key={number}
    on.submit={
      await Server.specimens.correct(number, form)
      router.return_to("/drawer/{number}")
    }
  >
    <LabelFields label={edit @draft} names={@names}/>
    <footer>
      <button class="primary">"Save"</button>
      <button type="button" on.click={router.return_to("/drawer/{number}")}>"Cancel"</button>
    </footer>
  </form>
}
