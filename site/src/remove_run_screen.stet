// Removing a run of numbers: entering it, the list of what would go, and how many went.
import icons { Icon }
import ../../share/runs { Run, out_of_date }
import ../../src/account
import ../../src/removals { Removed, RunPreview }
import ./layout { Empty, Field, Shell }
import ./parts/removal_lists { GoingTable, StayingList, Warning }

// A list is fetched once and kept, so that it can't change between her reading and confirming it.
type Stage = entering | showing(Run, RunPreview, notice: Text?) | removed(Removed)

view RemoveRunScreen(edit first: Text = "", edit last: Text = "") at "/catalog/remove" in Shell {
  live me = await Server.account.me()
  var stage = Stage.entering

  fn show(run: Run, notice: Text? = none) {
    @stage = :entering
    shown = await Server.removals.preview(run)
    @stage = :showing(run, shown, notice)
  }

  action confirm(run: Run, shown: RunPreview) {
    skip if running

    removed = await Server.removals.confirm(run, shown.fingerprint) catch refusal {
      if refusal.code != out_of_date { fail refusal }
      await show(run, notice: "{refusal.message} This is the new list.")
      return
    }

    @stage = :removed(removed)
  }

  <title>"Remove a run of numbers"</title>
  if not @me.may(:remove_run) {
    <Empty title="Only the collector can remove a run of numbers.">
      <a class="button" href="/">"Go to the first page"</a>
    </Empty>
    return
  }

  <header>
    <hgroup>
      <h1>"Remove a run of numbers"</h1>
      <p>
        "Both numbers are included. Nothing is removed until you've seen the list, and confirmed."
      </p>
    </hgroup>
    <div class="row"><a class="button ghost" href="/catalog">"Back to the catalog"</a></div>
  </header>
  <form on.input={@stage = :entering} on.submit={await show(runs.read(@first, @last))}>
    <fieldset class="ends" disabled={confirm.running}>
      <Field label="First number" name="first" inputmode="numeric" value={edit @first}/>
      <Field label="Last number" name="last" inputmode="numeric" value={edit @last}/>
      <button class.primary={@stage is not :showing(_, _, _)}>"Show the list"</button>
    </fieldset>
  </form>
  match @stage {
    :entering => {}
    :showing(run, shown, notice) => {
      if notice is some(text) { <p class="alert warning" role="alert">{text}</p> }
      <Warning at_risk={shown.warning}/>
      <Decision
        shown={shown}
        is_busy={confirm.running}
        on.confirm={confirm(run, shown)}
        on.cancel={@stage = :entering}
      />
      <GoingTable going={shown.going}/>
      <StayingList staying={shown.staying}/>
    }
    :removed(removed) => {
      <p class="alert success" role="status">
        "{removed.count.with_noun("specimen was", "specimens were")} removed."
      </p>
      <Warning at_risk={removed.warning}/>
    }
  }
}

view Decision(shown: RunPreview, is_busy: Bool, on.confirm, on.cancel) {
  if shown.going.is_empty() {
    <p class="alert" role="status">"There's nothing to remove in that run."</p>
    return
  }

  specimens = shown.going.size.with_noun("specimen", "specimens")

  <article class="card stack">
    <div role="status"><h2>"{specimens} will be removed"</h2></div>
    <p>
      "This can't be undone. The notes go too, and a spare that nothing else outdoes becomes a keeper."
    </p>
    if not shown.staying.is_empty() {
      <p>
        "{shown.staying.size.with_noun("other", "others")} can't be removed, and will stay. The end of this page says why."
      </p>
    }
    <div class="row">
      <button class="danger" disabled={is_busy} on.click={on.confirm()}>
        <Icon name={icons.trash_2}/>"Remove {specimens}"
      </button>
      <button class="ghost" disabled={is_busy} on.click={on.cancel()}>"Cancel"</button>
    </div>
  </article>
}
