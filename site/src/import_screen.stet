// Bringing a spreadsheet in: choosing a file, its preview, and what was saved.
import browser
import calls
import icons { Icon }
import uploads
import ../../share/import_plan { out_of_date }
import ../../share/names { isolated }
import ../../share/spreadsheet { Column, max_bytes, max_rows }
import ../../src/account
import ../../src/imports { Preview, Reading }
import ../../src/requests
import ./layout { Shell }
import ./parts/import_lists { NumberTable, ProblemTable, PlanLists, StatusTable }
import ./parts/import_outlook { OutlookLists, summary_of }

// A preview, with what it was made from. A confirmation sends just these.
data Shown { name: Text, file: File, lists_all: Bool, preview: Preview }

type Stage =
  | choosing
  | reading(name: Text)
  | refused(name: Text, reason: Text)
  | previewing(Shown, notice: Text?)
  | saved(Shown, numbers: List<Int>)

// This outlasts the screen, so that she can look at a specimen and come back to the preview.
var stage = Stage.choosing

fn name_of(file: File) -> Text { isolated(Files.name(file)) }

action choose(chosen: File) {
  restart if running

  name = name_of(chosen)
  @stage = :reading(name)
  if Files.size(chosen) > max_bytes {
    @stage =
      :refused(name, "That file is over {max_bytes / 1_000_000} MB. Split it into smaller ones.")
    return
  }

  // She may well edit the file before she confirms, so this keeps it as it was previewed.
  bytes = await Files.read_bytes(chosen) else {
    @stage = :refused(name, "That file couldn't be read. Choose it again.")
    return
  }

  await show_preview(Files.from_bytes(Files.name(chosen), "text/csv", bytes), lists_all: false)
}

action preview_again(file: File, lists_all: Bool, notice: Text? = none) {
  restart if running

  await show_preview(file, lists_all: lists_all, notice: notice)
}

fn show_preview(file: File, lists_all: Bool, notice: Text? = none) {
  preview = await Server.imports.preview(file, lists_all) catch refusal {
    @stage = :refused(name_of(file), refusal.message)
    return
  }

  @stage = :previewing(Shown { name: name_of(file), file, lists_all, preview }, notice)
}

action confirm(shown: Shown) {
  skip if running

  numbers = await Server.imports.confirm(
    shown.file, shown.lists_all, shown.preview.fingerprint,
  ) catch refusal {
    if refusal.code != out_of_date { fail refusal }
    preview_again(shown.file, shown.lists_all, notice: "{refusal.message} This is the new preview.")
    return
  }

  @stage = :saved(shown, numbers)
}

// One thing happens at a time, so that a late reply can't replace a later file's preview.
live is_busy = choose.running or preview_again.running or confirm.running

pub view ChooseFile(children: view(), on.choose, ...button) {
  <uploads.FileButton
    accept=".csv,text/csv"
    multiple={false}
    disabled={@is_busy}
    on.files={
      if value.first() is some(file) {
        choose(file)
        on.choose()
      }
    }
    ...
  >
    <Icon name={icons.upload}/>
    children()
  </uploads.FileButton>
}

view ImportScreen() at "/catalog/import" in Shell {
  // This query is refused for anyone outside the family.
  live addresses = await Server.requests.addresses()
  live me = await Server.account.me()

  <title>"Bring a spreadsheet in"</title>
  <header>
    <hgroup>
      <h1>"Bring a spreadsheet in"</h1>
      <p>"Nothing is saved until you've seen what it would do, and confirmed."</p>
    </hgroup>
    <div class="row">
      <ChooseFile class.primary={@stage is :choosing | :refused(_, _)}>"Choose a file"</ChooseFile>
      <a class="button ghost" href="/catalog">"Back to the catalog"</a>
    </div>
  </header>
  match @stage {
    :choosing => <Help/>
    :reading(name) => <p class="file" role="status">"Reading {name}…"</p>
    :refused(name, reason) => {
      <p class="alert danger file" role="alert"><span><b>{name}</b> ": {reason}"</span></p>
      <Help/>
    }
    :previewing(shown, notice) => {
      if notice is some(text) { <p class="alert warning" role="alert">{text}</p> }
      <PreviewOf shown={shown} addresses={@addresses}/>
    }
    :saved(shown, numbers) => <Receipt
      shown={shown}
      numbers={numbers}
      may_remove={@me.may(:remove_run)}
    />
  }
}

view Help() {
  <article class="card stack help">
    <h2>"What the file needs"</h2>
    <ul>
      <li>
        "Save it as CSV in UTF-8, with up to {max_rows.with_commas()} rows and {max_bytes / 1_000_000} MB."
      </li>
      <li>"Its first row has the headings {headings(is_required: true)}."</li>
      <li>"It may have {headings(is_required: false)} too."</li>
      <li>"A row with no No. is a new find. One with a No. corrects that specimen."</li>
      <li>
        "To correct specimens, start from a fresh download of the catalog. An old one puts old values back."
      </li>
    </ul>
  </article>
}

fn headings(is_required: Bool) -> Text {
  names = Column.all
    .filter(it => it.is_required == is_required and it is not :friend)
    .map(it => "“{it.heading}”")
  "{names[..names.size - 1].join(", ")} and {names[names.size - 1]}"
}

view PreviewOf(shown: Shown, addresses: Map<Text, Text>) {
  live reading = shown.preview.reading

  match @reading.verdict {
    :problems(problems) => {
      <article class="card stack">
        <h2 class="file">{shown.name}</h2>
        <p class="alert danger" role="alert">
          "It has {problems.size.with_noun("problem", "problems")}, so nothing can be saved. Mend the file, and choose it again."
        </p>
        <Ignored reading={@reading}/>
      </article>
      <ProblemTable problems={problems}/>
      <StatusTable ignored={@reading.ignored_statuses}/>
    }
    :ready(plan, outlook) => {
      repeats = (plan.new_finds + plan.left_out).count(find => find.listed_as is not none)
      <article class="card stack">
        <h2 class="file">{shown.name}</h2>
        <dl class="stats">
          <div><dt>"New"</dt><dd>{plan.new_finds.size.with_commas()}</dd></div>
          <div><dt>"Changed"</dt><dd>{plan.changes.size.with_commas()}</dd></div>
          <div><dt>"Unchanged"</dt><dd>{plan.unchanged_count.with_commas()}</dd></div>
          <div><dt>"Left out"</dt><dd>{plan.left_out.size.with_commas()}</dd></div>
        </dl>
        <p>{summary_of(outlook)}</p>
        <Ignored reading={@reading}/>
        if repeats > 0 {
          <label>
            <input
              type="checkbox"
              checked={shown.lists_all}
              disabled={@is_busy}
              on.change={preview_again(shown.file, checked)}
            />
            "List the rows marked “Already listed?” too"
          </label>
        }
        <div class="row">
          if plan.new_finds.is_empty() and plan.changes.is_empty() {
            <p role="status">"There's nothing to save."</p>
          } else {
            <button class="primary" disabled={@is_busy} on.click={confirm(shown)}>"Confirm"</button>
          }
          <button class="ghost" disabled={@is_busy} on.click={@stage = :choosing}>"Cancel"</button>
        </div>
      </article>
      <StatusTable ignored={@reading.ignored_statuses} key={shown.preview.fingerprint}/>
      <OutlookLists outlook={outlook} addresses={addresses} key={shown.preview.fingerprint}/>
      <PlanLists plan={plan} key={shown.preview.fingerprint}/>
    }
  }
}

view Ignored(reading: Reading) {
  if not reading.ignored.is_empty() {
    <p class="muted ignored">"Ignored: {reading.ignored.join(", ")}"</p>
  }
  if not reading.ignored_statuses.is_empty() {
    rows = reading.ignored_statuses.size.with_noun("row", "rows")
    <p class="alert warning">
      "The Status in {rows} will be ignored. Only “Pinned” does anything."
    </p>
  }
}

view Receipt(shown: Shown, numbers: List<Int>, may_remove: Bool) {
  :ready(plan, _) = shown.preview.reading.verdict else return

  <p class="alert success file" role="status">
    <span>
      <b>{shown.name}</b>
      " is saved."
      if numbers.size == 1 {
        " The new find is No. {numbers[0]}."
      } else if numbers.size > 1 {
        " The new finds are Nos. {numbers[0]} to {numbers[numbers.size - 1]}."
      }
      if not plan.changes.is_empty() {
        " It changed {plan.changes.size.with_noun("specimen", "specimens")}."
      }
    </span>
  </p>
  if numbers.is_empty() { return }
  if may_remove {
    <p>
      "Was it the wrong file? "
      <a href="/catalog/remove?first={numbers[0]}&last={numbers[numbers.size - 1]}">
        "Remove a run of numbers"
      </a>
    </p>
  }
  <NumberTable finds={plan.new_finds} numbers={numbers}/>
}
