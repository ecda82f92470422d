// The fields that describe a specimen, for listing one and for correcting one.
import editing { Draft }
import widgets/combobox
import ../../../share/fossils { Grade, Label, Name }
import ../../../src/drawer { NamesInUse }
import ../layout { Field }
import ./browsing { matches }
import ./measures { Scale, grade_word }

pub view LabelFields(edit label: Draft<Label>, names: NamesInUse) {
  <div class="pair">
    <NameField title="Kind" hint="Ammonite" known={names.kinds} name={edit @label.fossil.kind}/>
    <NameField title="Rock bed" hint="Blue Lias" known={names.beds} name={edit @label.fossil.bed}/>
  </div>
  <div class="pair">
    <Field
      label="Longest side, in mm"
      inputmode="numeric"
      required
      value={edit @label.fossil.measures.size}
    />
  </div>
  <GradeField scale={:completeness} grade={edit @label.fossil.measures.completeness}/>
  <GradeField scale={:detail} grade={edit @label.fossil.measures.detail}/>

  <h2>"Family notes " <small class="muted">"Optional, and never shown to friends"</small></h2>
  <div class="pair">
    <Field label="Found by" value={edit @label.notes.finder}/>
    <Field label="Kept in" placeholder="Second drawer" value={edit @label.notes.place}/>
  </div>
  <div>
    <label>
      "Where and when it was found" <textarea value={edit @label.notes.story}></textarea>
    </label>
  </div>
}

// Offers the names that are in use, since another spelling would start another tray.
view NameField(title: Str, hint: Str, known: List<Text>, edit name: Draft<Name>) {
  live offered = known.filter(option => matches(option, @name.text()))

  <div>
    <label>
      {title}
      <combobox.Combobox
        text={@name.text()}
        options={@offered[..min(8, @offered.size)]}
        no_options=""
        placeholder={hint}
        required
        form-part={edit @name}
        on.input={editing.enter(edit @name, value)}
        on.pick={editing.enter(edit @name, value)}
      >
        view row(option) { {option} }
      </combobox.Combobox>
    </label>
  </div>
}

view GradeField(scale: Scale, edit grade: Draft<Grade>) {
  <fieldset class="grades">
    <legend>{scale.label()}</legend>
    <div>
      for step in 1..=5 {
        <label>
          <input
            type="radio"
            aria-label="{scale.label()} {step}, {grade_word(scale, step)}"
            value={step}
            checked={edit @grade}
          />
          <b>{step}</b>
          {grade_word(scale, step)}
        </label>
      }
    </div>
  </fieldset>
}
