// The ways that a fossil's three measures are shown.
import ../../../share/fossils { Grade, Measures }

pub type Scale = completeness | detail

pub table Scale.label(self) -> Str {
  :completeness => "Completeness"
  :detail       => "Detail"
}

pub table grade_word(scale: Scale, grade: Int) -> Str {
  :completeness | 1 => "Fragment"
  :completeness | 2 => "About half"
  :completeness | 3 => "Most of it"
  :completeness | 4 => "Chipped"
  :completeness | _ => "Whole"
  :detail       | 1 => "Worn"
  :detail       | 2 => "Faint"
  :detail       | 3 => "Clear"
  :detail       | 4 => "Crisp"
  :detail       | _ => "Pristine"
}

pub view MeasureList(measures: Measures) {
  <dl class="measures">
    <dt>"Size"</dt>
    <dd>"{measures.size} mm"</dd>
    <dt>"Complete"</dt>
    <dd><Pips scale={:completeness} grade={measures.completeness}/></dd>
    <dt>"Detail"</dt>
    <dd><Pips scale={:detail} grade={measures.detail}/></dd>
  </dl>
}

pub view Pips(scale: Scale, grade: Grade) {
  <span class="pips" title={grade_word(scale, grade)}>
    for pip in 1..=5 { <i class.filled={pip <= grade}></i> }
    <span class="sr-only">"{grade} of 5"</span>
  </span>
}
