// The ways that a fossil's three measures are shown.
import ../../../share/fossils { Measures }

pub type Scale = completeness | detail

pub table Scale.label(self) -> Str {
  :completeness => "Completeness"
  :detail       => "Detail"
}

pub table grade_word(scale: Scale, grade: Int) -> Str {
  :completeness | 1 => "Fragment"
  :completeness | 2 => "About half"
  :completeness | 3 => "Most of it"
  :completeness | 4 => "Chipped"
  :completeness | _ => "Whole"
  :detail       | 1 => "Worn"
  :detail       | 2 => "Faint"
  :detail       | 3 => "Clear"
  :detail       | 4 => "Crisp"
  :detail       | _ => "Pristine"
}

// With `ahead_of`, each measure that's better than that fossil's says by how much.
pub view MeasureList(measures: Measures, ahead_of: Measures? = none) {
  live other = ahead_of else measures

  <dl class="measures">
    <dt>"Size" <Gain by={Int(measures.size) - @other.size}/></dt>
    <dd>"{measures.size} mm"</dd>
    <dt>"Complete" <Gain by={Int(measures.completeness) - @other.completeness}/></dt>
    <dd><Pips scale={:completeness} grade={measures.completeness}/></dd>
    <dt>"Detail" <Gain by={Int(measures.detail) - @other.detail}/></dt>
    <dd><Pips scale={:detail} grade={measures.detail}/></dd>
  </dl>
}

view Gain(by: Int) {
  if by > 0 { " " <b class="lead success">"+{by}"</b> }
}

pub view Pips(scale: Scale, grade: Int) {
  <span class="pips" title={grade_word(scale, grade)}>
    for pip in 1..=5 { <i class.filled={pip <= grade}></i> }
    <span class="sr-only">"{grade} of 5"</span>
  </span>
}
