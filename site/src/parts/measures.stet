// The ways that a fossil's three measures are shown.
import ../../../share/fossils { Grade, Measures }
import ../../../src/entries { Rival }

pub type Scale = completeness | detail

pub table Scale.label(self) -> Str {
  :completeness => "Completeness"
  :detail       => "Detail"
}

pub table grade_word(scale: Scale, grade: Int) -> Str {
  :completeness | 1 => "Fragment"
  :completeness | 2 => "About half"
  :completeness | 3 => "Most of it"
  :completeness | 4 => "Chipped"
  :completeness | _ => "Whole"
  :detail       | 1 => "Worn"
  :detail       | 2 => "Faint"
  :detail       | 3 => "Clear"
  :detail       | 4 => "Crisp"
  :detail       | _ => "Pristine"
}

pub view MeasureList(measures: Measures) {
  <dl class="measures">
    <dt>"Size"</dt>
    <dd>"{measures.size} mm"</dd>
    <dt>"Complete"</dt>
    <dd><Pips scale={:completeness} grade={measures.completeness}/></dd>
    <dt>"Detail"</dt>
    <dd><Pips scale={:detail} grade={measures.detail}/></dd>
  </dl>
}

pub view Pips(scale: Scale, grade: Grade) {
  <span class="pips" title={grade_word(scale, grade)}>
    for pip in 1..=5 { <i class.filled={pip <= grade}></i> }
    <span class="sr-only">"{grade} of 5"</span>
  </span>
}

// Sets a fossil's measures against those of the one that outdoes it, and says by how much.
pub view Comparison(own: Measures, own_name: Str, rival: Rival) {
  live other = rival.measures

  <div class="comparison">
    <span></span>
    <b>{own_name}</b>
    <b>"No. {rival.number}"</b>
    <span></span>

    <span class="muted">"Size"</span>
    <span>"{own.size} mm"</span>
    <span>"{@other.size} mm"</span>
    <Lead by={Int(@other.size) - own.size}/>

    <span class="muted">"Complete"</span>
    <Pips scale={:completeness} grade={own.completeness}/>
    <Pips scale={:completeness} grade={@other.completeness}/>
    <Lead by={Int(@other.completeness) - own.completeness}/>

    <span class="muted">"Detail"</span>
    <Pips scale={:detail} grade={own.detail}/>
    <Pips scale={:detail} grade={@other.detail}/>
    <Lead by={Int(@other.detail) - own.detail}/>
  </div>
}

view Lead(by: Int) {
  if by == 0 { <span class="lead muted">"same"</span> } else { <b class="lead success">"+{by}"</b> }
}
