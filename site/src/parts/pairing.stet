// A spare and the keeper that outdoes it, side by side and drawn to one scale.
import ../../../share/fossils { Fossil, Measures }
import ../../../src/entries { Rival }
import ./drawing { Drawing }
import ./measures { MeasureList }

// `number` is none for a find that hasn't been listed yet.
pub view Pairing(fossil: Fossil, number: Int?, rival: Rival) {
  <SideBySide fossil={fossil} better={rival.measures}>
    view name() {
      if number is some(listed) {
        <NumberLink number={listed}/>
      } else {
        <span class="catalog-number">"This find"</span>
      }
    }
    view rival_name() { <NumberLink number={rival.number}/> }
  </SideBySide>
}

// The same, where either may have no number yet.
pub view SideBySide(fossil: Fossil, better: Measures, name: view(), rival_name: view()) {
  <div class="pairing">
    <div class="spare-side">
      name()
      <Drawing fossil={fossil} largest={better.size}/>
      <MeasureList measures={fossil.measures}/>
    </div>
    <div class="keeper-side">
      <span><span class="muted">"Outdone by "</span> rival_name()</span>
      <Drawing fossil={Fossil { ..fossil, measures: better }}/>
      <MeasureList measures={better} ahead_of={fossil.measures}/>
    </div>
  </div>
}

pub view NumberLink(number: Int) {
  <a class="catalog-number" href="/drawer/{number}">"No. {number}"</a>
}
