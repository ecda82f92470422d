// A spare and the keeper that outdoes it, side by side and drawn to one scale.
import ../../../share/fossils { Fossil }
import ../../../src/entries { Rival }
import ./drawing { Drawing }
import ./measures { MeasureList }

// `number` is none for a find that hasn't been listed yet.
pub view Pairing(fossil: Fossil, number: Int?, rival: Rival) {
  <div class="pairing">
    <div class="spare-side">
      if number is some(listed) {
        <a class="catalog-number" href="/drawer/{listed}">"No. {listed}"</a>
      } else {
        <span class="catalog-number">"This find"</span>
      }
      <Drawing fossil={fossil} largest={rival.measures.size}/>
      <MeasureList measures={fossil.measures}/>
    </div>
    <div class="keeper-side">
      <span>
        <span class="muted">"Outdone by "</span>
        <a class="catalog-number" href="/drawer/{rival.number}">"No. {rival.number}"</a>
      </span>
      <Drawing fossil={Fossil { ..fossil, measures: rival.measures }}/>
      <MeasureList measures={rival.measures} ahead_of={fossil.measures}/>
    </div>
  </div>
}
