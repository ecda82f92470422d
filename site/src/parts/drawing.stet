// A fossil's picture. It stands in for a photo, and shows the grades: what's missing is faded, and
// the markings are as sharp as the detail is.
import text_search
import ../../../share/fossils { Fossil }
import ../../../share/names
import ./shapes { Shape }

// These are worked out once, since a drawer may show hundreds of drawings.
const outlines: List<Text> = Shape.all.map(shape => shape.outline())
const markings: List<Text> = Shape.all.map(shape => shape.markings())

// `largest` is the size that fills the frame, so that fossils side by side are drawn to one scale.
pub view Drawing(fossil: Fossil, largest: Int = 0) {
  live size = Int(fossil.measures.size)
  live percent = max(30, 100 * @size / max(largest, @size))

  <span class="drawing stone-{stone_of(fossil.bed)} whole-{fossil.measures.completeness} sharp-{fossil.measures.detail}">
    <Sketch shape={shapes.shape_for(fossil.kind)} style.width="{@percent}%"/>
  </span>
}

pub view Sketch(shape: Shape, ...svg) {
  <svg class="sketch" viewBox="0 0 100 100" aria-hidden="true" ...>
    <path class="outline" d={outlines[Int(shape)]}/>
    <path class="markings" d={markings[Int(shape)]}/>
  </svg>
}

// Each bed has one of five colors of stone, which its name picks.
fn stone_of(bed: Str) -> Int {
  text_search.fold(names.tidy(bed)).bytes.sum(byte => if byte == ' ' { 0 } else { Int(byte) }) % 5
}

expect stone_of("Bl\u{200b}ue\u{a0}Lias") == stone_of("Blue Lias")
