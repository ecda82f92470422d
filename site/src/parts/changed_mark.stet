// The mark on a request whose specimen is no longer what the friend asked for.
import ../../../share/fossils { Fossil, Measures }
import ../../../share/names { kind_and_bed }

const title = "Changed since asked"

fn describe(was: Fossil) -> Text {
  Measures { size, completeness, detail } = was.measures
  "It was {kind_and_bed(was.kind, was.bed)}, {size} mm, completeness {completeness}, detail {detail}."
}

pub view ChangedMark(was: Fossil) {
  <p class="changed"><span class="badge warning">{title}</span> " " <span>{describe(was)}</span></p>
}

// The same, for a confirmation.
pub fn mark_text(was: Fossil) -> Text { "{title}. {describe(was)}" }
