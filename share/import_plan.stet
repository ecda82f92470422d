// What an import will do. The preview shows all of this, and confirming carries out nothing else.
import ./fossils { Fossil, Label, LongNote, Notes, ShortNote }
import ./spreadsheet { Column }

// The code of a confirmation's refusal, if the preview would now read differently.
pub const out_of_date = "preview_out_of_date"

// `listed_as` is the latest specimen that matches it. Listing it would become the latest, so a
// preview that lists anything never reads the same once it has been confirmed.
pub data NewFind { row: Int, label: Label, is_pinned: Bool, listed_as: Int? }

pub data Rewrite<T> { was: T, now: T }

// A note that stays as it is isn't here, so someone else can change it meanwhile.
pub data Change {
  row: Int,
  number: Int,
  fossil: Rewrite<Fossil>,
  finder: Rewrite<ShortNote>?,
  place: Rewrite<ShortNote>?,
  story: Rewrite<LongNote>?,
  pins: Bool,
}

pub data Plan {
  new_finds: List<NewFind> = [],
  left_out: List<NewFind> = [],
  changes: List<Change> = [],
  unchanged_count: Int = 0,
}

pub fn Change.over(self, saved: Notes) -> Label {
  notes = Notes {
    finder: @finder?.now else saved.finder,
    place: @place?.now else saved.place,
    story: @story?.now else saved.story,
  }

  Label { fossil: @fossil.now, notes }
}

pub data Difference { column: Column, was: Text, now: Text }

// What it changes on the label, which leaves out the pin.
pub fn Change.differences(self) -> List<Difference> {
  Rewrite { was, now } = @fossil
  (old_measures, measures) = (was.measures, now.measures)
  all: List<Difference> = [
    Difference { column: :kind, was: was.kind, now: now.kind },
    Difference { column: :bed, was: was.bed, now: now.bed },
    Difference { column: :size, was: "{old_measures.size}", now: "{measures.size}" },
    Difference {
      column: :completeness,
      was: "{old_measures.completeness}",
      now: "{measures.completeness}",
    },
    Difference { column: :detail, was: "{old_measures.detail}", now: "{measures.detail}" },
    Difference { column: :finder, was: @finder?.was else "", now: @finder?.now else "" },
    Difference { column: :place, was: @place?.was else "", now: @place?.now else "" },
    Difference { column: :story, was: @story?.was else "", now: @story?.now else "" },
  ]

  all.filter(it => it.was != it.now)
}

// A row whose Status does nothing, with what's written there.
pub data IgnoredStatus { row: Int, written: Text }
