// What the sample book holds, and which samples it takes.
import json { Json }
import ../craft/sample { Sample }

pub const most_samples = 24
pub const untitled = "Untitled"

// A later entry has a higher `number`. A clock wouldn't do for that, since it can be put back.
pub data Entry { number: Int, name: Text, sample: Sample }
pub Entry is Json { is_saved = true }

pub fn Entry.title(self) -> Text {
  if @name.is_blank() { untitled } else { @name }
}

pub type Refusal = already_kept | full | not_saved

// The entry to add to these for a sample.
pub fn next_entry(entries: [Entry], wanted: Sample) -> Entry {
  spec is_kept = any entry in entries {
    entry.sample.width == wanted.width and entry.sample.picture.shades == wanted.picture.shades
  }

  claim succeeds == (not is_kept and entries.size < 24)
  claim if succeeds { result.sample == wanted and result.name == "Untitled" }
  claim if succeeds {
    every entry in entries { entry.number < result.number }
  }

  if entries.any(entry => entry.sample == wanted) { fail Refusal.already_kept }
  if entries.size >= most_samples { fail Refusal.full }
  newest = entries.map(entry => entry.number).max() else 0
  Entry { number: newest + 1, name: untitled, sample: wanted }
}
