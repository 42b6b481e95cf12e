// Keeps the sample book in the browser. Each entry has a key of its own, so that saving one can't
// lose another, whatever other tabs are doing. The page shows only what it has read back.
import json
import page
import storage
import ./browser_storage { area }
import ./craft/sample { Sample }
import ./workshop/book { Entry, Refusal }

const prefix = "sample/"

// Each is under its key, and the newest is first.
pub var entries = read_all()

live other_tabs = storage.watch(prefix, on.outside_change: refresh())

pub fn refresh() { @entries = read_all() }

// An entry that can't be read is left where it is, and isn't shown.
fn read_all() -> Map<Text, Entry> {
  var found = List<(Text, Entry)>()
  for key in Storage.keys(area) {
    if key.starts_with(prefix) and read_entry(key) is some(entry) { found.push((key, entry)) }
  }

  Map.of(found.sorted_by(((_, entry)) => entry.number).reversed(), pair => pair)
}

fn read_entry(key: Str) -> Entry? { json.try_decode<Entry>(try Storage.get(area, key)) }

pub fn keep(wanted: Sample) {
  // It writes only where nothing is saved, and succeeds only if the browser took it.
  claim Storage.set never called
  claim before Storage.set_if_unchanged(_, _, saved, _) { saved is none }
  claim if succeeds { Storage.set_if_unchanged returned true }

  // This tab may not have heard of what another has kept.
  refresh()
  entry = book.next_entry(@entries.values(), wanted)
  if not Storage.set_if_unchanged(area, "{prefix}{page.uuid()}", none, json.encode(entry)) {
    fail Refusal.not_saved
  }

  refresh()
}

// Returns false if the browser won't save it. A sample that another tab has removed stays removed.
pub fn rename(key: Str, name: Str) -> Bool {
  // It changes nothing but that sample's name.
  claim Storage.set never called
  claim before Storage.set_if_unchanged(_, written, saved, text) {
    written == key
      and saved is some(was)
      and json.try_decode<Entry>(was) is some(entry)
      and json.spells(text, Entry { ..entry, name })
  }

  var is_saved = true
  if Storage.get(area, key) is some(text) and json.try_decode<Entry>(text) is some(entry) {
    is_saved = Storage.set_if_unchanged(area, key, text, json.encode(Entry { ..entry, name }))
  }

  refresh()
  is_saved
}

// Returns false if the browser won't remove it.
pub fn remove(key: Str) -> Bool {
  claim before Storage.set(_, removed, _) { removed == key }

  is_removed = Storage.set(area, key, none)
  refresh()
  is_removed
}
