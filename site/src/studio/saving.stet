// What the browser keeps: the family and the sentence.
import storage
import ../downloads
import ../rules/example { example_family }
import ../rules/family { Family }
import ../studio

// Earlier versions of the page saved in :local. What's there stands in until the next save.
live older_family =
  storage.slot("family", example_family(), on.outside_change: studio.follow_other_tab())

live older_sentence = storage.slot<Text>("sentence", "Ink outlives kings")

// Both are now saved in :unsent, the one area that outlasts a crash of the browser.
live saved_family = storage.slot(
  "family",
  @older_family.value,
  area: :unsent,
  shows_notice: false,
  on.outside_change: studio.follow_other_tab(),
)

live saved_sentence = storage.slot<Text>("sentence", @older_sentence.value, area: :unsent)

pub fn load() -> Family { @saved_family.value }
pub fn save(family: Family) { @saved_family.set(family) }

// Word of another tab's save can come late, if this one has been busy or frozen.
pub fn catch_up() { @saved_family.read_again() }

pub live sentence = @saved_sentence.value

pub fn set_sentence(text: Str) { @saved_sentence.set(text) }

// Until a save succeeds, the slot keeps the refused family, whatever another tab saves.
pub live is_unsaved = @saved_family.has_failed

pub live is_save_unreadable =
  @saved_family.is_unreadable or (@saved_family.found is none and @older_family.is_unreadable)

pub fn download_unreadable_save() {
  text = Storage.get(:unsent, "family") else Storage.get(:local, "family") else return
  downloads.save_unreadable_family(text)
}
