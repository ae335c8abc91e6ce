// Follows one letter from the ancestor to the selected script, a generation at a time.
import ../rules/chronicle { markings_in }
import ../rules/family { ScriptId }
import ../studio
import ./letter { LetterPicture, surface_of }
import ./letter_picker { LetterPicker }

pub view Story() {
  if studio.family.originals.get(studio.letter_index) is some(original) {
    <div class="panel-intro">
      <p>
        "How “{original.sound}” came to be in {studio.family.name_of(studio.selected_id)}. "
        "Pick another letter here, or another script in the tree."
      </p>
    </div>
    <div class="story stack">
      <LetterPicker id={studio.selected_id} verb="Follow"/>
      for id in studio.family.lineage(studio.selected_id) { <Chapter id={id}/> }
    </div>
  } else {
    <p>"Give the ancestor a letter, and you can follow it here."</p>
  }
}

view Chapter(id: ScriptId) {
  live name = studio.family.name_of(id)
  live school = studio.family.school_of(id)
  live markings = markings_in(studio.scripts, id)

  <section aria-label="Generations of {@name}">
    <h2 class="script-heading">
      {@name}
      if @school is some(known) {
        <small>{known.generations.with_noun("generation", "generations")}</small>
      }
    </h2>
    <ol class="frames {surface_of(@school)}">
      for generation in 1..=(@school?.generations else 1) {
        letter =
          studio.scripts.alphabet_after(id, generation).get(studio.letter_index) else continue
        <li>
          <LetterPicture letter={letter} school={@school}/>
          for i, change in letter.changes key i { <small>{change.label}</small> }
          for i, marking in @markings key i {
            if marking.site.generation == generation and marking.letter.sound == letter.sound {
              <small><b>"Marked apart from “{marking.rival.sound}”"</b></small>
            }
          }
        </li>
      }
    </ol>
  </section>
}
