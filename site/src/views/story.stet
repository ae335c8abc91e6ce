// Follows one letter from the ancestor to the selected script, a generation at a time.
import ../rules/chronicle { markings_in }
import ../rules/family { ScriptId }
import ../rules/letters { letter_for }
import ../rules/reforms { Origin, written_as }
import ../studio
import ../studio/selection
import ./letter { LetterPicture, surface_of }
import ./letter_picker { LetterPicker }

pub view Story() {
  live life = selection.life

  if selection.sound is some(sound) {
    name = studio.family.name_of(selection.script_id)
    <div class="panel-intro">
      <p>
        if @life.dropped_in is none {
          "How “{sound}” came to be in {name}. "
        } else {
          "Why {name} has no letter for “{sound}”. "
        }
        "Pick another letter here, or another script in the tree."
      </p>
    </div>
    <div class="story stack">
      <LetterPicker id={selection.script_id} verb="Follow"/>
      for chapter in @life.chapters key chapter.id {
        <Chapter id={chapter.id} origin={chapter.letter}/>
      }
      if @life.dropped_in is some(id)
          and studio.scripts.inventory(selection.script_id).stand_in_for(sound) is some(stand_in) {
        <p class="ending">
          "“{sound}” was dropped in {studio.family.name_of(id)}. "
          "{name} writes it {written_as(stand_in)}."
        </p>
      }
    </div>
  } else {
    <p>"Give the ancestor a letter, and you can follow it here."</p>
  }
}

view Chapter(id: ScriptId, origin: Origin) {
  live name = studio.family.name_of(id)
  live school = studio.family.school_of(id)
  live markings = markings_in(studio.scripts, id)

  <section aria-label="Generations of {@name}">
    <h2 class="script-heading">
      {@name}
      if @school is some(known) {
        <small>{known.generations.with_noun("generation", "generations")}</small>
      }
      if origin.is_gained() { <small>"“{origin.source}” gives “{origin.sound}”"</small> }
    </h2>
    <ol class="frames {surface_of(@school)}">
      for generation in 1..=(@school?.generations else 1) {
        letter =
          letter_for(studio.scripts.alphabet_after(id, generation), origin.sound) else continue
        <li>
          <LetterPicture letter={letter} school={@school}/>
          for i, change in letter.changes key i { <small>{change.label}</small> }
          for i, marking in @markings key i {
            if marking.site.generation == generation and marking.letter.sound == letter.sound {
              <small><b>"Marked apart from “{marking.rival.sound}”"</b></small>
            }
          }
          if generation == @school?.generations and studio.scripts.is_bare(id, origin.sound) {
            <small><b>"Marks left off"</b></small>
          }
        </li>
      }
    </ol>
  </section>
}
