import ../rules/family { ScriptId }
import ../studio
import ../studio/selection
import ./letter { LetterPicture }

// A script's whole alphabet and then its dropped sounds, from which to select one.
pub view LetterPicker(id: ScriptId, verb: Str) {
  <div class="letter-picker">
    for letter in studio.scripts.alphabet(id) key letter.sound {
      <button
        class="plain tile"
        aria-label="{verb} {letter.sound}"
        aria-pressed={letter.sound == selection.sound}
        on.click={selection.select_letter(letter.sound)}
      >
        <LetterPicture letter={letter} school={studio.family.school_of(id)}/>
        <i class="sound">{letter.sound}</i>
      </button>
    }
    for gone in studio.scripts.inventory(id).dropped key gone.sound {
      <button
        class="plain tile"
        aria-label="{verb} dropped {gone.sound}"
        aria-pressed={gone.sound == selection.sound}
        on.click={selection.select_letter(gone.sound)}
      >
        <span class="gap">"—"</span>
        <i class="sound">{gone.sound}</i>
      </button>
    }
  </div>
}
