import ../rules/family { ScriptId }
import ../studio
import ./letter { LetterPicture }

// A script's whole alphabet, from which to select a letter.
pub view LetterPicker(id: ScriptId, verb: Str) {
  <div class="letter-picker">
    for i, letter in studio.scripts.alphabet(id) key letter.sound {
      <button
        class="plain tile"
        aria-label="{verb} {letter.sound}"
        aria-pressed={i == studio.letter_index}
        on.click={studio.select_letter(letter.sound)}
      >
        <LetterPicture letter={letter} school={studio.family.school_of(id)}/>
        <i class="sound">{letter.sound}</i>
      </button>
    }
  </div>
}
