// The writer's own sentence, in every script.
import icons { Icon }
import widgets/menus
import ../downloads
import ../ink/frames { Frame }
import ../ink/glyphs { has_worn_away }
import ../ink/pictures { sentence_picture }
import ../ink/spelling { Word }
import ../ink/writing { is_leftward, letters_in, line_frame, write }
import ../rules/family { ScriptId }
import ../rules/letters { Letter }
import ../rules/school { School }
import ../studio
import ./letter { Ink, surface_of }
import ./replay

pub view Sentences() {
  <label class="sentence-field">
    <span class="sr-only">"Sentence to write"</span>
    <input
      maxlength="200"
      placeholder="Write something here"
      value={studio.sentence}
      on.input={studio.set_sentence(value)}
    />
  </label>
  <p class="spelling-note" role="status">
    if not studio.spelling.missing.is_empty() {
      "Left out, for want of a letter: {studio.spelling.missing.join(" ")}"
    } else {
      "Type anything, and every script will write it."
    }
  </p>
  <div class="inscriptions">
    for id in studio.script_ids { <Inscription id={id}/> }
  </div>
}

view Inscription(id: ScriptId) {
  live name = studio.family.name_of(id)
  live stage = replay.stage_of(id)
  live school = studio.family.school_of(@stage.id)
  live alphabet: List<Letter> = studio.scripts.alphabet_after(@stage.id, @stage.generation)
  live worn = @alphabet.filter(letter => has_worn_away(letter, @school)).map(letter => letter.sound)

  fn download_picture() {
    downloads.save_picture(
      "{@stage.name(studio.family)} sentence",
      sentence_picture(studio.spelling.words, @alphabet, @school),
    )
  }

  <figure class={surface_of(@school)} aria-label="Written in {@name}">
    <figcaption>
      <strong>{@name}</strong>
      <small>
        if @stage.id != id {
          "Still {studio.family.name_of(@stage.id)}"
        } else if @school is some(known) {
          "{known.tool.label} on {known.tool.surface}"
        } else {
          "The ancestor"
        }
      </small>
      if not @worn.is_empty() { <small class="worn">"Worn away: {@worn.join(" ")}"</small> }
    </figcaption>
    <Writing words={studio.spelling.words} alphabet={@alphabet} school={@school}/>
    <menus.Menu
      class="ghost icon download"
      aria-label="Download {@name}"
      data-tip="Download a picture or a font"
    >
      view label() { <Icon name={icons.download}/> }
      <menus.MenuItem disabled={studio.spelling.words.is_empty()} on.click={download_picture()}>
        "This sentence, as a picture (SVG)"
      </menus.MenuItem>
      <menus.MenuItem
        on.click={downloads.save_font(@stage.name(studio.family), @alphabet, @school)}
      >
        "This script, as a font (TTF)"
      </menus.MenuItem>
    </menus.Menu>
  </figure>
}

// Each word is a picture of its own, so that the browser can wrap the lines.
view Writing(words: [Word], alphabet: [Letter], school: School?) {
  // Most keystrokes bring no new letter, so the line isn't measured again.
  live letters = letters_in(words)
  live line = line_frame(@letters, alphabet, school)

  <span class="writing" class.leftward={is_leftward(school)}>
    for i, word in words key i {
      <WordPicture word={word} alphabet={alphabet} school={school} line={@line}/>
    }
  </span>
}

view WordPicture(word: Word, alphabet: [Letter], school: School?, line: Frame) {
  // This is live, so that typing one word doesn't ink all the others again.
  live written = write(word, alphabet, school)
  live frame = @written.frame_on(line)

  <svg
    viewBox={@frame.view_box()}
    style.width="{F64(@frame.width()) / 1000.0}em"
    role="img"
    aria-label={word.text}
  >
    for at, letter in @written.letters key at {
      <g transform="translate({letter.x})"><Ink glyph={letter.glyph}/></g>
    }
  </svg>
}
