// The writer's own sentence, in every script.
import icons { Icon }
import widgets/menus
import ../downloads
import ../ink/frames { Frame }
import ../ink/glyphs { has_worn_away }
import ../ink/pictures { sentence_picture }
import ../ink/spelling { Word, spell_in }
import ../ink/writing { is_leftward, letters_in, line_frame, write }
import ../rules/family { ScriptId }
import ../rules/letters { Letter }
import ../rules/school { School }
import ../studio
import ../studio/saving
import ./letter { Ink, surface_of }
import ./replay

pub view Sentences() {
  live inventories = studio.script_ids.map(id => studio.scripts.inventory(replay.stage_of(id).id))

  // Scripts with the same inventory share one spelling, to keep typing quick.
  live spellings = Map.of(Set.of(@inventories).keys(), it => (it, spell_in(it, saving.sentence)))

  live missing_from_all = @spellings.values()[0].missing
    .filter(text => { @spellings.all((_, spelling) => spelling.missing.has(text)) })

  <label class="sentence-field">
    <span class="sr-only">"Sentence to write"</span>
    <input
      maxlength="200"
      placeholder="Write something here"
      value={saving.sentence}
      on.input={saving.set_sentence(value)}
    />
  </label>
  <p class="spelling-note" role="status">
    if not @missing_from_all.is_empty() {
      "Left out, for want of a letter: {@missing_from_all.join(" ")}"
    } else if @spellings.any((_, spelling) => not spelling.missing.is_empty()) {
      "What some scripts leave out is listed beside them."
    } else {
      "Type anything, and every script will write it."
    }
  </p>
  <div class="inscriptions">
    for i, id in studio.script_ids key id {
      spelling = @spellings.get(@inventories[i]) else continue
      <Inscription
        id={id}
        words={spelling.words}
        missing={spelling.missing.filter(text => not @missing_from_all.has(text))}
      />
    }
  </div>
}

// `missing` has what this script leaves out and some other doesn't.
view Inscription(id: ScriptId, words: [Word], missing: [Text]) {
  live name = studio.family.name_of(id)
  live stage = replay.stage_of(id)
  live school = studio.family.school_of(@stage.id)
  live alphabet: List<Letter> = studio.scripts.alphabet_after(@stage.id, @stage.generation)
  live worn = @alphabet.filter(letter => has_worn_away(letter, @school)).map(letter => letter.sound)

  fn download_picture() {
    downloads.save_picture(
      "{@stage.name(studio.family)} sentence",
      sentence_picture(words, @alphabet, @school),
    )
  }

  fn download_font() {
    script = studio.scripts.inventory(@stage.id)
    downloads.save_font(@stage.name(studio.family), script, @alphabet, @school)
  }

  <figure class={surface_of(@school)} aria-label="Written in {@name}">
    <figcaption>
      <strong>{@name}</strong>
      <small>
        if @stage.id != id {
          "Still {studio.family.name_of(@stage.id)}"
        } else if @school is some(known) {
          "{known.tool.label} on {known.tool.surface}"
        } else {
          "The ancestor"
        }
      </small>
      if not @worn.is_empty() { <small class="worn">"Worn away: {@worn.join(" ")}"</small> }
      if not missing.is_empty() {
        <small class="missing">"Left out: {missing.join(" ")}"</small>
      }
    </figcaption>
    <Writing words={words} alphabet={@alphabet} school={@school}/>
    <menus.Menu
      class="ghost icon download"
      aria-label="Download {@name}"
      data-tip="Download a picture or a font"
    >
      view label() { <Icon name={icons.download}/> }
      <menus.MenuItem disabled={words.is_empty()} on.click={download_picture()}>
        "This sentence, as a picture (SVG)"
      </menus.MenuItem>
      <menus.MenuItem on.click={download_font()}>"This script, as a font (TTF)"</menus.MenuItem>
    </menus.Menu>
  </figure>
}

// Each word is a picture of its own, so that the browser can wrap the lines.
view Writing(words: [Word], alphabet: [Letter], school: School?) {
  // Most keystrokes bring no new letter, so the line isn't measured again.
  live letters = letters_in(words)
  live line = line_frame(@letters, alphabet, school)

  <span class="writing" class.leftward={is_leftward(school)}>
    for i, word in words key i {
      <WordPicture word={word} alphabet={alphabet} school={school} line={@line}/>
    }
  </span>
}

view WordPicture(word: Word, alphabet: [Letter], school: School?, line: Frame) {
  // This is live, so that typing one word doesn't ink all the others again.
  live written = write(word, alphabet, school)
  live frame = @written.frame_on(line)

  <svg
    viewBox={@frame.view_box()}
    style.width="{F64(@frame.width()) / 1000.0}em"
    role="img"
    aria-label={word.text}
  >
    for at, letter in @written.letters key at {
      <g transform="translate({letter.x})"><Ink glyph={letter.glyph}/></g>
    }
  </svg>
}
