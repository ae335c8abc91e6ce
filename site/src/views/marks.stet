// Accounts for every distinguishing mark in the family.
import ../ink/glyphs { Glyph, path_data }
import ../rules/chronicle { Marking, markings_in }
import ../rules/family { ScriptId }
import ../rules/likeness { grid_size, too_similar }
import ../rules/school { School }
import ../studio
import ./letter { LetterPicture, surface_of, usual_frame }

pub view Marks() {
  <div class="panel-intro">
    <p>
      "Scribes add a mark only when two letters are at least {too_similar}% alike, and no mark tells "
      "them apart yet. To measure that, both are laid on a grid of {grid_size} by {grid_size}. Their "
      "likeness is how much of each runs beside the other at about the same slope, whichever is less. "
      "Once added, a mark is handed down, unless you have a daughter leave it off."
    </p>
  </div>
  <div class="stack">
    for id in studio.script_ids[1..] { <ScriptMarks id={id}/> }
    if studio.script_ids.size == 1 {
      <p>"Add a daughter, and her scribes’ marks will be listed here."</p>
    }
  </div>
}

view ScriptMarks(id: ScriptId) {
  live name = studio.family.name_of(id)
  live markings = markings_in(studio.scripts, id)

  <section aria-label="Marks added in {@name}">
    <h2 class="script-heading">
      {@name} <small>{@markings.size.with_noun("new mark", "new marks")}</small>
    </h2>
    <ul class="markings">
      for i, marking in @markings key i {
        <Case marking={marking} school={studio.family.school_of(id)}/>
      }
    </ul>
  </section>
}

view Case(marking: Marking, school: School?) {
  (glyph, rival) = (Glyph(marking.letter, school), Glyph(marking.rival, school))

  <li class={surface_of(school)}>
    <div class="pair">
      <LetterPicture letter={marking.letter} school={school}/>
      <svg
        class="letter overlaid"
        viewBox={usual_frame.holding(glyph).holding(rival).view_box()}
        role="img"
        aria-label="Both letters, overlaid"
      >
        <path d={path_data(glyph.body)}/>
        <path d={path_data(rival.body)}/>
      </svg>
      <LetterPicture letter={marking.rival} school={school}/>
    </div>
    <p>
      "In generation {marking.site.generation}, “{marking.letter.sound}” was "
      <strong>"{marking.likeness()}%"</strong>
      " like “{marking.rival.sound}”, and was given {marking.sign.label}."
    </p>
  </li>
}
