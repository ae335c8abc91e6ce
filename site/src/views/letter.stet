import ../ink/frames { Frame }
import ../ink/glyphs { Glyph, path_data }
import ../rules/letters { Letter }
import ../rules/school { School }

// A letter's square, with room for a mark over a loop or under a tail. The style sheet gives every
// picture these proportions, so rows stay even, and a letter that needs more is drawn smaller.
pub const usual_frame = Frame { left: 0, top: -200, right: 1000, bottom: 1200 }

// One letter, in the color of the text around it.
pub view LetterPicture(letter: Letter, school: School?) {
  glyph = Glyph(letter, school)

  <svg class="letter" viewBox={usual_frame.holding(glyph).view_box()} aria-hidden="true">
    <Ink glyph={glyph}/>
  </svg>
}

pub view Ink(glyph: Glyph) {
  if glyph.body.is_empty() {
    <rect class="undrawn" x="350" y="200" width="300" height="600" rx="40"/>
  } else {
    <path class="body" d={path_data(glyph.body)}/>
  }
  if not glyph.marks.is_empty() { <path class="mark" d={path_data(glyph.marks)}/> }
}

// Returns the classes that color an element like what a school writes on.
pub fn surface_of(school: School?) -> HtmlName {
  if school is some(known) { "surface on-{known.tool.name}" } else { "surface on-rock" }
}
