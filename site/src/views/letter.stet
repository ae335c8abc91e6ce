import ../ink/glyphs { Glyph, path_data }
import ../rules/letters { Letter }
import ../rules/school { School }

// One letter on its square, in the color of the text around it.
pub view LetterPicture(letter: Letter, school: School?) {
  <svg class="letter" viewBox="0 0 1000 1000" aria-hidden="true">
    <Ink glyph={Glyph(letter, school)}/>
  </svg>
}

pub view Ink(glyph: Glyph) {
  if glyph.body.is_empty() {
    <rect class="undrawn" x="350" y="200" width="300" height="600" rx="40"/>
  } else {
    <path class="body" d={path_data(glyph.body)}/>
  }
  if not glyph.marks.is_empty() { <path class="mark" d={path_data(glyph.marks)}/> }
}

// Returns the classes that color an element like what a school writes on.
pub fn surface_of(school: School?) -> HtmlName {
  if school is some(known) { "surface on-{known.tool.name}" } else { "surface on-rock" }
}
