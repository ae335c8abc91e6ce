// SVG files of a sentence and of the comparison chart, for use outside the page.
import markup
import ../rules/comparison { chart_note, chart_rows }
import ../rules/family { ScriptId }
import ../rules/letters { Letter }
import ../rules/school { School }
import ../rules/scripts { Scripts }
import ./frames { square }
import ./glyphs { Glyph, path_data }
import ./spelling { Word }
import ./writing { is_leftward, letters_in, line_frame, word_space, write }

// These are in the units of a letter's square.
const margin = 400
const gap = 250
const longest_line = 18_000
const note_height = 500

// The picture is in one color on a clear background, to suit a map or a book's page.
pub fn sentence_picture(words: [Word], alphabet: [Letter], school: School?) -> Text {
  written = words.map(word => write(word, alphabet, school))
  line = line_frame(letters_in(words), alphabet, school)
  frames = written.map(word => word.frame_on(line))
  starts = wrap(frames.map(frame => frame.width()), line.height() + gap)
  width = List.filled_by(written.size, i => starts[i].0 + frames[i].width()).max() else 0
  var shapes = List<Html>()
  for i, word in written {
    (start, y) = starts[i]
    x = if is_leftward(school) { width - start - frames[i].width() } else { start }
    for letter in word.letters {
      shapes.push(placed(letter.glyph, x - frames[i].left + letter.x, y - line.top))
    }
  }

  svg_file(width, (starts.last()?.1 else 0) + line.height(), shapes)
}

// Returns how far along its line each word starts, and how far down that line is.
fn wrap(widths: [Int], line_height: Int) -> List<(Int, Int)> {
  var starts = List<(Int, Int)>(), x = 0, y = 0
  for width in widths {
    if x > 0 and x + width > longest_line { (x, y) = (0, y + line_height) }
    starts.push((x, y))
    x += width + word_space
  }

  starts
}

pub fn chart_picture(scripts: Scripts, columns: [ScriptId]) -> Text {
  alphabets = columns.map(id => {
    scripts.alphabet(id).map(letter => Glyph(letter, scripts.family.school_of(id)))
  })

  var cell = square
  for glyphs in alphabets { cell = cell.holding_all(glyphs) }
  inventories = columns.map(id => scripts.inventory(id))
  has_gains = inventories.any(script => script.letters.any(letter => letter.is_gained()))
  row_height = cell.height() + gap + if has_gains { note_height } else { 0 }

  sounds = chart_rows(scripts)
  var shapes = List<Html>(), x = 1000
  for row, sound in sounds {
    shapes.push(caption(sound, 500, (row + 1) * row_height - cell.top))
  }

  for column, id in columns {
    name = scripts.family.name_of(id)
    notes = sounds.map(sound => chart_note(inventories[column], sound))
    widest_note = notes.filter_map(note => note).map(note => room_for(note)).max() else 0
    width = max(cell.width() + 4 * gap, max(room_for(name), widest_note))
    shapes.push(caption(name, x + width / 2, 0))
    left = x + (width - cell.width()) / 2
    for row, sound in sounds {
      top = (row + 1) * row_height - cell.top
      place = inventories[column].place_of(sound)
      if place is some(at) {
        shapes.push(placed(alphabets[column][at], left - cell.left, top))
      }

      if notes[row] is some(note) {
        shapes.push(
          caption(note, x + width / 2, if place is none { top } else { top + cell.bottom - gap })
        )
      }
    }

    x += width
  }

  svg_file(x, (sounds.size + 1) * row_height, shapes)
}

// The picture's font depends on what opens it, so this is a generous guess at a caption's width.
fn room_for(text: Str) -> Int {
  narrow = text.bytes.count(c => c is 'a'..='z' | ' ' and c is not 'm' | 'w')
  220 * narrow + 450 * (text.char_count() - narrow)
}

fn placed(glyph: Glyph, x: Int, y: Int) -> Html {
  "<path transform='translate({x} {y})' d='{path_data(glyph.body)}{path_data(glyph.marks)}'/>"
}

fn caption(text: Str, center: Int, top: Int) -> Html {
  "<text x='{center}' y='{top + 620}'>{text}</text>"
}

fn svg_file(width: Int, height: Int, shapes: List<Html>) -> Text {
  (across, down) = (width + 2 * margin, height + 2 * margin)
  file: Html = """
    <svg xmlns="http://www.w3.org/2000/svg" viewBox="{-margin} {-margin} {across} {down}"
      width="{across / 16}" height="{down / 16}" fill="#271e16"
      font-family="Georgia, serif" font-size="360" text-anchor="middle">{shapes}</svg>
    """
  file.xml()
}
