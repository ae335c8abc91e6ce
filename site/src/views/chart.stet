// The comparison chart has a row for each sound and a column for each script.
import fields
import icons { Icon }
import extra/data_table
import ../downloads
import ../ink/pictures { chart_picture }
import ../rules/comparison { chart_note, chart_rows }
import ../rules/family { ScriptId, ancestor_id }
import ../rules/letters { letter_for }
import ../studio
import ../studio/selection
import ./letter { LetterPicture }

pub data ChartRow { sound: Text }
pub ChartRow is fields.Fields

pub view Chart() {
  live rows = chart_rows(studio.scripts).map(sound => ChartRow { sound })

  live columns = [data_table.column("sound", "Sound", width: 84)] + studio.script_ids.map(id => {
    data_table.column(field_of(id), studio.family.name_of(id), width: 110, has_data: false)
  })

  live table = data_table.table(@rows, row => row.sound, @columns, is_paged: false)

  fn download() {
    shown = @table.visible_columns.filter_map(column => script_of(column.field))
    downloads.save_picture(
      "{studio.family.name_of(ancestor_id)} chart",
      chart_picture(studio.scripts, shown),
    )
  }

  <div class="panel-intro">
    <p>
      "Each script follows its parent. "
      <span class="mark-key">"Red marks"</span>
      " were added to tell look-alikes apart."
    </p>
    <data_table.ColumnChooser table={@table}/>
    <button on.click={download()}><Icon name={icons.download}/>"Download chart"</button>
  </div>
  <data_table.Table
    table={@table}
    label="Every letter in every script"
    empty="The ancestor has no letters."
    cards={false}
    class="chart pin-first"
  >
    view cell(row, field) {
      if script_of(field) is some(id) {
        <Cell id={id} sound={row.sound}/>
      } else {
        <i class="sound">{row.sound}</i>
      }
    }
  </data_table.Table>
}

// An id can be used again, after an undo or in another family. So a column is known by its script's
// name too, or hiding one script could hide the next that has its id.
fn field_of(id: ScriptId) -> Text { "{id} {studio.family.name_of(id)}" }
fn script_of(field: Str) -> ScriptId? { ScriptId.of(try field.cut(' ').0.to_int()) }

view Cell(id: ScriptId, sound: Str) {
  if letter_for(studio.scripts.alphabet(id), sound) is some(letter) {
    <button
      class="plain tile"
      aria-label="{sound} in {studio.family.name_of(id)}"
      aria-pressed={id == selection.script_id and sound == selection.sound}
      on.click={
        selection.select_script(id)
        selection.select_letter(sound)
      }
    >
      <LetterPicture letter={letter} school={studio.family.school_of(id)}/>
    </button>
  }
  if chart_note(studio.scripts.inventory(id), sound) is some(note) { <i class="note">{note}</i> }
}
