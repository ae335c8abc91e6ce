// Where each script goes in the drawing of the family tree.
import ./family { Family, ScriptId, ancestor_id }

// Each script with no daughters has a column, and any other spans the columns of its descendants.
pub data Place { key id: ScriptId, row: Int, first_column: Int, columns: Int }

pub fn Place.center(self) -> F64 { F64(@first_column) + F64(@columns) / 2.0 }

// The ancestor comes first, and spans every column.
pub fn lay_out(family: Family) -> List<Place> { lay_out_from(family, ancestor_id, 0, 0) }

fn lay_out_from(family: Family, id: ScriptId, row: Int, first_column: Int) -> List<Place> {
  var below = List<Place>(), columns = 0
  for daughter in family.daughters_of(id) {
    places = lay_out_from(family, daughter, row + 1, first_column + columns)
    columns += places[0].columns
    below.append(places)
  }

  [Place { id, row, first_column, columns: max(columns, 1) }] + below
}
