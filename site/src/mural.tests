type Change = add(i8, Hue, PotId) | loosen(i8) | shed | peel | look

const reach = 20

fn spot_in(column: Int) -> Spot { Spot { column: i32(column), row: 50 } }

test "a copy that only takes the strips that have changed keeps up with the wall" (
  changes: List<Change>,
) {
  var wall = Mural(), seen = Map<Int, Paint>(), edits = 0
  for change in changes + [:look] {
    match change {
      :add(column, hue, pot) => wall.add(spot_in(column % reach), hue, pot)
      :loosen(column) => wall.loosen(spot_in(column % reach))
      :shed => _ = wall.shed()
      :peel => _ = wall.peel()
      :look => {
        for first in wall.changed_since(replace(edit edits, wall.edits)) {
          for column in first..first + strip_columns {
            seen[column] = wall.paint_at(spot_in(column))
          }
        }

        expect wall.changed_since(edits) == []
        for column in -reach..reach {
          expect (seen.get(column) else paint.empty) == wall.paint_at(spot_in(column))
        }
      }
    }
  }
}
