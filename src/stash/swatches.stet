// The routes for a yarn's test squares.
import server/db { Tx }
import server/http
import ../access { Knitter, Login }
import ../routes
import ../yarn { NeedleSize, Strands, Swatch }
import ./replies { YarnView }

pub fn add_routes(edit router: http.Router<Login>) {
  routes.change(edit router, "POST /yarns/:id/swatches", record_swatch)
  routes.change(edit router, "DELETE /yarns/:id/swatches/:strands/:needle_mm", delete_swatch)
}

// Measuring again with the same strands and needles replaces the earlier measurement.
fn record_swatch(me: Knitter, edit tx: Tx, id: Int, swatch: Swatch) -> YarnView {
  tx.execute("""
    insert into {access.own_swatches(me).under_parent(id)} (strands, needle_mm, stitches, width_cm)
    values ({swatch.strands}, {swatch.needle_mm}, {swatch.stitches}, {swatch.width_cm})
    on conflict (yarn_id, strands, needle_mm)
      do update set stitches = {swatch.stitches}, width_cm = {swatch.width_cm}
    """)
  replies.show(edit tx, me, id)
}

fn delete_swatch(me: Knitter, edit tx: Tx, id: Int, strands: Strands, needle_mm: NeedleSize) {
  tx.must_change("""
    delete from {access.own_swatches(me)}
    where yarn_id = {id} and strands = {strands} and needle_mm = {needle_mm}
    """)
}
