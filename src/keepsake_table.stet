// The table by which a player knows a keepsake from a hint.
import unicode
import ./keepsakes { Keepsake }
import ./rooms { View }

pub fn tell(view: View) -> Text {
  var rows: List<List<Text>> = [["", "made of", "mark", "scent", "mended by"]]
  for keepsake in Keepsake.all {
    mender = if keepsake.mender == view.who { "you" } else { view.partner_name() }
    rows.push([keepsake.name, keepsake.material, keepsake.mark, keepsake.scent, mender])
  }

  unicode.format_table(rows, [])
}
