// Builds small networks for the other tests, by way of the real reader.
import ./assembly
import ./network { Network }
import ./tables { Tables }

const junction_header = "id,survey,kind,bottom_m\n"

const link_header =
  "id,survey,kind,from,to,diameter_mm,from_bottom_m,to_bottom_m,width_mm,depth_mm\n"

// A junction is "id,survey,kind,bottom_m". A link is "id,survey,kind,from,to", and then as many of
// diameter_mm, from_bottom_m, to_bottom_m, width_mm and depth_mm as it needs.
pub fn network_of(junctions: [Text], links: [Text]) -> Network {
  var rows = Tables {}
  rows.add_file("junctions.csv", junction_header + junctions.join("\n"))
  rows.add_file("links.csv", link_header + links.map(link => padded(link)).join("\n"))
  assembly.assemble(rows)
}

fn padded(link: Str) -> Text { "{link}{",".repeat(9 - link.count(","))}" }
