import ./lab { Description, Need }
import ./report { Report }
import ./sample_labs { Parts, lab_of }
import ./setup { Setup }
import ./view { View }

// Returns the markup of each cable, from the bottom to the top.
fn drawn_cables(lab: Lab) -> List<Text> {
  described = Description { lab }
  view = View { described }
  svg = draw(lab, Emphasis(view, Report(view)), style.tag_width_in(view)).markup.into_text()
  svg.split_text("<g class=\"cable\">").list()[1..].map(rest => "{rest.cut_text("</g>").0}")
}

test "a cable shows a whole strand where both ends agree, and a break where they don't" (
  parts: Parts,
) {
  lab = lab_of(parts)
  drawn = drawn_cables(lab)
  expect drawn.size == lab.cables.size
  for index, cable in stacking.bottom_to_top(lab) {
    (from, to) = (lab.ports[cable.from].allowed, lab.ports[cable.to].allowed)
    expect drawn[index].count("class=\"cross\"") == from.union(to).size - from.intersection(to).size
    for network in 0..lab.networks.size {
      stroke = "stroke=\"{style.network_color(network)}\""
      expect drawn[index].count("\"strand\" {stroke}") == Int(from.has(network) and to.has(network))
      expect drawn[index].count("\"strand broken\" {stroke}")
        == Int(from.has(network) != to.has(network))
    }
  }
}

fn label_in(lab: Lab, port: Int, needs: List<Need> = []) -> Label {
  described = Description { lab, needs }
  view = View { described }
  label_for(lab, Setup(lab).harness, Emphasis(view, Report(view)), port)
}

test "a port's label says what it blocks, or how many if that's too long" {
  (bits, warning) = each(
    (0b1111, ""),
    (0b1101, " blocks 20"),
    (0b0100, " blocks 10,20,40"),
    (0b0000, " blocks 4 networks"),
  )

  lab = lab_of([:cable(0, 0b1111, 1, bits)])
  expect label_in(lab, 0) == Label { name: "p0", warning: "" }
  expect label_in(lab, 1) == Label { name: "p1", warning }
}

test "with needs, a label says in red what to allow, and in gray what else is blocked" {
  (bits, needed, warning, aside) = each(
    (0b0011, 0, "", " blocks 10,20"),
    (0b0011, 1, " blocks 10; allow 10", "; also blocks 20"),
    (0b0010, 1, " allow 10", "; also blocks 20"),
    (0b0000, 2, " allow 10,20", ""),
    (0b1111, 4, " blocks 4 networks; allow 10,20,30,40", ""),
  )

  // Network 40 has a need in every case, which another pair of devices meets.
  lab = lab_of([:cable(0, bits, 1, 0), :trunk(2, 3, 0b1000)])
  var needs: List<Need> = [Need { network: 3, from: 2, to: 3 }]
  for network in reverse 0..needed { needs.push(Need { network, from: 0, to: 1 }) }
  expect label_in(lab, 1, needs) == Label { name: "p1", warning, aside }
}
