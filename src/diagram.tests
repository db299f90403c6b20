import ./sample_labs { Parts, lab_of }

// Returns the markup of each cable, in the lab's order.
fn drawn_cables(lab: Lab) -> List<Text> {
  svg = draw(lab).markup.into_text()
  svg.split_text("<g class=\"cable\">").list()[1..].map(rest => "{rest.cut_text("</g>").0}")
}

test "a cable shows a whole strand where both ends agree, and a break where they don't" (
  parts: Parts,
) {
  lab = lab_of(parts)
  drawn = drawn_cables(lab)
  expect drawn.size == lab.cables.size
  for index, cable in lab.cables {
    (from, to) = (lab.ports[cable.from].allowed, lab.ports[cable.to].allowed)
    expect drawn[index].count("class=\"cross\"") == from.union(to).size - from.intersection(to).size
    for network in 0..lab.networks.size {
      stroke = "stroke=\"{style.network_color(network)}\""
      expect drawn[index].count("\"strand\" {stroke}") == Int(from.has(network) and to.has(network))
      expect drawn[index].count("\"strand broken\" {stroke}")
        == Int(from.has(network) != to.has(network))
    }
  }
}

test "a port's label says what it blocks, or how many if that's too long" {
  (bits, warning) = each(
    (0b1111, ""),
    (0b1101, " blocks 20"),
    (0b0100, " blocks 10,20,40"),
    (0b0000, " blocks 4 networks"),
  )

  lab = lab_of([:cable(0, 0b1111, 1, bits)])
  harness = Harness(lab, walls.arrange(lab, placement.place(lab)))
  expect label_for(lab, harness, 0) == Label { name: "p0", warning: "" }
  expect label_for(lab, harness, 1) == Label { name: "p1", warning }
}
