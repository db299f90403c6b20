import ./sample_labs { Parts, lab_of, tag_width }
import ./setup { Setup }

fn layout_of(lab: Lab) -> Layout {
  Setup { placement, walls, harness, .. } = Setup(lab)
  interiors =
    List.filled_by(lab.devices.size, device => Interior(lab, walls, harness, device, tag_width))
  lay_out(Plan { lab, placement, walls, interiors, label_widths: lab.ports.map(_ => 30) })
}

test "devices are inside the picture, and never overlap" (parts: Parts) {
  layout = layout_of(lab_of(parts))
  for index, a in layout.frames {
    expect 0 <= a.left < a.right <= layout.width and 0 <= a.top < a.bottom <= layout.height
    for b in layout.frames[..index] {
      expect a.right < b.left or b.right < a.left or a.bottom < b.top or b.bottom < a.top
    }
  }
}

test "every cable has a course, which bends only between the columns" (parts: Parts) {
  lab = lab_of(parts)
  layout = layout_of(lab)
  expect layout.courses.size == 2 * lab.cables.size
  for _, course in layout.courses {
    (left, right) = match course {
      :across(span) => (span.left, span.right)
      :hairpin(turn) => (turn.x, turn.x)
    }

    expect layout.frames.all(frame => frame.right < left or right < frame.left)
  }
}

test "a chain of devices is drawn level" {
  frames = layout_of(lab_of([:trunk(0, 1, 1), :trunk(1, 2, 7), :trunk(2, 3, 3)])).frames
  expect frames[..4].all(frame => frame.middle_y == frames[0].middle_y)
}
