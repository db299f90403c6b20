fn two_devices() -> Lab {
  Lab {
    networks: [10, 20, 30, 40].map(id => Network { id }),
    devices: ["a", "b"],
    ports: [
      Port { device: 0, name: "1", allowed: Set.of([0, 1]) },
      Port { device: 1, name: "eth0", allowed: Set.of([0, 2]) },
    ],
    cables: [Cable { from: 0, to: 1 }],
  }
}

test "a network crosses a cable only if both ports allow it" {
  lab = two_devices()
  expect lab.passage(lab.cables[0], 0) == :whole
  expect lab.passage(lab.cables[0], 1) == :broken(Break { allowed_at: 0, blocked_at: 1 })
  expect lab.passage(lab.cables[0], 2) == :broken(Break { allowed_at: 1, blocked_at: 0 })
  expect lab.passage(lab.cables[0], 3) == :absent
}

test "only a disagreement is a break" {
  lab = two_devices()
  expect lab.breaks(0).is_empty() and lab.breaks(3).is_empty()
  expect lab.breaks(1).map(found => lab.port_name(found.blocked_at)) == ["b:eth0"]
}
