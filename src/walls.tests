import ./sample_labs { Parts, lab_of }
import ./setup { Setup }

test "every port is on one wall of its own device, clear of the others" (parts: Parts) {
  Setup { lab, walls, .. } = Setup(lab_of(parts))
  for port, details in lab.ports {
    expect walls.all_ports(details.device).count(other => other == port) == 1
    wall = walls.ports(details.device, walls.sockets[port].side)
    rank = wall.find(port) else panic("a socket's side is the wall that it's on")
    if rank > 0 {
      above = walls.sockets[wall[rank - 1]]
      expect above.top + above.height < walls.sockets[port].top
    }
  }
}

test "a cable's ports face each other, or face the same way in one column" (parts: Parts) {
  Setup { lab, placement, walls, .. } = Setup(lab_of(parts))
  for port, socket in walls.sockets {
    peer = socket.peer else continue
    step = placement.spots[lab.ports[peer].device].column
      - placement.spots[lab.ports[port].device].column
    expect step == if walls.is_hairpin(port) { 0 } else { socket.side.outward() }
  }
}

test "parallel cables keep their order, even if their ports don't" {
  var lab = lab_of([:trunk(0, 1, 1), :trunk(0, 1, 1)])
  swap(edit lab.cables[0].to, edit lab.cables[1].to)
  walls = Setup(lab).walls
  expect walls.ports(0, :right) == [0, 2] and walls.ports(1, :left) == [3, 1]
}

test "ports with no cable fill the emptier wall" {
  lab = lab_of([:open_port(0, 1), :trunk(0, 1, 1), :trunk(0, 2, 1), :open_port(0, 1)])
  expect Setup(lab).walls.ports(0, :left) == [0, 5]
}
