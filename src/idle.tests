import ./parse { parse }

// Network 10 only gets from a to b, and 20 is everywhere else. Nothing is plugged into spare.
const chain = """
  network 10
  network 20
  device a
    port out 10
  device b
    port in 10
    port out 20
  device c
    port in 20
    port out 20
  device d
    port in 20
    port out 20
  device e
    port in 20
  device spare
  cable a:out b:in
  cable b:out c:in
  cable c:out d:in
  cable d:out e:in

  """

fn idle_with_only_10(source: Str) -> List<Text> {
  described = parse(source)
  view = View { described, hidden: Set.of([1]) }
  idle_devices(view, Report(view)).map(device => described.lab.devices[device])
}

test "a device with no port that allows a shown network is idle" {
  expect idle_with_only_10(chain) == ["c", "d", "e", "spare"]
}

test "a device that allows a shown network isn't idle, even with no cable" {
  expect idle_with_only_10(chain + "port 1 10") == ["c", "d", "e"]
}

test "a device that blocks a shown network isn't idle, but those behind it are" {
  cable = each("cable b:out c:in", "cable c:in b:out")
  lab = chain.replace("in 10\n  port out 20", "in 10\n  port out all")
  expect idle_with_only_10(lab.replace("cable b:out c:in", cable)) == ["d", "e", "spare"]
}

test "a device that a fix passes through isn't idle" {
  expect idle_with_only_10(chain + "need 10 a d") == ["e", "spare"]
}

test "a failing need's device isn't idle, even if no cables lead there" {
  expect idle_with_only_10(chain + each("need 10 e spare", "need 10 spare e")) == ["c", "d"]
}

test "a hidden network's need keeps no device" {
  expect idle_with_only_10(chain + "need 20 a e spare") == ["c", "d", "e", "spare"]
}
