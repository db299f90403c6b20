import ./islands { islands }
import ./parse { parse }
import ./sample_labs { Parts, device_count, lab_of, network_count }

fn report_on(source: Str) -> Text {
  described = parse(source)
  Report(View { described }).text(described.lab)
}

expect report_on("") == "needs met: 0 of 0\n"

expect report_on("network 1\ndevice a\u{1b}[2K\ndevice b\nneed 1 a\u{1b}[2K b")
  == "1 a\u{fffd}[2K to b: no cables join them\nneeds met: 0 of 1\n"

test "a break that nothing needs fails no need" {
  expect report_on("""
    network 10
    network 20
    device switch
      port 1 all
    need 10 server switch   # 20 breaks here, but nothing needs it.
      port 2 10
    device server
      port eth0 10
    device desk
      port eth0 10
    cable switch:1 server:eth0
    cable switch:2 desk:eth0
    need 10 desk server
    """)
    == "needs met: 2 of 2\n"
}

test "a fix has the fewest ports, and not the fewest cables" {
  expect report_on("""
    network 1
    network 2
    network 3
    device a
      port long 1
      port short none
    device b
      port short none
      port long 1
    device m
      port a 1-3
      port n 1-3
    device n
      port m 2,3
      port b 1-3
    cable a:short b:short
    cable a:long m:a
    cable m:n n:m
    cable n:b b:long
    need 1,2 a b
    need 3 b a
    """)
      .lines()
    == [
      "1 a to b: allow at n:m",
      "2 a to b: allow at a:long, b:long",
      "3 b to a: allow at b:short, a:short",
      "needs met: 0 of 3",
    ]
}

test "a need fails exactly when no island has both devices, and gets its own fix" (parts: Parts) {
  lab = lab_of(parts)
  var needs = List<Need>(), expected = List<Unmet>()
  for to in 0..device_count {
    for network in 0..network_count {
      for from in 0..to {
        need = Need { network, from, to }
        needs.push(need)
        if not islands(lab, network).any(island => island.has(from) and island.has(to)) {
          expected.push(Unmet { need, fix: find_fixes(lab, network, from, :from_hub)[to] })
        }
      }
    }
  }

  described = Description { lab, needs }
  expect Report(View { described }) == Report { need_count: needs.size, unmet: expected }
}
