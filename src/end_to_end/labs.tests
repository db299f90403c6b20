// The descriptions that several of the tests of main use.

// Its one network forms two islands, and has markup in its label. It has no needs.
pub const split_lab = """
  network 10 <b>R&D</b>
  device a
    port 1 10
  device b
    port 1 none
    port 2 10
  cable a:1 b:1
  """

// Only network 10 gets past the core, and no cable leads to spare. Each test adds its own needs.
pub const office = """
  network 30
  network 10
  network 20
  device pxe
    port eth0 all
  device core
    port 1 all
    port 4 10
  device edge
    port up 10
    port 1 10
  device nas
    port eth0 10,20
  device spare
    port eth0 all
  cable pxe:eth0 core:1
  cable edge:up core:4
  cable edge:1 nas:eth0

  """

pub const met_lab = office + "need 10 nas pxe"

// Its only need is met, though network 20 breaks.
pub const switch_and_server = """
  network 10
  network 20
  device switch
    port 1 all
    port 2 none
  device server
    port eth0 10
  cable switch:1 server:eth0
  need 10 server switch

  """

// A lab with no needs. Only the networks that nas allows cross its one cable.
pub fn pxe_and_nas(ids: [Int], nas_allows: Str) -> Text {
  networks = ids.map(id => "network {id}\n").join("")
  devices = "device pxe\n  port eth0 all\ndevice nas\n  port eth0 {nas_allows}\n"
  "{networks}{devices}cable pxe:eth0 nas:eth0\n"
}
