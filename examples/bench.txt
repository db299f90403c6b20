title Bench 3
network 10 management        # An ID, such as the VLAN's, and a label if you like.
network 20 storage

device laptop
  port eth0 10               # A name, and the networks that the port allows.
device switch
  port 1 10
  port 2 all
  port 3 10,20
device server
  port eth0 10               # This end blocks 20, so its strand breaks here.
  port eth1 20               # A port needs no cable.
device nas
  port eth0 10,20

cable laptop:eth0 switch:1
cable switch:2 server:eth0
cable switch:3 nas:eth0

need 10 laptop server nas    # Networks, a device, and the devices that it must reach.
need 20 server nas
