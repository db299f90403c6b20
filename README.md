# strands

Draws each virtual network in a lab as a colored strand along the physical cables, as SVG. It places
the devices, orders the strands to limit crossings, and shows exactly where a network breaks.

    stet release -o out/strands
    out/strands examples/lab.txt -o lab.svg
    out/strands < examples/lab.txt > lab.svg

It exits with 1 for a mistake in the lab's description, with 2 for a wrong option or a file that
can't be read, and with 3 if the picture can't be saved. A broken network isn't an error.

## Describing a lab

    title Bench 3
    network 10 management        # an ID, such as the VLAN's, and a label if you like
    network 20 storage

    device switch
      port 1 all                 # a name, and the networks that the port allows
      port 2 10,20
    device server
      port eth0 10               # This end blocks 20, so its strand breaks here.
      port eth1 20               # A port needs no cable.

    cable switch:1 server:eth0

A port allows `all`, `none`, or a list of IDs and ranges such as `10,20-29`. A range means the
declared networks within it. A port belongs to the device above it, and other lines can come in any
order. Names have no spaces, and a device's has no colon. Cables may run in parallel, form loops, or
join two ports of one device.

## Reading the picture
- A port is a stack of tags, one for each network that it allows.
- A solid strand crosses its cable. A dashed one leaves the port that allows it, and stops at a red
  cross in front of the port that doesn't.
- Inside a device, each network's ports are joined. A dot is a fork, and lines that meet with no dot
  only cross.
- The legend gives each network's number of islands. It lists their devices if there's more than one
  island, and names both ports of every break.

## What's proved, and what's tested
Proved, for every lab:
- A network is found to cross a cable exactly when both ports allow it, and to break exactly when
  only one does. The port that's blamed is the one that doesn't allow it.
- The number of islands that's handed to the legend is exact, and each island holds just the devices
  that the network can travel between.
- A cable starts with one strand for each network that either end allows, and no reordering adds,
  drops or repeats one.

Only tested:
- Reading the description, and turning those answers into SVG. test/read_picture.py follows the lines
  of 150 random pictures. It checks the strands, breaks and island counts against the description,
  and that no strands cross within a cable, no cable runs through a device and no lines coincide.
- Strands that leave a device by the same ports lie side by side, at one end of each cable at least.
- Crossings are reduced by a search, which doesn't always find the fewest.
- Size: 2,000 devices, or all 4,094 VLANs, take seconds. The picture is then too large to read.

Indexes and arithmetic that aren't proved safe are checked at run time.
