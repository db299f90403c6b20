# strands

Draws each virtual network in a lab as a colored strand along the physical cables, as SVG. It places
the devices, orders the strands to limit crossings, and shows exactly where a network breaks.

    stet release -o out/strands
    out/strands examples/lab.txt -o lab.svg
    out/strands < examples/lab.txt > lab.svg
    out/strands --check examples/lab.txt
    out/strands --only failing examples/lab.txt -o lab.svg
    out/strands --only failing --trim examples/lab.txt -o lab.svg

It exits with 1 for a mistake in the lab's description, with 2 for a wrong option or a file that
can't be read, and with 3 if the output can't be saved. A broken network isn't an error, and
a failing need is only one for `--check`, which then exits with 4.

## Describing a lab

    title Bench 3
    network 10 management        # an ID, such as the VLAN's, and a label if you like
    network 20 storage

    device switch
      port 1 all                 # a name, and the networks that the port allows
      port 2 10,20
    device server
      port eth0 10               # This end blocks 20, so its strand breaks here.
      port eth1 20               # A port needs no cable.

    cable switch:1 server:eth0
    need 10,20 server switch     # networks, a device, and the devices that it must reach

A port allows `all`, `none`, or a list of IDs and ranges such as `10,20-29`. A range means the
declared networks within it. A port belongs to the device above it, and other lines can come in any
order. Names have no spaces, and a device's has no colon. Cables may run in parallel, form loops, or
join two ports of one device.

A need's networks are one word: `all`, or IDs and ranges. On each of them, its first device must reach
each of the others. Each network and pair of devices is one need, which is met when both are in one of
that network's islands. A repeated need counts once, either way round.

## Checking the needs
`--check` writes a report in place of the picture. It has a line for each failing need, and the count:

    105 generator to dut5: allow at tor2:up1
    20 pxe to nas: allow at core:4, edge:up
    20 pxe to spare: no cables join them
    needs met: 11 of 14

A need's fix is the fewest ports that would also have to allow the network, in the order passed from
the first device to the second. Ties go to the ports that were declared earliest. Each fix is worked
out alone, on the lab as described, so making one may shorten another.

**A fix may pass through any device, even a host,** since every device is taken to join its ports as a
switch would. Before you make one, check that the devices on its way really do bridge.

## Showing fewer networks
`--only NETWORKS`, written as in a need, limits the strands, tags, warnings, legend entries and needs to
those networks, in the picture and the report alike. `--only failing` chooses the networks that have a
failing need, which may be none. Every device, port and cable is still drawn unless you add `--trim`.
Networks keep their colors, and the picture says how many are hidden. The whole description is still
checked for mistakes.

## Leaving out idle devices
`--trim` leaves idle devices out of the picture, with or without `--only`, and says how many. A device
is idle unless:
- one of its ports allows a shown network, even with no cable;
- one of its ports blocks a shown network, so that a strand breaks there; or
- the report names it, as one of a failing need's two devices or in a fix.

An idle device's cables go too, and so do the ports that they plugged into. Every other port and cable
stays, even if it's empty, and what remains is laid out afresh. The report and the legend's entries say
what they would without `--trim`, and it has no effect on `--check`.

## Reading the picture
- If the lab has needs, the report's lines are under the title, with the count first.
- A port is a stack of tags, one for each network that it allows.
- A solid strand crosses its cable. A dashed one leaves the port that allows it, and stops at a
  cross in front of the port that doesn't.
- Each port in a fix is labeled in red with "allow" and the networks' IDs. A break is red if a fix
  names its blocking port for that network, and otherwise gray. With no needs, every break is red.
- Inside a device, each network's ports are joined. A dot is a fork, and lines that meet with no dot
  only cross.
- The legend gives each network's number of islands. It lists their devices if there's more than one
  island, and names both ports of every break. Its entries are in columns if the drawing is wide enough.

## What's proved, and what's tested
Proved, for every lab that gets drawn or checked:
- A description is only accepted if each cable joins two different ports, and no port has two cables.
- A network is found to cross a cable exactly when both ports allow it, and to break exactly when
  only one does. Each such cable gives one break, which names its two ports and blames the one that
  doesn't allow the network. The legend gets one line for each break.
- The number of islands that's handed to the legend is exact. Each device that has the network is in
  exactly one island, and no other device is in any. No island is empty, and each holds just the
  devices that the network can travel between, once each.
- When a cable is drawn, after all reordering, both of its ports have one lane for each network that
  either allows, and no others. The lanes are in the same order at both ends, or in the opposite order
  if the ports face the same way, as at the ends of a hairpin.
- The report counts every need of the shown networks, and lists, in order, exactly those whose network
  can't travel between their devices. Two different devices share an island exactly when it can.
- Allowing the network at a fix's ports meets the need, and no fewer ports would. A need has no fix only
  if no ports at all would meet it. Fixes come from the whole lab, whatever is hidden.
- Hiding networks takes them off every port. For a network that's still shown, it changes neither its
  breaks nor what makes its islands: the devices that have it, and where it can travel.
- The devices that `--trim` finds idle are exactly those that no strand reaches, whole or broken, and
  that the report doesn't name. Cutting them out of the lab takes just them, their cables and the ports
  at the ends of those, and never a cable that has a strand. The other ports keep their names, devices
  and networks, and the other cables join the same ports.

The proofs stop before coordinates, wording and SVG, and don't show that a run finishes.

Only tested:
- That a description means what it says, that a valid one is accepted, and that a mistake is reported
  with its line. That includes the needs' order and repeats, and which networks `--only` chooses.
- The order of a fix's ports, and which fix wins a tie, against every path in small random labs.
- The report's wording and exit code, and that the picture has the same lines.
- The picture. The scripts in test/, which need Python 3.9, follow the lines of 440 small random labs,
  some with needs or with `--only`, and of four with 18 or 20 devices and 26 networks. They check:
  - the strands, the breaks, each port's warning, and each legend entry's count, devices and ports,
    against the description;
  - the ports labeled "allow", which breaks are red and which gray, and the key;
  - that hidden networks take no room, and the others keep their colors;
  - with `--trim`, in 200 more labs, which devices, ports and cables are drawn, the number left out,
    that no break, warning or color changes, and that nothing that's left out takes room;
  - that the legend's entries are in order and don't overlap;
  - that no strands cross within a cable, no cable runs through a device and no lines coincide;
  - that strands stay in their cable's sheath, no sheath, device or socket is painted over what it
    holds, and a break is dashed, with a cross;
  - that lettering stays on the page, and clear of other lettering and of the lines. This assumes a
    font no wider than DejaVu Sans Mono, with two columns for a Chinese character.
- Strands that leave a device by the same ports lie side by side: at both ends of a cable if any order
  allows that, and otherwise at one.
- Crossings are reduced by a search, which doesn't always find the fewest. test/ordinary_lab.py fails
  if those in its three labs grow.
- The picture or the report is saved whole or not at all, under simulated kills, power losses and disk failures.
- `--out` never replaces the description, however the two are named.
- No two of the first 200 networks have colors that look the same, by their distance in Oklab. This
  doesn't allow for color blindness.
- Size: 2,000 devices, or all 4,094 VLANs, take seconds. The picture is then too large to read.
  Checking 170,000 needs between one device and 2,048 others takes under a second.

Indexes and arithmetic that aren't proved safe are checked at run time.
