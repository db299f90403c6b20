# strands

Draws each virtual network in a lab as a colored strand along the physical cables, as SVG. It places
the devices, orders the strands to limit crossings, and shows exactly where a network breaks.

    stet release -o out/strands
    out/strands examples/lab.txt -o lab.svg
    out/strands < examples/lab.txt > lab.svg
    out/strands --check examples/lab.txt
    out/strands --only failing examples/lab.txt -o lab.svg
    out/strands --only failing --trim examples/lab.txt -o lab.svg

It exits with 1 for a mistake in the lab's description, with 2 for a wrong option, a file that
can't be read or a `--check` with no needs, and with 3 if the output can't be saved. A broken network
isn't an error, and a failing need is only one for `--check`, which then exits with 4.

## Describing a lab

    title Bench 3
    network 10 management        # an ID, such as the VLAN's, and a label if you like
    network 20 storage

    device switch
      port 1 all                 # a name, and the networks that the port allows
      port 2 10,20
    device server
      port eth0 10               # This end blocks 20, so its strand breaks here.
      port eth1 20               # A port needs no cable.

    cable switch:1 server:eth0
    need 10,20 server switch     # networks, a device, and the devices that it must reach

A port allows `all`, `none`, or a list of IDs and ranges such as `10,20-29`. A range means the
declared networks within it. A port belongs to the device above it, and other lines can come in any
order. Names have no spaces, and a device's has no colon. Cables may run in parallel, form loops, or
join two ports of one device.

Each network takes a line of its own, so `network 10 20 30` is a mistake. So is any label that has a digit
from 0 to 9, and nothing but such digits, commas, hyphens and spaces. `rack 20` and `192.168.20.0/24` are
good labels.

A word that starts with `#` begins a comment, which runs to the end of its line. But in a title or a label,
a word that starts with `#` and then a digit from 0 to 9 is part of the text. At the start of a line, or on any
other kind of line, `#3` begins a comment. So `title Rack #3 # by the window` gives the title "Rack #3".

A need's networks are one word: `all`, or IDs and ranges. On each of them, its first device must reach
each of the others. Each network and pair of devices is one need, which is met when both are in one of
that network's islands. A repeated need counts once, either way round.

## Checking the needs
`--check` writes a report in place of the picture. It has a line for each failing need, and the count:

    105 generator to dut5: allow at tor2:up1
    20 pxe to nas: allow at core:4, edge:up
    20 pxe to spare: no cables join them
    needs met: 11 of 14

A need's fix is the fewest ports that would also have to allow the network, in the order passed from
the first device to the second. Among fixes that tie, the one whose first port was declared earliest
wins, then its second, and so on. Each fix is worked out alone, on the lab as described, so making one
may shorten another.

If the description has no needs, `--check` says so on standard error, prints and saves nothing, and exits
with 2. If it has some and `--only` hides them all, the count is 0 of 0 and the exit code is 0.
**A description that's cut short after some of its needs can't be told from a whole one,** so have your
job check that writing it succeeded.

**A need may be met, or a fix may pass, through any device, even a host,** since every device is taken to
join its ports as a switch would. Before you rely on either, check that the devices on its way really
do bridge.

## Showing fewer networks
`--only NETWORKS`, written as in a need, limits the strands, tags, warnings, legend entries and needs to
those networks, in the picture and the report alike. `--only failing` chooses the networks that have a
failing need, which may be none. Every device, port and cable is still drawn unless you add `--trim`.
Networks keep their colors, and the picture says how many are hidden. The whole description is still
checked for mistakes.

If you repeat `--only`, as in `--only failing --only 10`, each network that any of them chooses is shown,
whatever their order. A mistake in any of them is refused.

## Leaving out idle devices
`--trim` leaves idle devices out of the picture, with or without `--only`, and says how many. A device
is idle unless:
- one of its ports allows a shown network, even with no cable;
- one of its ports blocks a shown network, so that a strand breaks there; or
- the report names it, as one of a failing need's two devices or in a fix.

An idle device's cables go too, and so do the ports that they plugged into. Every other port and cable
stays, even if it's empty, and what remains is laid out afresh. The report and the legend's entries say
what they would without `--trim`, and it has no effect on `--check`.

## Reading the picture
- If the lab has needs, the report's lines are under the title, with the count first.
- A port is a stack of tags, one for each network that it allows.
- A solid strand crosses its cable. A dashed one leaves the port that allows it, and stops at a
  cross in front of the port that doesn't.
- Where two cables cross, the one with fewer strands lies on top, except that a cable with no strand lies
  beneath any that has one. The strands that are shown count, broken ones too. In a tie, the cable that
  was declared later is on top.
- Each port in a fix is labeled in red with "allow" and the networks' IDs. A break is red if a fix
  names its blocking port for that network, and otherwise gray. With no needs, every break is red.
- Inside a device, each network's ports are joined. A dot is a fork, and lines that meet with no dot
  only cross.
- The legend gives each network's number of islands. It lists their devices if there's more than one
  island, and names both ports of every break. Its entries are in columns if the drawing is wide enough.

## What's proved, and what's tested
Proved, for every lab that gets drawn or checked:
- Each cable joins two different ports, and no port has two cables.
- A network crosses a cable exactly when both ports allow it, and breaks exactly when only one does.
  Each break names the cable's two ports, blames the one that blocks, and gets one line in the legend.
- A network's number of islands is exact. Each device that has the network is in exactly one island,
  and no other device is in any. Two devices share an island exactly when the network can travel
  between them.
- However strands are reordered, a cable has one for each network that either port allows, and no
  others. No two of them change places between its ends.
- In the order of painting, each cable comes once, and no cable that has a strand comes before an empty
  one or one with more strands. Cables that tie stay in the order in which they were declared.
  Counting each cable's strands for this is only tested.
- The report counts every need of the shown networks. It lists, in order, exactly those whose network
  can't travel between their devices.
- A check only passes if the description has a need, and every need of each chosen network is met,
  however many `--only` there are. Reading the list after each `--only` is only tested.
- Allowing the network at a fix's ports meets the need, and no fewer ports would. A need has no fix only
  if no choice of ports would meet it. Both hold for the whole lab, whatever is hidden.
- Hiding networks takes them off every port, and changes no shown network's breaks or islands.
- A device is idle exactly when no strand reaches it, whole or broken, and the report doesn't name it.
- Leaving out the idle devices removes just them, their cables and those cables' ports, and never a
  cable that has a strand. Every other port and cable stays as it was.

The proofs share these limits:
- They take every device to join its ports as a switch would, so they don't show that traffic gets
  through a real host.
- They cover each step's answer. Apart from when a check may pass, handing that on to the next step, as
  the options ask, is only tested. So are coordinates, wording and SVG.
- They don't show that a run finishes.

Only tested:
- That a description means what it says, that a valid one is accepted, and that a mistake is reported
  with its line. That includes the needs' order and repeats, where a comment begins, which labels are
  refused, and which networks `--only` chooses.
- The order of a fix's ports, and which fix wins a tie, against every path in small random labs.
- The report's wording, that a check passes whenever it should, the other exit codes, and that the
  picture has the report's lines.
- The picture. The scripts in test/, which need Python 3.9, follow the lines of 530 small random labs,
  some with needs or with one or more `--only`, and of four with 18 or 20 devices and 26 networks. They check:
  - the strands, the breaks, each port's warning, and each legend entry's count, devices and ports,
    against the description;
  - the ports labeled "allow", which breaks are red and which gray, and the key;
  - that hidden networks take no room, and the others keep their colors;
  - with `--trim`, in 200 more labs, which devices, ports and cables are drawn, the number left out,
    that no break, warning or color changes, and that nothing that's left out takes room;
  - which cable is painted over which;
  - that the legend's entries are in order and don't overlap;
  - that no strands cross within a cable, no cable runs through a device and no lines coincide;
  - that strands stay in their cable's sheath, no sheath, device or socket is painted over what it
    holds, and a break is dashed, with a cross;
  - that lettering stays on the page, and clear of other lettering and of the lines. This assumes a
    font no wider than DejaVu Sans Mono, with two columns for a Chinese character.
- Strands that leave a device by the same ports lie side by side: at both ends of a cable if any order
  allows that, and otherwise at one.
- Crossings are reduced by a search, which doesn't always find the fewest. test/ordinary_lab.py fails
  if those in its three labs grow.
- The picture or the report is saved whole or not at all, under simulated kills, power losses and disk failures.
- `--out` doesn't replace the description, however the two are named. It can't tell if the description
  comes through a pipe, so `cat lab.txt | strands -o lab.txt` does replace it.
- No two of the first 200 networks have colors that look the same, by their distance in Oklab. This
  doesn't allow for color blindness.
- Size: 2,000 devices, or all 4,094 VLANs, take seconds. The picture is then too large to read.
  Checking 170,000 needs between one device and 2,048 others takes under a second. Failing needs between
  many different pairs are slower: 85,000 of them among 1,024 pairs take over a minute.

Indexes and arithmetic that aren't proved safe are checked at run time.
