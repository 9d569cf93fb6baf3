# Reviews

## 2027-01-09, of 4d8047d
One bug, and it's minor. No missed warning, hidden mark, wrong heading, crash or lost file was found.

### Bug: of a preferred mark's two equal partners, B isn't the first in the plan

    variation 0
    waypoint South
      12 35N 61 24W
    waypoint North
      12 36N 61 24W
      prefer Peak
    landmark Peak
      12 37N 61 24W
    landmark East
      12 36.1N 61 23.4W
    landmark West
      12 36.1N 61 24.6W

- **Right answer:** on the outbound card, B is East, at 080°M. East and West are mirror images about
  the sight line to Peak, so each is 0.60 nm off and crosses it at 80°. The ticket and NOTES.md say
  that B is "the first in the plan among equals".
- **What it did:** `B  280°M  West`, in the text and on the page, and East isn't on the card. West won
  for each of 28 such pairs, in either order. The plan's order decided only for pairs that lay due east
  and west. The card is still a sound position check.

### For the owner to decide
Each of these was seen. None breaks a written rule, but each could hurt. The worst is first.

1. **Should a warning say where the leg enters the margin?** It gives only the closest spot, and of
   equally close spots it may give the last. Sail from `12 35N 61 25W` to `12 35N 61 24W`, past a reef
   from `12 35.05N 61 24.1W` to `12 35.05N 61 24.9W` with `margin 150m`. The card says "92 m on the port
   beam after 0.88 nm", and lists it after a rock at 906 m. But it's already 92 m off after 181 m, and
   the card says that instead if the reef's two positions are swapped.
2. **Should a card warn of what its whole degree runs into?** Sail from `12 30N 61 24W` to
   `12 40N 61 23.93W` with `variation 0`, `speed 6kn` and `current 000 1kn`. The card says "Steer 000°C".
   That leads over a rock at `12 39.5N 61 24W` with `margin 100m`, of which it says "You pass outside".
   It also leads onto a cay whose eastern tip is at `12 38N 61 23.98W`, which it doesn't mention.
   README.md gives this limit for cautions, but it holds for warnings too, even with no current.
3. **Should a `current` line among the waypoints get a note?** Under the second of three waypoints, write
   an indented `current 270 3kn`, forgetting the `leg`. If the plan has no other `current`, it silently
   applies to every leg. At 6 kn, the first leg's heading went from 000° to 030°.
4. **Should a `prefer` that gives way get a note?** This is NOTES.md's open question. With the landmark
   beyond its `range`, another became A, and nothing was said.
5. **Should a position with no decimals get a note?** A plan that's cut short in its last line, from
   `12.5917, -61.4` to `12.5917, -61`, moves a rock on the track 23 nm, and its warning goes silently.

The limits that the owner has already settled behaved as README.md says: a sight line that clears
land by 2 m, and an entry with only its first line commented out.

### What was tried
- 6,000 random plans, with positions on a coarse grid to force ties, at the equator, 60°N, 55°S and
  across 180°. In three quarters, the headings, bearings, warnings, sides, cautions and clear views were
  checked with test/model.py's geometry, and differed only where a line passed within about half a
  metre of a shore. The rest had legs from 11 cm to thousands of miles, huge margins and latitudes to
  85°, and were checked for crashes and broken sketches.
- `prefer`: its refusals, a place listed twice, and names with accents, markup and keywords in them.
- Odd and mistyped positions, CR LF, a plan given twice, and the sample cut short at every byte.
- `--out` onto the plan by a symbolic link, a hard link and /dev/stdin, and output to a full device.
- Size: 30 legs among 85,000 corners took 1 s. 100 legs among 200,000 corners and 600 landmarks took
  18 s, and among 5,000 landmarks and 3,000 rocks, 25 s.
- The sketches weren't seen, since there was nothing to draw them with. One was read by its coordinates.

## 2027-01-09, second review, of 647e892
Two bugs, both in the sketches, which the first review couldn't see. The cards' words were right in
both. The code hasn't changed since that review, so its bug and its questions still stand.

### Bug 1: a reef wipes the island inside it off the sketch, and any rock that's listed before it

    variation 15W
    waypoint South
      12 35N 61 24W
    waypoint North
      12 36N 61 24W
    island Sandy Cay
      12 35.4N 61 23.7W
      12 35.6N 61 23.7W
      12 35.5N 61 23.5W
    hazard Wreck
      12 35.7N 61 23.85W
      margin 0.2nm
    hazard Fringing reef
      12 35.2N 61 23.9W
      12 35.9N 61 23.9W
      12 35.5N 61 23.3W
      margin 50m

- **Right answer:** both sketches show Sandy Cay as land inside its reef, and a cross for Wreck, which
  has a WARNING. A reef round a cay is common in the Grenadines, and the cay is what a guest who steers
  by eye will look for.
- **What it did:** both show one solid red triangle, with no land and no cross. The name "Sandy Cay"
  seems to be the reef's, and the reef carries both numbers. Listing Wreck after the reef brings back
  its cross, but not the cay.

### Bug 2: one rock's number hides another rock

    variation 15W
    waypoint South
      12 35N 61 24W
    waypoint North
      12 38N 61 24W
    hazard Inner rock
      12 36.5N 61 23.8W
      margin 100m
    hazard Outer rock
      12 36.5N 61 23.6W
      margin 100m

- **Right answer:** both sketches show two crosses, 362 m and 724 m off the leg, each with its number
  beside it. The card lists two rocks, and the rest of the sketch is empty.
- **What it did:** both show one cross. The white disc of number 1 is exactly on Outer rock, and covers
  its cross and all of its margin. So that spot has the wrong number, and 2 labels open water. With
  just five hazards in each random plan, a number covered a rock's cross on 47 of 15,112 sketches.

### For the owner to decide
Each of these was seen, and none breaks a written rule. The worst is first. The examples use the leg
of bug 1, unless they say otherwise.

1. **Should a sketch take in what a CAUTION names?** With `speed 4kn`, `current 270 2.5kn` and a rock at
   `12 35.95N 61 23.3W` with `margin 50m`, the outbound card cautions against the rock. It has no Nearby
   line, and the sketch shows empty sea, so nothing on the card says where it is.
2. **May a mark's letter hide a rock or a cay?** On the leg of bug 2, put a landmark and a rock with
   `margin 100m` both at `12 37.6N 61 23.95W`, as for a beacon. The rock has a WARNING, but A covers it and
   its margin. On the sample's Outbound 4, B covers Petit Bateau, and the nearest name is "Petit Rameau".
3. **Should a huge variation get a note,** as a large deviation does? With `variation 150W` for `15W`,
   the sample's first heading goes from 049°C to 187°C, and nothing is said.
4. **Should an island's name have to be on that island?** A C-shaped island's name was written across
   the middle of a cay in its bay, and the cay's own name was pushed to its edge.
5. **Should a note's second line be able to start an entry?** In the sample, after Newlands Reef's first
   position, write `note Keep to the Palm` and then an indented `Island side.` The reef's other corners
   become an island called "side.", and its WARNING silently becomes a Nearby line. With the note
   ahead of all its positions, the plan is refused.

### What was tried
- About 25 sketches were drawn by a throwaway script and looked at: the sample with and without a current,
  nested shapes, reefs across the leg, and a leg inside a bank. There's no browser here, so the page's
  layout, fonts and printing still haven't been seen.
- 3,000 random plans with currents and deviation cards, at 13°N, 50°N and 33°S. These were checked with
  test/model.py's geometry: all three Steer figures, distances, times, "in all", the slack-water
  heading, the side of each turn, where to look for a mark, Nearby lines, and that the page has the
  text's lines. The only difference was the track of one 47 m leg, which rounded up from 92.42°, as
  the 11 cm grid allows.
- UTF-16, Latin-1, no-break spaces, huge rates, and the cards piped back in were all refused.
- `--out` to a folder, a dangling link and a private file, and eight runs onto one file at once.
- 30 legs round one shore of 100,000 corners took under 1 s, but made a page of 81 MB.
