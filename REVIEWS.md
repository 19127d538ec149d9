# Reviews

## 2027-01-08, of cd28e69

I drove the released page in Chromium, and found one small bug. I saw no wrong mix, lost plan or
panic.

### Bug

**"Best parent" and a pasted list change the volumes of a series' tube, if it has already grown.**

Start a new plan from Dye at 1 mM, with the usual equipment.

1. Add a series Std: 4 tubes of 150 µL, from 100 µM, with a factor of 2 and a Transfer of 200.
2. Set Std 1's Volume needed to 200 µL. It grows to 420 µL, from 42 µL of Dye, as README.md says.
3. Add Bo, 160 µL at 10 µM, from "Best parent".
4. Paste the list `Cy, 10 uM, 160`.
5. Set Std 1's Volume needed back to 150 µL.

The right answer: Std 1 stays at 420 µL through steps 3 and 4, and is back at 400 µL, from 40 µL of
Dye, after step 5. README.md says of changing a series' volumes that "'Best parent' and a pasted
list never do", and that a tube only grows for as long as it's asked for more.

What it did: it put Bo and Cy under Std 1, which went to 440 µL and then to 460 µL. After step 5,
Std 1 stayed off its series' volumes, at 410 µL from 41 µL of Dye. The mixes were still right.

### For the owner to decide

Each of these is as README.md describes it, or isn't ruled out. "Case 1" is the one in TICKET.md.

- **Should the bench list say when a series has left its one setting?** The ticket says that the
  tubes keep their volumes, but a tube that's asked for too much grows, and so may those above it.
  Add 4 tubes of 150 µL from 200 µM, with a factor of 2 and a Transfer of 200, and set Std 4's need
  to 500 µL. The transfers down the row become 200, 215 and 260 µL. The page says "Ready", the bench
  list has no warning, and only those tubes' panels mention it. Someone who trusts the one setting
  could miss it.
- **Should a suggestion say that it will change a series?** Take case 1 with tubes of 180 µL, and
  add Bo under Dye, 1 mL at 1 µM. Bo's suggestion "Make it from Std 1" takes Std 1 from 400 µL to
  420 µL, and doesn't say so.
- **Should a Transfer that's too small for its tubes be refused?** Case 1 with tubes of 200 µL is,
  since 400 µL leaves no remainder. The ticket doesn't list that refusal.
- **Should the stock's remainder go by its own bottle?** It goes by the smallest listed vessel that
  would hold the need. In case 1 with 10 mL on hand it's a microtube's 20 µL, though a conical that
  holds 10 mL keeps 200 µL. So a nearly empty bottle may not be flagged, unless you enter its
  remainder.
- **Should a made tube keep its number?** Tick tube 4, and add a tube higher up the outline. The made
  tube is now 5, and the new one is 4. That could mislead someone who has numbered the lids, above
  all if a series was added twice and two tubes are called "Std 1".

I left out the gaps that the owner has already ruled on (9ecab79).

### What I tried

- Series: uneven factors, a tube with nothing spare, the brim of a vessel, 10 L, a 100% stock, an
  undiluted first tube, femtomolar tubes, bad entries and the same series twice. Then new needs,
  children, removals, drags, ticks, Make again and Fix all on them.
- 12 random mornings of 22 steps, with Undo and reloads. After each step I checked the bench list, by
  separate arithmetic, for order, strength, range flags, overflow and tubes that run dry.
- An entry that's ended by a click, a tap, a drag, Undo or a change of screen. Two tabs on one plan.
- Files that are empty, cut short or tampered with. Open with Cancel, Replace and Undo. A damaged
  save, and full storage. Odd names in the download.
- A 199-tube series, and lists of 150 and 199 tubes. The slowest Fix all took 2 s.
