# Reviews

## 2027-01-08, of cd28e69

I drove the released page in Chromium, and found one small bug. I saw no wrong mix, lost plan or
panic.

### Bug

**"Best parent" and a pasted list change the volumes of a series' tube, if it has already grown.**

Start a new plan from Dye at 1 mM, with the usual equipment.

1. Add a series Std: 4 tubes of 150 µL, from 100 µM, with a factor of 2 and a Transfer of 200.
2. Set Std 1's Volume needed to 200 µL. It grows to 420 µL, from 42 µL of Dye, as README.md says.
3. Add Bo, 160 µL at 10 µM, from "Best parent".
4. Paste the list `Cy, 10 uM, 160`.
5. Set Std 1's Volume needed back to 150 µL.

The right answer: Std 1 stays at 420 µL through steps 3 and 4, and is back at 400 µL, from 40 µL of
Dye, after step 5. README.md says of changing a series' volumes that "'Best parent' and a pasted
list never do", and that a tube only grows for as long as it's asked for more.

What it did: it put Bo and Cy under Std 1, which went to 440 µL and then to 460 µL. After step 5,
Std 1 stayed off its series' volumes, at 410 µL from 41 µL of Dye. The mixes were still right.

### For the owner to decide

Each of these is as README.md describes it, or isn't ruled out. "Case 1" is the one in TICKET.md.

- **Should the bench list say when a series has left its one setting?** The ticket says that the
  tubes keep their volumes, but a tube that's asked for too much grows, and so may those above it.
  Add 4 tubes of 150 µL from 200 µM, with a factor of 2 and a Transfer of 200, and set Std 4's need
  to 500 µL. The transfers down the row become 200, 215 and 260 µL. The page says "Ready", the bench
  list has no warning, and only those tubes' panels mention it. Someone who trusts the one setting
  could miss it.
- **Should a suggestion say that it will change a series?** Take case 1 with tubes of 180 µL, and
  add Bo under Dye, 1 mL at 1 µM. Bo's suggestion "Make it from Std 1" takes Std 1 from 400 µL to
  420 µL, and doesn't say so.
- **Should a Transfer that's too small for its tubes be refused?** Case 1 with tubes of 200 µL is,
  since 400 µL leaves no remainder. The ticket doesn't list that refusal.
- **Should the stock's remainder go by its own bottle?** It goes by the smallest listed vessel that
  would hold the need. In case 1 with 10 mL on hand it's a microtube's 20 µL, though a conical that
  holds 10 mL keeps 200 µL. So a nearly empty bottle may not be flagged, unless you enter its
  remainder.
- **Should a made tube keep its number?** Tick tube 4, and add a tube higher up the outline. The made
  tube is now 5, and the new one is 4. That could mislead someone who has numbered the lids, above
  all if a series was added twice and two tubes are called "Std 1".

I left out the gaps that the owner has already ruled on (9ecab79).

### What I tried

- Series: uneven factors, a tube with nothing spare, the brim of a vessel, 10 L, a 100% stock, an
  undiluted first tube, femtomolar tubes, bad entries and the same series twice. Then new needs,
  children, removals, drags, ticks, Make again and Fix all on them.
- 12 random mornings of 22 steps, with Undo and reloads. After each step I checked the bench list, by
  separate arithmetic, for order, strength, range flags, overflow and tubes that run dry.
- An entry that's ended by a click, a tap, a drag, Undo or a change of screen. Two tabs on one plan.
- Files that are empty, cut short or tampered with. Open with Cancel, Replace and Undo. A damaged
  save, and full storage. Odd names in the download.
- A 199-tube series, and lists of 150 and 199 tubes. The slowest Fix all took 2 s.

## 2027-01-09, of 64dc884

I drove the released page in Chromium, where the review above hadn't, and found two bugs. Both come
from a double click. I saw no wrong arithmetic, lost plan or panic. The code hasn't changed since that
review, so its bug and its questions still stand.

Every case here starts with a new plan from Dye at 1 mM, with PBS and the usual equipment.

### Bugs

**1. A double click on a made tube's name changes what it was made as, and hides its shortage.**

1. Add Ann from Dye, 160 µL at 100 µM. Tick it, as 162 µL of PBS and 18 µL of Dye.
2. Add Bo from Ann, 380 µL at 50 µM. Both bench lines rightly say "Ann is 200 µL short."
3. On the bench list, double-click the words "Ann, 100 µM", as you would to copy them.

The right answer: Ann still holds 180 µL, and both warnings stay. Nobody has mixed anything, Ann is
ticked before and after, and README.md says that a ticked tube keeps its volumes.

What it did: Ann was still ticked, but as 342 µL of PBS and 38 µL of Dye. Both warnings went, with no
notice, and the plan said "Ready". The list and the download send you to draw 200 µL from a tube that
really holds 180 µL. It takes two Undos to get the true record back, and after a reload it's gone.

A double click on the box does the same. It also forgets a spill: with both tubes added first, tick
both and press Make again on Bo. Ann is 200 µL short until you double-click its name.

README.md does describe an untick and then a tick that have this effect. I count it as a bug since a
double click on a name doesn't ask for those, and the page already guards Remove, and Make again on a
bench line, against one.

**2. A double click on a suggestion also takes one that you never saw.** This one is small.

Add Ann from Dye, 180 µL at 1 µM, and double-click "Make 2 mL instead". I tried windows of 1280, 1400
and 1920 pixels.

The right answer: Ann makes 2 mL from 2 µL of Dye, as the button says, and one Undo takes that back.

What it did: it also inserted an intermediate at 100 µM, which wasn't on offer before the click. Ann
took 20 µL of that, and the stock's need was 40 µL and not 22 µL. One Undo took back only the
intermediate. The mixes were still right.

### For the owner to decide

- **Should a tube's unknown error hide its children's?** Add Ann from Dye, 980 µL at 1 µM, and Bo from
  Ann, 180 µL at 10 nM. Ann's 1.1 µL is flagged. Measure it with a borrowed pipette, tick Ann, and then
  list that pipette (0.2 to 1.5 µL, 1%). The page says "Ready", and Bo's error is "unknown" with no
  warning. Yet Bo's own step is ±10%, twice the limit. With Ann unticked, Bo is flagged at ±10.7%.
- **Should "Best parent" and Fix all spare a short stock?** With 120 µL on hand, add Ann, 100 µL at
  100 µM, with a "Make at least" of 1 mL, and tick it. Add Bo, 180 µL at 50 µM, from "Best parent". It
  goes under Dye, which is then 10 µL short. Fix all says "No simple change helps", and the advice is
  to ask for less or get more stock. But Ann has 880 µL spare, and making Bo from Ann clears the flag.
- **Should a pasted line with a comma inside its number be refused?** If the name is left out,
  `0,5 uM, 200` adds a tube called "0" at 5 µM, and `1,500 nM, 200` one called "1" at 500 nM. Such a
  line isn't in the form that the dialog asks for, but README.md says that commas are refused.

### What I tried

- 40 random mornings of up to 30 steps, on all four kinds of concentration, with random pipettes,
  vessels, limits and On hand. They had ticks, Make again, suggestions, moves by keyboard, Undo and
  reloads. After each step I checked the download against a separate count of what's in each real
  tube, and a separate sum of the likely error. They always agreed.
- Printing to PDF, with long names for tubes, pipettes and the diluent, over several pages and from
  dark mode. A tall row can split between pages, but I saw nothing cut off. The bench list on a phone
  and a tablet.
- Coming Back to the page, and waking a frozen tab, after an edit in another tab. Ctrl+Z in a field
  and in a dialog. Folded branches. Opening the same file twice.
- Odd percentages and pasted lines. Concentrations of 16 digits, the whole range from strongest to
  weakest, and a chain of 200 tubes of 10 L.
- About 190 tubes with ticks and a short stock. A panel's advice took 0.3 s at most, and Fix all 2 s.
