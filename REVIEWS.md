# Reviews

## 2027-01-09, of 3ea603a

I read the rules and the page's code, and tried the page in Chromium with a software GPU, at 960 by
680 unless it says otherwise. I found three small bugs. None breaks SPEC.md's three rules, or loses a
sheet from the folio.

These were fine: initials on the apprentice's first six sheets and on a sheet of two dips; letters
composed by an input method; a jug let go over the bench; double presses on Keep, Discard and its
Yes; a stored sheet that's cut short; 120 random steps; and the controls' places at every seventh width
from 320 to 1188, at five heights, with a mouse and with touch. I didn't try a phone or a real GPU.

### Bugs, worst first

**1. If the GPU goes while I'm typing initials, the next letters lift, keep and dip.**
- Input: on a fresh page, take over, wait 4 seconds, click Initials and type A. Lose the GPU for 3
  seconds (`tab.lose_gpu(missing_for: 3s)`), and 2.5 seconds into that, type L and K.
- Right answer: the sheet goes on draining when the GPU is back. README.md says that typing initials
  never dips, lifts or keeps, and that without a GPU the work stands still and then goes on from where
  it was.
- What it did: the box gave way to "This page needs WebGPU." When the GPU came back, the wet sheet was
  lifted for good, with 62% spilled, and put in the folio. The box had "A", and the page said "your
  text may not have been saved".
- If I type nothing in the gap, the box comes back without the focus, and a D then dips.

**2. Double-clicking a sheet in the folio can put a different sheet in my hands.**
- Input: lift Sheet 1. Make and lift Sheet 2, and keep it. Press F, and double-click its picture at
  (150, 120).
- Right answer: the sheet that I chose, as one click there gives: "From the folio: 10 g/m², 69% even".
- What it did: it ended with "Sheet 1: 26 g/m², 82% even", taken down from the line that was behind the
  folio. A double click on a folio sheet that's over the Dip button is handled properly.

**3. An accented letter typed with a dead key wipes the selected initials.**
- Input: with ABC in the box, select them, and type ´ and then e. I sent these to Chromium as a
  composition (`Input.imeSetComposition` of "´", and then `Input.insertText` of "é").
- Right answer: ABC. README.md says that anything but A to Z "is dropped, and doesn't replace letters
  that are selected".
- What it did: the box was emptied, and so were the stored initials.

### For the owner to decide

I saw each of these. README.md gives the first three as intended.

- **A lifted sheet can lack the initials that are in the box,** though TICKET.md says that every one has
  them. Let a sheet drain with AB, and change them to CD: the screen shows CD in copper on top of the
  paper, and the lifted sheet says AB. A newcomer is likely to meet this, since the page opens in
  mid-dip: JRM, typed 12 seconds in while the water was draining, showed at the vat and left only a
  smudge in the sheet. It follows from SPEC.md's rule about the picture. Only a tooltip warns of it.
- **One tap can replace a stored drawing for good.** Draw, reload, and tap the screen once with Wire.
  The page opened with the fish, so Your own is now the fish and a dot, with no question and no undo.
- **If storage is full, a drawing and initials are lost without a word.** Both work until a reload, and
  are then gone.
- **Initials fade as a sheet gets heavier,** though TICKET.md says that they're easy to read. Without
  shaking, BGQ was readable after two dips (139 g/m²), doubtful after three (207), and unreadable after
  four, of which the last three were Night sky (225). The fish fades too.

## 2027-01-09, a second review, of 1d62c32

I looked where the first review didn't: at the water's extremes, long runs, and the built site in a
Chromium that runs in real time, with a software GPU, at 960 by 680. I found two small bugs. Neither
breaks SPEC.md's three rules, or loses a sheet from the folio. The code hasn't changed since the first
review, so its bugs stand.

These were fine:
- Six dips on one sheet, a 10-second pour, a pour on a bare screen, 30 seconds of drops, wild stirring,
  and an arrow held until the screen dried. Each drained, and its label and picture made sense.
- The apprentice's first 66 sheets, without the page.
- Windows of 2560 by 700 and 390 by 1100, and resizing through 1 by 1 and 9000 by 400.
- Site data cleared under an open page, all storage blocked, leaving the page and going back, and the
  folio after the browser was killed just as it said "Kept".
- A GPU lost with the folio open or just after Save picture, Discard with storage full, Enter held on
  Discard and on Save picture, and a finger held on a jug's spot for 6 seconds.

I didn't try a phone, a real GPU or another browser.

### Bugs, worst first

**1. Double-clicking Back to the vat lifts the wet sheet that was waiting there, for good.**
- Input: keep a sheet. Dip, and after 4 seconds press F and choose the kept sheet. Double-click Back to
  the vat (I left 120 ms between the clicks).
- Right answer: I'm at the vat, and the sheet goes on draining, as after one click. README.md says that
  "the work then goes on from where it was", and I never asked to lift it.
- What it did: I stayed at the light, with "Sheet 2: 29 g/m², 82% even" and 59% spilled. Before the
  folio, 2% had spilled. A lifted sheet can't be put back.
- Likewise, double-clicking Hold to the light lifts the sheet, and leaves me at a bare screen.

**2. Using a list doesn't take over from the apprentice unless its choice changes.**
- Input: on a fresh page, click Pulp, and press Enter to choose Indigo tide, which it already shows. Then
  click Watermark, and leave it open for half a minute.
- Right answer: I've taken over, and have Indigo tide. The hint says "Touch anything to take over", and
  README.md says that the apprentice works "until you touch something".
- What it did: the apprentice went on, lifted the sheet, and changed my pulp to Ember. They also changed
  the watermark to Fern while its list was open.

### For the owner to decide

I saw each of these.

- **"Touch anything to take over" can cost me my drawing.** Draw with Wire, pick Fern, and press Watch.
  No tool is shown as chosen, but one click on the screen lays wire. Your own, and its stored copy, are
  then the fern and a dot. It's the first review's "one tap", but here the page asks for the tap.
- **Sheets that aren't kept go without a warning,** as README.md allows. After Watch, it took 190
  seconds for the apprentice's seventh sheet to take my own sheet's peg. A reload asks nothing either.
- **A crash can lose recent wire and initials.** I killed the browser 20 seconds after a stroke and a
  letter, and both were gone, though an earlier stroke was there. Another time, both outlasted a kill
  after 15 seconds.
- **The browser is free to evict the folio.** `navigator.storage.persisted()` is false with a sheet
  kept, so a browser that's short of room may clear it. README.md warns only of clearing site data. I
  didn't see an eviction.
- **In high contrast (forced colors), the four jugs are the same white disc,** and the chosen tool's
  icon can hardly be seen.
- **With a Russian keyboard layout, the D key doesn't dip.** I sent it as "в" with the code KeyD.
