# Reviews

## 2027-01-09, of 6c98c0b

One bug was found. Everything here was seen in Chromium, on the page as `stet run` serves it.

### Bug: after typing, a suggestion's "Move" can put the part on another supply than it names

- **Input.** Open the example, with nothing selected. Under "A typical day", type 250 as Storage's
  current in Photos, and don't press Enter. Click "Move" beside "Motion sensor → System buck", which
  is what that row says from the press until the release.
- **Right answer.** The 250 mA is saved, and Motion sensor stays on Camera LDO, since System buck now
  has no room for it. A drag says so: "System buck would carry 251.2 mA in Photos, over its limit of
  250 mA." README.md says that "a click acts on what was pressed, and never on something that slid
  under the pointer".
- **What it did.** It moved Motion sensor to **Radio buck**, which no suggestion on show had named,
  and saved that. It showed a success, "Motion sensor is now on Radio buck: +1 h 4 min", and nothing
  said that the move that was pressed couldn't be made. Undo takes it back.
- Typing 100 as Motion sensor's own current in Photos does the same. But typing 890 as Memory's, and
  then clicking "GPS → Memory buck", is rightly refused with the reason.

### For the owner to decide

These look deliberate, but each could mislead someone or lose their work.

1. **A leak on a sleeping regulator counts for nothing.** Set Display's Off current to 10000 µA, and
   the life stays at 36 h 28 min. Its panel says why. If a real rail stays up for its leaks, the page
   still promises more life than you'd measure. The ticket's cases don't settle this.
2. **A plan misses four small parts that keep a regulator awake together.** Pin Camera LDO, set Motion
   sensor to 0.002 mA throughout, and add three copies of it there. A plan of up to 8 moves stops
   after 3, at +42 min. Moving the four to System buck by hand then gains another 1 h 12 min. The
   plan's own panel doesn't say that it can miss the best.
3. **A slip in one end of a voltage range widens the other for good.** Type 5 as Motion sensor's Lowest
   voltage, and then put it back to 1.7. Its Highest voltage has gone from 3.6 to 5 with no message,
   and a drag now offers Display boost's 4.6 V at +48 min. README.md doesn't give this rule.
4. **An edit in another tab ends Undo, and so loses a phone that was replaced.** Open a file over an
   edited phone, and then change any figure in a second tab. Undo is disabled, and the earlier phone is
   gone, though the question said "Undo brings that back, until the page is reloaded".
5. **A file's unknown fields are dropped without a word.** A file that was edited by hand to give
   Graphics `"offcurrent": 4000` opens with no leak, at 36 h 28 min and not 36 h 11 min.

### Tried, with nothing wrong

- 120 random phones, three of the largest size, against a separate model written for this review.
  They had leaks, pins, input ranges, overloads, regulators that can't run and 0-minute activities.
  The life, each cost in each activity and over the day, sleep, the number of problems, the
  suggestions' gains, each move of an 8-move plan and the phone that it saved all agreed. A plan on
  the largest took under a second.
- The heaviest phone that can be entered (29.7 kW), and one that lasts 30 billion days.
- Double clicks on Move, Pin, Apply plan, a supply in the list, and adding or removing an activity.
  Typing and then clicking Remove, or adding or removing a curve's point. Undo after a drag.
- Odd numbers and names. Files that are cut short, doubled, nested, looped, out of range or in UTF-16,
  and one with a byte order mark. The same file twice, with Undo. A full phone downloaded and opened.
- Two tabs, a reload and a closed tab while typing, an unreadable save, and full storage.

Touch screens and other browsers weren't tried.

## 2027-01-09, second review, of 2264c76

Two more bugs were found. The code hasn't changed since the review above, so its bug and questions
stand. Everything here was seen in Chromium, on the site that `stet release` writes. Touch was emulated.

### Bug 1: a replaced phone is lost after 200 edits, though the page promises that Undo brings it back

- **Input.** In the example, type 30 as Processor's current in Standby, for a life of 34 h 51 min.
  Choose "Start from a bare battery", and "Replace". Make 200 edits, such as typing 4001 to 4200 as the
  Capacity, each with Enter. Then undo as far as it goes. Use one tab, and don't reload.
- **Right answer.** The phone of 34 h 51 min comes back. The question said "Undo brings that back,
  until the page is reloaded", and neither the page nor README.md gives another limit. Each tick and
  each figure is an edit, so entering a phone of the example's size takes more than 200.
- **What it did.** Undo stopped at the bare battery, and was disabled. The earlier phone was gone for
  good, with no warning at any point. After 199 edits, it does come back.

### Bug 2: near the window's top or bottom, a click that slips rewires the phone

- **Input.** Open the example in a window whose page is 1366 by 577, so that Radio buck is 30 pixels
  from the bottom. Press its middle, slip 6 pixels down, and let go a tenth of a second later.
- **Right answer.** The wiring stays as it is, as it does after the same slip at 1366 by 768. README.md
  says that "a click acts on what was pressed, and never on something that slid under the pointer",
  and inputs.tests that "a press that slips inside its box isn't a drop on a supply that slid under it".
- **What it did.** The page scrolled about 56 pixels, and Radio buck was dropped on what had slid under
  the pointer: "Radio buck is now on Display boost: −58 min". That was saved, in five tries out of five.
  Undo takes it back. A slip of 5 pixels does it too, and one of 4 is a click.
- At 1366 by 768, scroll until GPS LDO is 30 pixels from the top, and slip 6 pixels up. It goes to
  Display boost, for −11 min.
- On a touch screen of 390 by 800, rest a finger on Proximity sensor, 25 pixels from the bottom, until
  it lifts. Move 2 pixels down, and let go a second later. It goes to Always-on LDO. In all of these,
  where the part lands depends on how long the press lasts.

### For the owner to decide

1. **Two regulators can have the same name, and then advice can't be followed on paper.** Rename Radio
   buck to "System buck", which is taken with no warning. A suggestion then reads "Bluetooth → System
   buck", and "System buck can now sleep in Maps", of two different regulators.
2. **A name in another alphabet has a half or a third of the room.** "Датчик приближения и
   освещённости", at 33 characters, is "too long", and so is a Japanese name of 21. A Latin one may have
   60. Neither the message nor README.md gives the limit.

### Tried, with nothing wrong

- By touch: a drag, a swipe that starts on a box, a finger that stays quite still, and a curve's point.
- Double clicks and taps where something appears under the pointer: a narrow window's panel over its
  box, with "Remove" or a tick there, and whatever is behind a dialog, a menu or a closed panel.
- Typing and then Undo, Redo, a tick, a pin, "Compare from here", a "Who pays" row, a sort, or a drag of
  the same point. Going on to the end of a range that's just been pushed. A name typed through an IME.
- Ctrl+Z in another field, on a tick, on a list and behind a dialog. The Supply list and the day's table
  by keyboard. The wheel during a drag.
- Leaving the page and coming Back, while typing and after another tab's edit. An outside change while
  typing. A second file while the first's question is open. Odd baselines, and markup in names.

The calculations were read, but not compared with a model again. Other browsers and a real touch screen
weren't tried.
