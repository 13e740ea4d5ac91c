# Reviews

## 2027-01-09, of 6c98c0b

One bug was found. Everything here was seen in Chromium, on the page as `stet run` serves it.

### Bug: after typing, a suggestion's "Move" can put the part on another supply than it names

- **Input.** Open the example, with nothing selected. Under "A typical day", type 250 as Storage's
  current in Photos, and don't press Enter. Click "Move" beside "Motion sensor → System buck", which
  is what that row says from the press until the release.
- **Right answer.** The 250 mA is saved, and Motion sensor stays on Camera LDO, since System buck now
  has no room for it. A drag says so: "System buck would carry 251.2 mA in Photos, over its limit of
  250 mA." README.md says that "a click acts on what was pressed, and never on something that slid
  under the pointer".
- **What it did.** It moved Motion sensor to **Radio buck**, which no suggestion on show had named,
  and saved that. It showed a success, "Motion sensor is now on Radio buck: +1 h 4 min", and nothing
  said that the move that was pressed couldn't be made. Undo takes it back.
- Typing 100 as Motion sensor's own current in Photos does the same. But typing 890 as Memory's, and
  then clicking "GPS → Memory buck", is rightly refused with the reason.

### For the owner to decide

These look deliberate, but each could mislead someone or lose their work.

1. **A leak on a sleeping regulator counts for nothing.** Set Display's Off current to 10000 µA, and
   the life stays at 36 h 28 min. Its panel says why. If a real rail stays up for its leaks, the page
   still promises more life than you'd measure. The ticket's cases don't settle this.
2. **A plan misses four small parts that keep a regulator awake together.** Pin Camera LDO, set Motion
   sensor to 0.002 mA throughout, and add three copies of it there. A plan of up to 8 moves stops
   after 3, at +42 min. Moving the four to System buck by hand then gains another 1 h 12 min. The
   plan's own panel doesn't say that it can miss the best.
3. **A slip in one end of a voltage range widens the other for good.** Type 5 as Motion sensor's Lowest
   voltage, and then put it back to 1.7. Its Highest voltage has gone from 3.6 to 5 with no message,
   and a drag now offers Display boost's 4.6 V at +48 min. README.md doesn't give this rule.
4. **An edit in another tab ends Undo, and so loses a phone that was replaced.** Open a file over an
   edited phone, and then change any figure in a second tab. Undo is disabled, and the earlier phone is
   gone, though the question said "Undo brings that back, until the page is reloaded".
5. **A file's unknown fields are dropped without a word.** A file that was edited by hand to give
   Graphics `"offcurrent": 4000` opens with no leak, at 36 h 28 min and not 36 h 11 min.

### Tried, with nothing wrong

- 120 random phones, three of the largest size, against a separate model written for this review.
  They had leaks, pins, input ranges, overloads, regulators that can't run and 0-minute activities.
  The life, each cost in each activity and over the day, sleep, the number of problems, the
  suggestions' gains, each move of an 8-move plan and the phone that it saved all agreed. A plan on
  the largest took under a second.
- The heaviest phone that can be entered (29.7 kW), and one that lasts 30 billion days.
- Double clicks on Move, Pin, Apply plan, a supply in the list, and adding or removing an activity.
  Typing and then clicking Remove, or adding or removing a curve's point. Undo after a drag.
- Odd numbers and names. Files that are cut short, doubled, nested, looped, out of range or in UTF-16,
  and one with a byte order mark. The same file twice, with Undo. A full phone downloaded and opened.
- Two tabs, a reload and a closed tab while typing, an unreadable save, and full storage.

Touch screens and other browsers weren't tried.
