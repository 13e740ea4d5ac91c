# Phone Power Tree

This page is for people who work on a phone's battery life, and want to know why a small part costs
so much. It draws the battery, the voltage regulators and the components as a tree. It charges each
component for the losses in the regulators above it, and shows what rewiring would do to the
battery's life on a typical day. It runs in the browser, with no server.

## Start it

You need Stet, and Node 22.15 or later. Run this in the project's folder, and open
http://127.0.0.1:8080.

    stet run --watch

`stet release` writes a site that you can host to site/dist. Stet's pages are experimental, and this
one has only been tried in Chromium.

## Find out why the motion sensor costs so much

The page opens on an invented phone, in Standby, with a battery life of 36 h 28 min. If you've
changed that phone, choose "Go back to the example" from the "More" menu (⋯), and then "Replace".

1. **Read the panel beside the diagram.** It says "Motion sensor uses 56.0 µW, and costs the battery
   13.9 mW." The lines below that say why. The sensor's power comes through Camera LDO, which loses
   1.79 mW, and Media boost, which loses 12.0 mW. Most of that is their idle draw, and each line says
   "Nothing else keeps it awake."
2. **Drag Motion sensor over System buck, and hold it there.** Each supply shows the minutes that
   the sensor would gain on it, or why it won't do. The card for this one says "+1 h 6 min", and
   then "Media boost can now sleep in Standby, Music and Browsing. Camera LDO can now sleep in
   everything but Photos."
3. **Let go.** The life is now 37 h 34 min, and beside it is "+1 h 6 min on 36 h 28 min". Media boost
   and Camera LDO are marked "Asleep", and the sensor costs the battery 63.7 µW.

Ctrl+Z takes the move back. You can also move a part without dragging, from the Supply list in its
panel, or with a "Move" under "Suggested moves". "Plan" looks for several moves to apply as one.

To enter your own phone, choose "Start from a bare battery" from the "More" menu, and add regulators
and components. Click any box to enter its figures, and use "A typical day", at the bottom, to say
how long each activity lasts and what's awake in it. The tabs above the diagram show each activity.

## What's proved, and what's only tested

`stet prove` checks the proofs, and `stet test` runs the tests. The proofs are about the calculations
behind the page, and hold for every phone. This says which of [the rules](#the-rules) they cover.

| Subject | What's proved | Where, in site/src/rules |
|-|-|-|
| Wiring | Each component has exactly one supply. A move, an addition or a removal leaves the other parts alone. | phone, moves, order, edits |
| Power | Battery power equals the loads plus the losses, to the nanowatt, and each supply delivers just what's wired to it. The loads, a regulator's loss up to 10 A and the battery's life follow their rules. | flow, loss, totals, day |
| Sleep | A regulator sleeps just when everything below it is off, and what's said to keep it awake is right. | flow, ledger, phone |
| Leaks | A component leaks just when and what its rule says, and is still called off. | flow, ledger |
| Charges | The charges and the shares add up, and nobody pays without a load or for a regulator that doesn't feed them. The highest markup is an awake component's. | bill, ledger |
| Limits | Every broken limit is flagged, and nothing else is. | limits |
| Ranges | Changing one end leaves the other, and is refused just when they'd cross. A regulator's figures are said to clash just when no voltage would run it, and only otherwise are its needs put into words. | ranges, limits, ../sentences |
| Moves | An allowed move meets every condition for a move, and a component's is only refused if it fails one. Its minutes and sleep are true of the phone after it, and a drop saves only an allowed move. | moves, gains, promises, reordering, ../rewiring |
| Pins | No allowed move, suggestion or plan moves a pinned part or unpins it. | moves, suggestions, plans |
| Suggestions | None is outside a voltage range or a current limit. Each is its part's best allowed move, none that gains a minute is missed, and they're in order. | suggestions |
| Plans | A plan's moves are allowed in the order given, and give the phone, minutes and sleep that it promises. Each step gains a minute, no part moves twice, and there aren't too many moves. "Apply plan" saves only the plan's phone, and only over the one that it was made for. | plans, steps, ../planning |
| Asking first | The step that opens another phone, and the one that discards an unreadable phone, only run after a yes. | ../app |

**Every edit, file and saved phone is also checked as the page runs,** by `Phone.of`. That's proved
to accept just the phones that are one tree, fill a day, are within the page's sizes and repeat no id.

**The proofs have these gaps.**

- They share a few definitions with the code, and those are only tested. The main ones are which
  regulators feed a part (`feeds`), a supply's voltage and limit (`voltage_of`, `limit_of`), whether
  a voltage suits a part (`accepts`, `can_run_from`), and a curve's efficiency at a current
  (`Curve.at`). Even so, it's proved that a suggested voltage is within the range that was entered
  for the part, and that a regulator with no range goes by its kind alone.
- The proofs about drops, "Apply plan" and asking first rely on Stet's experimental model of pages.
- Averages are proved to about twelve digits and shown to three, so a sum on the screen may be out
  in its last.
- They don't rule out an overflow or another crash. Tests try the heaviest phone that can be entered,
  and moves and removals on phones of every size.

**Everything else is only tested.** The tests use figures that were worked out by hand, and most
calculations are also compared with a plain model on generated phones of up to the largest size.

- No proof covers what's drawn, the names beside the figures, or a sentence's wording. The tests read
  the page back, on full phones too.
- No proof covers clicking, typing, dragging, saving, Undo or opening an older phone. So it's only
  tested that a button, a drop or a field asks for the right part, supply, plan, phone or end of a
  range, that an edit always passes `Phone.of`, and that nothing loses a phone without asking.
- It's only tested that a regulator's move is never refused for an overload that it wouldn't cause,
  so the proofs allow a good move to be missed. The figures in a refusal are only tested too.
- Tests alone check which steps a plan takes, that it finds any, which regulators it leaves with no
  component, and that a change puts it away.
- Tests alone check a loss past 10 A, the proportions in which a loss is shared, and that a day's
  share is the average of the activities'. The same goes for the life on one activity alone, the
  minutes that a regulator sleeps, which markup is highest, and adding, removing or timing activities.

## The rules

### The phone

- A phone is one tree from the battery, so each part has exactly one supply. Adding or removing a
  part leaves the rest as they were.
- It has up to 20 regulators, 48 components and 10 activities. Voltages are from 0.3 to 12 V,
  currents from 1 µA to 10 A, and efficiencies from 10 to 100%.
- A name has up to 60 bytes of UTF-8, which is 60 plain Latin letters, 30 Cyrillic or 20 Japanese.
  Parts may share a name, and are still separate parts.

### Power and battery life

- Battery power equals the loads plus the losses, in each activity and over a day, and each supply
  delivers just what's wired to it.
- An awake component's load is its current times its supply's voltage. It draws the same current at
  any voltage in its range, so a lower voltage saves power.
- A regulator loses its idle draw and its conversion loss. A linear one burns the voltage that it
  drops. A buck or a boost goes by its curve, which is its efficiency without the idle draw. A curve
  is straight between its points on a logarithmic axis, and level beyond them. Past 10 A, which is
  over any limit, a conversion loss stops growing.
- A regulator sleeps when everything below it is off, and only then. It gives no voltage and loses
  nothing while it sleeps. Its panel lists the awake components below it as what keeps it awake.
- The battery holds its voltage until it's empty. Its life is its energy over the day's average
  power, rounded down to a minute.
- The first activity takes whatever the others leave of 24 hours.
- "Whole day" shows a regulator as asleep, or a component as off, if it is so through every minute.
  An activity of 0 minutes adds nothing to it.

### Charges

- A regulator's losses are shared among the components below it, by the power that each takes
  through it, counting that component's losses further down. A component with no load pays nothing.
- The shares of a regulator's loss add up to that loss, and a component's shares add up to the
  losses that it's charged. All the charges add up to what the battery gives, in each activity and
  over the day, and so does each column of loads, conversion and idle.
- A markup is a component's cost over its own load. The highest is chosen among the components that
  are awake, which over the whole day means for any of its minutes.

### Leaks

- A component leaks its "Off current" while it's off, at the voltage that it's getting, and not while
  it's awake. That's one figure for every activity, from 0 to 10 A in whole µA, and it starts at 0.
- A leak never wakes a regulator, and nothing leaks through one that's asleep. The leaks start when
  something else below it wakes, and a component on the battery leaks whenever it's off. So a move
  can gain by putting a leaking component on a regulator that sleeps more.
- A leak is that component's load in every other rule, including the life, the current limits, the
  shares of the losses above it and its cost over the whole day.
- A leaking component looks off, with its cost beside the word, and has a receipt and a row under
  "Who pays". Its wire is live, since it carries power.

### Voltage ranges and current limits

- A component has a voltage range, and a regulator has an input range in which a blank end is no
  limit. The ends are included, and may be equal.
- A regulator's kind has to suit its input too. A buck steps down, a boost steps up, and a linear
  regulator needs 0.1 V more than its output.
- Typing one end of a range never changes the other. An entry that would cross the other end is
  turned down, with that end's name and figure.
- Current limits apply to the battery and each regulator in every activity, even one of 0 minutes.
- A typed figure that breaks a limit is kept, since several often have to change together. Every
  overloaded supply and every part at the wrong voltage is then flagged. What's below a regulator
  that can't run is worked out as if it still had its voltage.
- If a regulator's kind, output and input range leave it no voltage, the page says that no supply
  can run it wherever it would say what it needs, and names the two figures that clash. With a blank
  end, the clash can be with the page's own 0.3 or 12 V.

### Moves and suggestions

- A move changes one part's supply and nothing else. It has to meet all of these conditions, whether
  it's made by hand, suggested or planned, and is otherwise refused.
  - The part isn't pinned, and the supply is a new one that the part doesn't feed.
  - The part accepts the supply's voltage, and every regulator on the way from the battery can run.
  - The new supply is within its limit in every activity, and no other supply goes over its limit,
    or further over.
- A move says how many minutes it gains, and when each regulator can now sleep or has to wake.
- A move can make the life endless, by putting the only leak on a regulator that sleeps all day. It
  then says "Endless life", and counts as gaining more than any minutes. A move that ends an endless
  life says what the life comes down to.
- Each component or regulator whose best move gains a minute has that move suggested. They're in one
  list with the largest gain first, and the panel shows the first six.

### Pins

- A pinned part stays on its supply until you unpin it. It can be edited or removed, the regulator
  that feeds it can move, and parts can move onto or off a pinned regulator.
- "Pin" beside a planned move pins that part and plans again, with the number of moves that's chosen
  then.

### Plans

- A plan has up to the 1 to 8 moves that were asked for, and moves no part twice. Making its moves by
  hand, in order, gives the same phone.
- It's built a step at a time, each on the phone that the steps before it leave. Of the steps that
  fit and gain a minute as shown, it takes the one that gains most per move, comparing lives before
  rounding. An exact tie goes by the parts' ids, so the same phone always gets the same plan.
- **A plan can miss the best rewiring,** since it never looks past the next step.
- A step is one move, or a group of two or three components that are all that keep some regulator
  awake in some activity, even one of 0 minutes. In the order that they were added, each goes to the
  allowed supply that gives the longest life just then, other than that regulator and those below
  it. Any of those moves may lose minutes, and if one can't be made, there's no step. A step's notes
  about sleep are worded as a move's are.
- The page waits while it plans. Eight moves took 1.5 seconds on a phone that was built to be slow,
  and about a tenth longer with leaks.
- "Apply plan" makes all of the moves, and removes no regulator. Any other change to the phone puts
  the plan away for good. Selecting a part, choosing another number of moves and "Compare from here"
  don't change the phone, so the plan outlasts them.

### Clicks, drags and typing

- A press on a part isn't a drag until the pointer or finger is both outside its box and more than
  12 pixels from where it pressed. Until then nothing scrolls by itself, and letting go selects the
  part, with no move and no message.
- A steady click on the selected part closes its panel. A click that slips, or a finger that rests,
  leaves it selected.
- Dropping a part back on its own box changes nothing, and gives no message.
- A press on a curve's point changes nothing until the pointer has been more than 3 pixels above or
  below where it pressed. The point then moves from its own efficiency by as much as the pointer
  has, to a whole percent from 10 to 100.
- What's typed is saved when its field or the page is left. One click saves it as the button is let
  go, and then acts. A part's drag saves it as the drag begins, and what's above the diagram keeps
  its height until the drop.
- A click acts on what was pressed, and never on something that slid under the pointer. So a part
  only moves to a supply that was chosen. A suggestion's "Move" tries just the move that it named
  when it was pressed, and says why if that's now refused.

### Saving and files

- The phone is saved in the browser, and can be downloaded or opened as a file. A browser's crash
  can lose the last minute of edits, and of two tabs that are edited at the same moment, the later
  wins. **A download is the safe copy.**
- The page asks before it replaces a phone or discards one that can't be read.
- A file's unknown fields are ignored with no message, so a misspelled one counts as missing. A
  phone from before pins, input ranges or off currents opens with none.
- A saved phone that can't be read stays on offer, through edits and reloads, until it's discarded.
  "Download it" gives exactly the text that was saved. If there are several, each has its own
  warning, which only calls the phone on show the example until that's changed.

### Undo

- Undo reaches back through every change since the tab was loaded, however many there are. Ctrl+Z
  undoes a change and Ctrl+Shift+Z redoes it, except in a field, where they work on the typing.
- Applying a plan is one step, and so is dragging a curve's point.
- A change that arrives from another tab is a step like any other, even if it was an Undo there.

### Room on the screen

- In a window at least 1366 pixels wide, every activity's tab is in view, and a tree that's up to
  four regulators deep fits across with its names and costs whole. A deeper one may scroll.
- Tabs and long names wrap. A tree that's over two deep has narrower boxes, with the same size of text.

## The code

Everything is in site/src. The calculations are in rules/, which has no page in it, and most of the
views are in diagram/, panel/ and tables/. sentences.stet words moves and problems. These files have
the page's state, and change it.

| File | What it has |
|-|-|
| saving.stet | It saves the project, and keeps its history for Undo. |
| workbench.stet | It has the phone, and makes each edit. |
| selection.stet, on_show.stet | They have the selected box, and the activity on show with its figures. |
| assembling.stet, rewiring.stet, planning.stet | They add and remove parts, move them, and make plans. |
| files.stet, unread.stet | They download and open phones, and offer the saves that couldn't be read. |
| diagram/drag.stet | It decides whether a press on a box is a click, a slip or a drag. |
| pending_click.stet | It tells a field to wait for a click before it's saved. |

A file's tests are beside it, under the same name. These subjects cross files, and are tested together.

| Tests | What they cover |
|-|-|
| diagram/clicks.tests | They select parts, by clicks, slips and the keyboard. |
| inputs.tests | They type in fields, and then leave them, click or drag. |
| rewiring.tests | They press a "Move" or a listed supply while the phone changes. |
| leaks.tests | They enter off currents, and read what the page shows of leaks. |
| agreement.tests | They compare the page with rules/model.tests, on full phones. |

The page's tests share the helpers in pages.tests, and press and drag with the `Hand` in hands.tests.
rules/model.tests and the spec functions look like copies of the code that they check. Keep them
separate from it, or one slip would change both.

The page uses Stet's look, icons, data tables, tabs, menus, dialogs, toasts, tooltips, shortcuts,
file button and undo, and extra/sortable's dragging. It leaves out these parts.

- extra/tree_view and the lists of extra/sortable draw rows to reorder, and not wires that carry
  power or drops that have a price.
- extra/zoomable pans by dragging, which here rewires. The diagram scrolls, and on a phone it's an
  outline.
- extra/panes fills a window of fixed height, and this page scrolls past a panel that stays put.
- The combobox is for picking by typing, and a part has 21 supplies at most.
