# Phone Power Tree

A diagram of a phone's battery, regulators and components. It charges each component for the losses
above it, and shows what rewiring does to a day's battery life. It opens on an invented phone whose
56 µW motion sensor costs the battery 13.9 mW on standby, and shows why.

- **Pick an activity** above the diagram, to see where the power goes and which regulators sleep.
- **Drag a component or a regulator onto another supply.** Each supply shows the minutes that it
  would gain, or why it won't do, and the one under the pointer shows what could then sleep. A
  part's Supply list does the same by keyboard, and the panel suggests the best moves.
- **Click "Plan"** for a rewiring of up to 8 moves, to apply as one. It can miss the best rewiring.
- **Click any box** to enter its voltages, current limit, idle draw, off current or efficiency curve,
  or to pin it to its supply.
- **Edit the typical day** at the bottom: how long each activity lasts, and what's awake in it.

The phone is saved in the browser, and can be downloaded or opened as a file. What's typed is saved
when its field or the page is left. Ctrl+Z undoes a change, except in a field, where it undoes typing.
A browser's crash can lose the last minute of edits, and of two tabs that are edited at the same
moment, the later wins. **A download is the safe copy.**

The page is written in Stet, whose pages are experimental. It has only been tried in Chromium.

    stet run --watch    # serves it at http://127.0.0.1:8080, and needs Node 22.15 or later
    stet test
    stet prove
    stet release        # writes the site to site/dist

## The rules, and how they're checked

These are proved for every phone, of the calculations behind the page. What it draws and says, and
what its controls do, are tested. The files are in site/src/rules.

| Rule | What's proved | Where |
|-|-|-|
| Battery power equals the loads plus the losses. | It does to the nanowatt, in each activity and over a day. Each supply delivers just what's wired to it. Up to 10 A, a regulator loses its idle draw, plus the voltage that it drops or what its efficiency wastes. | flow.stet, loss.stet, totals.stet |
| A regulator sleeps only when everything below it is off. | It sleeps then and only then, and loses nothing while it does. Over the whole day, it's called asleep if it sleeps through every minute. The list of what keeps it awake has just the awake components below it. | flow.stet, ledger.stet, phone.stet |
| A component leaks while it's off, at the voltage that it's getting. | Its load is its supply's voltage times its awake current, or its off current while it's off. Nothing leaks through a sleeping regulator. A leaking component is still called off, and never has the highest markup. Every other rule here counts leaks as loads. | flow.stet, ledger.stet |
| Each component has exactly one supply. | Every phone is one tree from the battery. Moving a part changes its supply and nothing else, and adding or removing one leaves the rest as they were. | phone.stet, moves.stet, order.stet, edits.stet |
| No move is suggested outside the component's voltage range or the supply's current limit. | Every suggestion is an allowed move, as the next row describes. Each part whose best allowed move gains a minute gets that suggestion, and the largest gain is first. The panel shows the first six. | suggestions.stet |
| A move overloads nothing. | An allowed move gives the part a voltage that it accepts, through regulators that can all run. The new supply is within its limit in every activity, and no other goes over its limit, or further over. A component is refused only if it's already there or pinned, or the move would break one of those conditions. | moves.stet, promises.stet, reordering.stet |
| A move does what it says. | The minutes that it gains, and when each regulator can sleep or must wake, are true of the phone after it. It says so if the life becomes endless, or stops being so. A drop saves only an allowed move. | moves.stet, gains.stet, promises.stet, ../rewiring.stet |
| A plan can be made by hand. | Its moves are allowed in the order given, and give the phone, minutes and sleep that it promises. Every step gains a minute, no part moves twice, and there are no more moves than were asked for. "Apply plan" saves only the plan's phone, and only over the one that it was made for. | plans.stet, steps.stet, ../planning.stet |
| A pinned part stays on its supply. | No allowed move, suggestion or plan moves it or unpins it. | moves.stet, suggestions.stet, plans.stet |
| Components are charged for just what the battery gives. | Their charges add up to it in each activity and over the day, and so does each column: loads, conversion and idle. A component's shares add up to the losses that it's charged, and the shares of a regulator's loss add up to that loss. A component pays only if it's awake or leaking, and only for the regulators that feed it. | bill.stet, ledger.stet |
| The battery's life is its energy over the day's average power. | It is, rounded down to a minute. | day.stet |
| A figure that breaks a limit is flagged. | Every overloaded supply and every part at the wrong voltage is listed, and nothing else. | limits.stet |
| A voltage range changes only at the end that was typed. | Changing one end of a component's or a regulator's range leaves the other as it was, and is refused just when they'd cross. That each field changes its own end is only tested. | ranges.stet |
| The page never asks for a voltage that can't exist. | A regulator's needs are only put into words if some voltage from 0.3 to 12 V would run it, and its figures are said to clash just when none would. The words, and the figures in them, are only tested. | limits.stet, ../sentences.stet |
| The page asks before it replaces or discards a phone. | The step that opens another phone, and the one that discards an unreadable phone, only run after a yes. That nothing else replaces or loses a phone is only tested. | ../app.stet |

**Where the proofs stop.**

- **The controls.** That a button or a drop asks for the right part, supply, plan or phone is only
  tested, and so is saving it in the browser. The proofs about drops, "Apply plan" and asking first
  also rely on Stet's experimental model of pages.
- **What's shown.** No proof covers what's drawn, the names beside the figures, or a sentence's
  wording, such as "in everything but Video". Averages are proved to about twelve digits and shown to
  three, so a sum on the screen may be out in its last.
- **A few definitions are taken on trust,** since the proofs and the code share them. The main ones
  are which regulators feed a part (`feeds`), a supply's voltage and limit (`voltage_of`, `limit_of`),
  whether a voltage suits a part (`accepts`, `can_run_from`), and a curve's efficiency at a current
  (`Curve.at`). They're tested. Even so, it's proved that a suggested voltage is within the range
  that was entered for the part, and that a regulator with no range goes by its kind alone.
- **A good move could be missed.** That a regulator's move is never refused for an overload that it
  wouldn't cause is only tested, and a refused move isn't suggested. Which steps a plan takes, and
  that it finds any, are only tested too.
- **Crashes.** The proofs don't rule out an overflow or another panic. Tests try the heaviest phone
  that can be entered, and moves and removals on phones of every size.

**Checked at run time.** Every edit, file and saved phone is checked by `Phone.of`. That's proved to
accept just the phones that are one tree, fill a day, are within the page's sizes and repeat no id.
That an edit always passes it is only tested.

**Also only tested,** against figures that were worked out by hand, and most of them also on generated
phones of up to the largest size, in every activity. rules/model.tests is a plain model to compare
with, which shares no calculation with the code.

- A loss past 10 A, and the figures in a refusal.
- The proportions in which a loss is shared, and that a day's share is the average of the activities'.
- The regulators that a plan leaves with no component, and that a change puts the plan away.
- That an older phone opens as it did, which is tried on files of the example from before pins and
  from before leaks.
- The life on one activity alone, the minutes that a regulator sleeps, and which markup is highest.
- Adding, removing and timing activities.
- All that's drawn, typed, dragged or saved. agreement.tests reads the page back on full phones.

## What the page decides

The brief leaves these open.

- A component draws the same current at any voltage in its range, so a lower voltage saves power.
- A curve is the conversion efficiency without the idle draw, which is added to it. It's straight
  between its points on a logarithmic axis, and level beyond them. A linear regulator burns the
  voltage that it drops, and needs 0.1 V to work. A sleeping regulator leaks nothing.
- A regulator's losses are shared by the power that each component takes through it, counting that
  component's losses further down.
- The battery holds its voltage until it's empty, and its life is its energy over the day's average
  power. The first activity takes whatever the others leave of 24 hours.
- Current limits apply in every activity, even one that has no minutes, and to the battery too.
- An activity of 0 minutes adds nothing to "Whole day", where what's on only then is shown as off or
  asleep.
- A move that breaks a limit is refused. A typed figure that does is kept and flagged, since several
  often have to change together.
- Typing one end of a voltage range or an input range never changes the other. An entry that would
  cross the other end is turned down, with that end's name and figure. The ends may be equal.
- A move onto or below a regulator that can't run from its input is refused, by hand too. What's
  already there is worked out as if it still had its voltage.
- A phone has up to 20 regulators, 48 components and 10 activities, with voltages of 0.3 to 12 V,
  currents of 1 µA to 10 A, and efficiencies of 10 to 100%. Past 10 A, which is over any limit, a
  conversion loss stops growing.
- Parts may share a name, and are still separate parts.
- A name has up to 60 bytes of UTF-8. That's 60 plain Latin letters, 30 Cyrillic or 20 Japanese.
- A file's unknown fields are ignored, with no message, so a misspelled one counts as missing.

## Leaks

- **A component leaks its "Off current" while it's off,** at the voltage that it's getting. That's 0
  to 10 A in whole µA, for every activity, and is 0 on a new component and in an older phone. It
  isn't added to what the component draws while it's awake.
- **A leak never wakes a regulator.** One that's asleep gives no voltage, so nothing on it leaks.
  The leaks start when something else below it wakes. The battery always gives its voltage. So a
  move can gain by putting a leaking component on a regulator that sleeps more.
- **A leak is that component's load,** in the totals, the life, the current limits and the shares of
  the losses above it. A leaking component looks off, with its cost beside the word, and has a
  receipt and a row under "Who pays". Its wire is live, since it carries power.
- **The highest markup** is chosen among the components that are awake. Over the whole day, those
  are the ones that are awake for any of its minutes, and their costs include their leaks.
- **A move can make the life endless,** by putting the only leak on a regulator that sleeps all day.
  It then says "Endless life", and counts as gaining more than any minutes. A move that starts such
  a leak says what the life comes down to.

## Pins, input ranges and plans

- **A pinned part stays on its supply.** It's never suggested or planned, and a move by hand is
  refused. It can still be edited or removed, its regulator can still move, and parts can move onto
  or off a pinned regulator.
- **A regulator only runs within its input range,** ends included, and its kind's rule applies too.
  A blank end is no limit. An older phone opens with no pins and no ranges.
- **If its kind, output and input range leave no voltage,** the page says that no supply can run it,
  wherever it would say what it needs, and names the two figures that clash. The figure is still kept
  and flagged. With a blank end, the clash can be with the page's own 0.3 or 12 V.
- **The suggestions** are each component's and each regulator's best single move, in one list.
- **A plan** has up to the 1 to 8 moves that were asked for, and moves no part twice. It's built a
  step at a time, each on the phone that the steps before it leave. Of the steps that fit and gain a
  minute as shown, it takes the one that gains most per move, comparing lives before rounding.
  **This can miss the best rewiring,** since it never looks past the next step. An exact tie goes by
  the parts' ids, so the same phone always gets the same plan. The page waits while it plans, which
  took 1.5 seconds for 8 moves on a phone that was built to be slow. Leaks add about a tenth.
- **A step** is one allowed move, or a group: two or three components that are all that keep some
  regulator awake in some activity, even one with no minutes. In the order that they were added,
  each goes to the allowed supply that gives the longest life just then, other than that regulator
  and those below it. Any of those moves may lose minutes, and if one can't be made, there's no step.
  A step's notes about sleep are worded as a drag's are.
- **"Apply plan"** is one step to undo, and removes no regulator. "Pin" beside a move plans again,
  with the number of moves that's chosen then. Any other change to the phone puts the plan away for
  good. Selecting a part, choosing another number and "Compare from here" don't change the phone.

## Clicks, saves and room

These are only tested.

- **A press on a curve's point changes nothing** until the pointer has been more than 3 pixels above
  or below where it was pressed. The point then moves from its own efficiency by as much as the
  pointer has, to a whole percent from 10 to 100, as one step to undo.
- **A press on a part isn't a drag** until the pointer or finger is both outside its box and more than
  12 pixels from where it pressed. Until then nothing scrolls by itself, and letting go selects the
  part, with no move and no message. A steady click on the selected part closes its panel, but one
  that slips, or a finger that rests, leaves it selected. Dropping a part back on its own box changes
  nothing, and gives no message.
- **A click acts on what was pressed,** and never on something that slid under the pointer. After
  typing, one click saves the figure as the button is let go, and then acts. A part's drag saves it
  as the drag begins, and what's above the diagram keeps its height until the drop.
- **A part moves only to a supply that was chosen.** After typing, a suggestion's "Move" tries just the
  move that it named when it was pressed, as a drop would, and says why if that's now refused.
- **Undo reaches back through every change since the tab was loaded,** however many. A change that
  arrives from another tab is a step to undo and redo like any other, even if it was an Undo there.
- **A saved phone that can't be read stays on offer,** through edits and reloads, until it's
  discarded. "Download it" gives exactly the text that was saved. If there are several, each has its
  own warning, which only calls the phone on show the example until that's changed.
- **In a window at least 1366 wide,** every tab is in view, and a tree that's up to four regulators
  deep fits across with its names and costs whole. Tabs and long names wrap, and a tree that's over
  two deep has narrower boxes with the same size of text. One that's over four deep may scroll.

## The code

site/src/rules has the calculations, with no page in them. workbench.stet, rewiring.stet and
planning.stet have the state, and diagram/, panel/ and tables/ have most of the views. press.stet
tells a field when to wait for a click, and unread.stet has the saved phones that couldn't be read.

The page uses Stet's look, icons, data tables, tabs, menus, dialogs, toasts, tooltips, shortcuts,
file button and undo, and extra/sortable's dragging. It leaves out these:

- extra/tree_view and the lists of extra/sortable draw rows to reorder, and not wires that carry
  power or drops that have a price.
- extra/zoomable pans by dragging, which here rewires. The diagram scrolls, and on a phone it's an
  outline.
- extra/panes fills a window of fixed height, and this page scrolls past a panel that stays put.
- The combobox is for picking by typing, and a part has 21 supplies at most.
