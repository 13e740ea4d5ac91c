# Phone Power Tree

A diagram of a phone's battery, regulators and components. It charges each component for the losses
above it, and shows what rewiring does to a day's battery life. It opens on an invented phone whose
56 µW motion sensor costs the battery 13.9 mW on standby, and shows why.

- **Pick an activity** above the diagram, to see where the power goes and which regulators sleep.
- **Drag a component or a regulator onto another supply.** Each supply shows the minutes that it
  would gain, or why it won't do, and the one under the pointer shows what could then sleep. A
  part's Supply list does the same by keyboard, and the panel suggests the best moves.
- **Click any box** to enter its voltages, current limit, idle draw or efficiency curve.
- **Edit the typical day** at the bottom: how long each activity lasts, and what's awake in it.

The phone is saved in the browser, and can be downloaded or opened as a file. Ctrl+Z undoes a change.

The page is written in Stet, whose pages are experimental. It has only been tried in Chromium.

    stet run --watch    # serves it at http://127.0.0.1:8080, and needs Node 22.15 or later
    stet test
    stet prove
    stet release        # writes the site to site/dist

## The rules, and how they're checked

These are proved for every phone, of the calculations in site/src/rules. A proof covers the calls
that return, so it doesn't rule out an overflow. A test tries the heaviest phone that can be entered.

| Rule | What's proved | Where |
|-|-|-|
| Battery power equals the loads plus the losses. | It does to the nanowatt in each activity, and so does the energy over a day. | flow.stet, ledger.stet |
| A regulator sleeps only when everything below it is off. | It sleeps then and only then, and loses nothing while it does. | flow.stet |
| Each component has exactly one supply. | Every phone is one tree from the battery. That's checked on every edit and every file, and the check is proved to be enough. Moving a component changes its supply and nothing else. | phone.stet |
| No move is suggested outside the component's voltage range or the supply's current limit. | After a suggested move, the voltage is in range, and the new supply is within its limit in every activity. | suggestions.stet |
| A move overloads nothing else. | An allowed move takes no supply over its limit, or further over it. | moves.stet |
| Components are charged for just what the battery gives. | In each activity their costs add up to the battery's power, and the shares of each regulator's loss add up to that loss. Nothing pays while it's off, or for a regulator that doesn't feed it. | bill.stet |

These are only tested, against figures that were worked out by hand, or on generated phones:

- The size of a conversion loss, reading a curve, and that each supply carries what's wired to it.
- The proportions in which a loss is shared, and the averages over a day.
- The battery's life, the minutes that a move gains, and the regulators that it's said to let sleep.
- That each suggestion is its component's best move, and that none is missed.
- The voltages that a regulator can run from, and reordering the regulators when one is moved.
- All that's drawn, typed, dragged or saved. Figures are shown to three digits, so a sum on the
  screen may be out in its last.

## What the page decides

The brief leaves these open.

- A component draws the same current at any voltage in its range, so a lower voltage saves power.
- A curve is the conversion efficiency without the idle draw, which is added to it. It's straight
  between its points on a logarithmic axis, and level beyond them. A linear regulator burns the
  voltage that it drops, and needs 0.1 V to work. A sleeping regulator leaks nothing.
- A regulator's losses are shared by the power that each component takes through it, counting that
  component's losses further down.
- The battery holds its voltage until it's empty, and its life is its energy over the day's average
  power. The first activity takes whatever the others leave of 24 hours.
- Current limits apply in every activity, even one that has no minutes, and to the battery too.
- A move that breaks a limit is refused. A typed figure that does is kept and flagged, since several
  often have to change together.
- Only components' moves are suggested, one at a time, so a gain that needs two moves isn't found.
- A phone has up to 20 regulators, 48 components and 10 activities, with voltages of 0.3 to 12 V and
  currents of 1 µA to 10 A. Past 10 A, which is over any limit, a conversion loss stops growing.

## The code

site/src/rules has the calculations, with no page in them. workbench.stet and rewiring.stet have the
state, and diagram/, panel/ and tables/ have most of the views.

The page uses Stet's look, icons, data tables, tabs, menus, dialogs, toasts, tooltips, shortcuts,
file button and undo, and extra/sortable's dragging. It leaves out these:

- extra/tree_view and the lists of extra/sortable draw rows to reorder, and not wires that carry
  power or drops that have a price.
- extra/zoomable pans by dragging, which here rewires. The diagram scrolls, and on a phone it's an
  outline.
- extra/panes fills a window of fixed height, and this page scrolls past a panel that stays put.
- The combobox is for picking by typing, and a part has 21 supplies at most.
