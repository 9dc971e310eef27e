# Goats to Remove Goats

This is a puzzle in a web page, for anyone who likes comic logic. The garden is full of brambles, so you hire goats. The goats won't leave, so you hire a bossy goat. You can see where this is going.

There are nine gardens, and each has to be empty by the end of June. You book deliveries on a calendar, watch the month play out, and read the bill. Nothing is random, so a plan always plays out the same way.

## Win the first garden

You need Stet, whose pages are experimental, and Node 22.15 or later. The game has only been tried in Chromium. Run this in the project's folder:

    stet run --watch

Open http://127.0.0.1:8080. A first visit shows Acacia Avenue on June 1, with 16 brambles and a budget of £175.

1. Press **Book** on the Goat card, and then **2** under the calendar. Two goats will come on June 1 and eat the brambles.
2. Press **13** on the calendar, and then **Book** on the Bossy goat card. She will chase the goats out.
3. Press **Book** on the Goose card. June 13 is taken, so he comes on June 14, and chases her out.
4. Press **Book** on the Dog card, and then **Back** under the calendar. He comes on June 15, and runs out after the goose.
5. Press **Play** to watch the rest of the month, or **Skip to the bill**.

The bill is headed "Nothing is left. Perfect.", and you win all three rosettes.

| Item | Detail | Amount |
|-|-|-|
| Doris and Keith the goats | June 1–14, 14 days at £2 each | £56 |
| Margaret the bossy goat | June 13–15, 3 days at £4 | £12 |
| Attila the goose | June 14–16, 3 days at £6 | £18 |
| Biscuit the dog | June 15–17, 3 days at £9 | £27 |
| Trips by van | 4 at £10 | £40 |
| Total | | £153 |

Press **Next garden** to go on. Pick any day to see that morning, press an animal to see what it sees, and press **Hint** if you're stuck. The later gardens add one-way gates, and a fitter who can change them.

## What is proved, and what is only tested

**The main rules are proved for every garden and every plan.** They cover how animals flee, chase and eat, the headcount, the gates and the fitter, the bill, the rosettes, the advice when a gate is at fault, and what booking or saving does to a plan. Each section below says just what is proved, and what is left to tests. The proofs take the cards, the prices and the maps as given, and tests spell out the cards and prices.

**The page is only tested.** So no proof says that it hands the rules the right garden and plan, shows their answers, or records the rosettes. Presses, dragging, undo, the diary, the layout, the rest of the advice and reading the saved text are only tested too, and so is that each garden can be won with three rosettes.

Saved text is checked as it's read. No other rule rests on a check at run time.

## The rules in detail

### The month and the animals

A garden's residents count as delivered on June 1, and are charged from then. Nothing scares a dog, so a chain ends when he follows his quarry out, and a postie can be hired as bait for a stray one. An animal that reaches a lane never comes back.

A chase needn't end. Hunters can pin their quarry for the rest of the month, or run it back and forth, and all are charged rent. A hunter that's shut away from its quarry waits for it, and ignores food.

These are proved:

- **Every day has six turns,** including June 30.
- **Delivered equals present plus gone,** for every species at every moment. Delivered is counted from the calendar and the residents, present from where the animals stand, and gone from their recorded departures.
- **An animal moves one square a turn at most,** and never onto a fence, hedge, tree, shed or standing plant. Only geese enter a pond.
- **Hedges, trees and sheds block the view, and nothing else does.** A square is in sight just if it's in range, and the line to it, followed a row or a column at a time, is clear of those. Where the line runs exactly between two squares, both have to block it.
- **Fear comes before food.** An animal with a threat in sight spends that turn fleeing from all the threats that it sees, and a plant only loses a bite to an animal that sees none.
- **A fleeing animal never stands still while a way out is open,** and never runs onto a square where it sees a threat. A way out is a walk to a lane that crosses no standing plant, and no square where it last saw a threat.
- **At each step, it takes the shortest of the safest ways out.** Best is a way that never comes nearer to a threat than the nearest is now, then one that keeps two squares off, then any. With no way out, it makes for the square furthest from the threats that it can reach. Since threats move too, it doesn't always get out in the end.
- **Nobody leaves of their own accord.** An animal only steps into a lane in a fright, or if it's a dog whose quarry has left.
- **Hunters go by their cards.** One that isn't fleeing picks the nearest quarry in sight, and starts no other chase. It takes a shortest way to get as near as it can.
- **An animal with nothing to flee or chase goes for the first food on its card that it can get to,** and only loafs if there's none. It bites such a plant if one is beside it, or steps toward one, or waits its turn behind an earlier animal of its kind on the same square. It never waits beside its food, or behind an animal that's on a chase. Each bite counts once.
- **No plan crashes the working out of a month,** short of running out of memory.

The rest is only tested. A van unloads by the booked lane, a fright lasts three steps after the threat is out of sight, and a hunter keeps after a quarry that it has seen. No proof says that a dog follows one out, which plant an animal picks, where it loafs, that the working out ends, or that nothing else on the page crashes.

### Booking

There's one van a day, which brings either up to three of one species, or the fitter. Drag a booking to move it. Escape calls a drag off, and so does any change to the plan or the open garden, in any tab. Letting go then changes nothing.

These are proved:

- **No day has both a delivery and a visit.**
- **Booking an animal adds it to the first van that suits, and changes nothing else.** That's on the first day, from the one picked, that's empty or has that species. It's only refused if that van is full or there's no such day, and then nothing changes.
- **The fitter is offered the first empty day from the one picked,** and is refused if there's none. Setting a visit changes no other day and no starting gate.
- **Moving a delivery or a visit swaps just those two days.**

### Gates and the fitter

Gates hang only in the gaps that are marked ⊕. Press one to hang a gate, again to turn it around, and again to take it down. That always sets the gate that the month starts with, whichever day is showing.

To change a gate later, book the fitter from his card, which every garden with gaps has. Under the calendar, choose one gap, and how he's to leave it: with a gate leading one way, the other way, or with none. A new visit asks him to take a gate down, or if none is up, to hang one in the first gap. A visit that will be wasted can still be booked and saved.

These are proved:

- **Nobody passes a gate the wrong way,** going by the gates as they hang that turn.
- **The fitter decides in this order.** If the gap is already as asked, the visit is wasted. If a new gate would put more up at once than the garden allows, it's wasted. Otherwise he does the work just before the day's first turn that starts with no animal in the gap. If none does, it's wasted, and he doesn't come back.
- **A gate changes only by that day's visit, as booked, and never with an animal in its gap.** A gap never holds two gates, and a month that starts within the garden's limit stays within it.

The rest is only tested. Animals neither see the fitter nor know of visits to come, and he's in no headcount and on no rent. The map and the diary show his work at the turn that he does it, so a day's morning already has it unless he's kept waiting. Once he has changed a gap, a tag says how it started.

The last three gardens need him for three rosettes, and each of their built-in winners needs all of its visits.

| Garden | What he does | Why it can't be done without him |
|-|-|-|
| The Tea Rooms | He shuts a bed behind the goats. | A starting gate shuts the goats out or in, and with none, they come back for the lettuces. |
| The Barracks | He releases a penned resident, so no bossy goat is hired. | Unpenned, she bites a rose at once. Penned, she can't leave. |
| Thrift Cottage | He moves the only gate. | The gate that keeps the goose off the lettuces also keeps the goats from three brambles. |

That rests on a search, described under "The code", and not on a proof. Another plan may win with fewer visits: at Thrift Cottage, a few with exact timing take the gate down and never hang it again.

### The bill and the rosettes

The bill lists the rent, the fitter's visits, the vans, the starting gates and the damage, in that order, and then the lingering guests one by one. A line of rent for one animal has no "each". That, and the names and dates that are printed, are only tested.

These are proved:

- **Rent is for exactly the days inside the fence,** where any part of a day counts as a day. Each animal is on just one line, at its card's rate. A line's amount is its days, times its rate, times its number of animals.
- **Two animals share a line just if they're of one species, were inside on the same days, and are both residents or both came by van.** So no line mixes two vans, and a load whose animals leave on different days has a line for each of those days. Lines, and the animals on each, are in order of arrival, residents first.
- **Each visit has one line, of £10, wasted or not,** which covers its van. It's £5 more just if he hung a gate in an empty gap, and nothing is refunded.
- **The total is the rent, plus the visits, the deliveries' vans, the starting gates and the bitten roses and lettuces,** each charged once at its price, and nothing else. One bite costs a plant's full price. The total is also the sum of the lines' amounts.
- **No rosette is won while an animal or a bramble is left,** and the first always is if none are. The second is then won just if no rose or lettuce is bitten, and the third just if the total is within the budget.

### Head office

Its advice is about the first trouble that it finds: brambles, then guests, damage and the budget.

It's proved that in these two cases the advice blames a gate, and is dated June 30, with no day to go to. In both, a walk obeys the ground and the gates, and ignores plants and animals.

- **The goats are shut out** if some came, and a bramble that's left has no walk from either entrance at any time from the last turn that had a goat inside until the month's end. The advice counts every bramble that's left, as in "That leaves 3 brambles. A gate shuts the goats out."
- **A guest is shut in** if it's the one that the advice is about, and it has no walk to a lane as the month ends. The advice is then like "A gate has Margaret the bossy goat shut in. Change it, or book the fitter."

Which guest it's about, that guest's name, and that a gate is blamed at no other time, are only tested. Head office doesn't try other plans, so it can miss a cause. If the fitter opens a bed only after the goats have gone, it says that they were chased off too soon.

### The saved game

Plans and rosettes are kept in the browser, and all tabs share them and the open garden. Each garden has its own Undo, which lasts until the page is reloaded or another tab changes that garden's plan. A cleared or replaced plan is then gone.

Rosettes are recorded as the bill is opened. So if another tab improves the plan while a bill is open, the new rosettes show but aren't recorded until it's opened again.

These are proved:

- **A saved plan is only used if its garden allows all of it.** Its starting gates are within the limit, and one to a gap. Its gates and visits are on marked gaps, and each gate leads one of its gap's two ways.
- **A garden keeps from 0 to 3 rosettes, and a worse result never lowers that.** Recording one garden's plan or rosettes changes no other's.

The rest is only tested. Both ways of every gap lead to open ground. An older save, which lists no visits, plays and costs as it did. A saved plan that's damaged or not allowed counts as an empty one, and a count outside 0 to 3 as no rosettes, and neither touches the other entries. Of a garden that's listed twice, the last readable entry counts. If the text isn't a JSON object at all, every garden starts afresh, and the text is kept under `goats.unread`. The player is told of none of this.

### Presses and layout

- A press within a gap's own square goes to the gate, even with an animal in it, though the keyboard can still pick the animal. Outside that square, a press anywhere in the box around an animal picks it, and one on the ground close by still goes to the gate.
- Picking a day or booking moves no control, since head office and the details under the calendar keep room for their longest. Much larger text could outgrow the room under the calendar. The notice that a booking is refused can lie over the foot of the screen for five seconds.
- The fitter is drawn behind the animals' speech bubbles, and his own is above his gap's name. On a phone, the tag of a gap two rows up can still clip it, as at Nibbleton Hall.

## The code

    stet test       # some tests need Chromium
    stet prove
    stet release    # writes the site to site/dist

In site/src, `office.stet` holds the plan, its month and its bill, and `playback.stet` the moment that's shown. art/ has the drawings, and ui/ the controls, where `presses.stet` decides what a press on the map does. rules/ has the simulation and its proofs, with no vars or views, and the gardens are in its `order_book.stet`. A *job* is a garden with its client, budget and winner.

In rules/, what is required is kept apart from how it's worked out, so that one slip can't change both. Don't merge them, or a test's own model with the code that it checks.

| Subject | What is required | How it's worked out |
|-|-|-|
| The animals | `conduct.stet`, `flight.stet`, `pursuit.stet`, `hunger.stet` | `instinct.stet` |
| The fitter | `terms.stet` | `fitter.stet` |
| The bill | `dues.stet` | `bill.stet`, with its lemmas in `audit.stet` |
| A gate at fault | `blame.stet` | `access.stet` |

Tests sit beside their code, or are named for their subject, as `ui/drags.tests` and `ui/steadiness.tests` are. They share page steps in `steps.tests` and plans in `rules/samples.tests`, and write plans with `rules/shorthand.stet`. Before you add a control or a message, see how room is kept for it in `ui/docket.css`, and at `longest_advice` in `advice.stet`.

### The search

tools/search isn't part of the page. It looks for a plan that wins three rosettes with no visit. It tries every choice of starting gates, and on each day, no van or any species, number and lane. It gives a plan up only when a rose or lettuce is bitten, the gates shut an animal in or the goats out, the budget can't cover what's still needed, or a day changes nothing, since the plan would do as well without that day. That it never gives up a winner is only tested, on the first six gardens' winners.

The tests search the Barracks and Thrift Cottage. Run it again for the Tea Rooms if that garden or the rules change:

    stet build tools/search/main.stet -o tmp/search
    tmp/search tea_rooms 30    # up to 30 deliveries: 105 minutes of CPU. Up to 5 takes 8.

### Stet's parts

The page uses Stet's look, icons, data tables, dialogs, toasts, tabs, tooltips, shortcuts and undo. It leaves out two parts that might have fitted:

- It doesn't use extra/sortable's lists, since moving a delivery mustn't shift the days in between. The calendar uses that package's `dragging` instead.
- It doesn't use extra/zoomable, since a chase is only readable with the whole map in view, and its double click would clash with turning a gate.
