# Goats to Remove Goats

A puzzle in a web page. The garden is full of brambles, so you hire goats. The goats won't leave, so you hire a bossy goat. You can see where this is going. There are nine gardens, and each has to be empty by the end of June.

It's written in Stet, whose pages are experimental. It needs Node 22.15 or later, and Chromium for some tests, and has only been tried in Chromium.

    stet run --watch    # serves it at http://127.0.0.1:8080
    stet test
    stet prove
    stet release        # writes the site to site/dist

## How to play

1. Pick a day on the calendar, and press **Book** on an animal's card. Choose how many come, and by which lane. Drag a booking to move it. Escape calls a drag off, and so does any change to the plan or the open garden, in any tab. Letting go then changes nothing.
2. Press a ⊕ on the map to hang a one-way gate, again to turn it around, and again to take it down. That always sets the gate that the month starts with, whichever day is showing. The first garden has none.
3. To change a gate later, book the gate fitter from his card, and choose the gap and its gate under the calendar.
4. Press **Play**, or pick any day to see that morning. Press an animal to see what it sees.
5. Read the bill. There's a rosette for leaving nothing, one for doing so with no damage, and one for doing so within the budget.

Nothing is random, so a plan always plays out the same way. Plans and rosettes are kept in the browser.

## The bill

The animals that came in one van share a line of rent, as in "Doris, Keith and Mabel the goats | June 1–9, 9 days at £2 each | £54". A line for one animal has no "each". Residents of one species are a load of their own, apart from any van on June 1, and different vans never share a line. Lines and names go in order of arrival, residents first. After the rent come the fitter's visits, the vans, the starting gates and the damage. Lingering guests are listed one by one.

**A load whose animals leave on different days has a line for each of those days.** One line would need one number of days, and rent is for exactly the days that each animal spent inside. Those that left on the same day still share a line, and the lines go by their first names' order of arrival.

## Head office

Its advice is about the first trouble that it finds: brambles, then guests, damage and the budget. Two rules find a gate at fault, and where one does, it never blames the timing or the lane. In both, a walk obeys the ground and the gates, and ignores plants and animals.

- **A guest is shut in** if it's the one that the advice is about, and it has no walk to a lane as the month ends: "A gate has Margaret the bossy goat shut in. Change it, or book the fitter."
- **The goats are shut out** if some came, and a bramble that's left has no walk from either entrance at any time from the last turn that had a goat inside until the month's end: "That leaves 3 brambles. A gate shuts the goats out." That counts every bramble that's left.

Both appear on June 30, with no "Go to" button. Head office doesn't try other plans, so it can still miss a cause. For instance, if the fitter opens a bed only after the goats have gone, it says that they were chased off too soon.

## The gate fitter

In a garden that allows gates, he can be booked for any day. A visit names one marked gap, and how to leave it: with a gate leading one way, the other way, or with none. He takes the only van, so a day has a delivery or a visit, never both. Booking him on a taken day uses the next empty one, or is refused if there's none, and booking an animal passes over his days.

On the day, he decides in this order:

1. If the gap is already as asked, the visit is wasted.
2. If a new gate would put more up at once than the garden allows, it's wasted.
3. Otherwise he does the work just before the first of that day's six turns that starts with no animal in the gap. If none does, it's wasted, and he doesn't come back.

A visit costs £10, wasted or not, which covers the van. Hanging a gate in an empty gap adds £5 each time, and nothing is refunded. A visit that will be wasted can still be booked and saved.

Animals go by the gates as they hang that turn, and know nothing of visits to come. Nobody sees the fitter, and he's in no headcount and on no rent.

A day's morning shows the gates for its first turn, so it already has his work unless he's kept waiting. Once he has changed a gap, a tag on the map says how it started. A new visit asks him to take a gate down, or if none is up, to hang one in the first gap.

He's drawn behind the animals' speech bubbles, and his own is above his gap's name. On a phone, the tag of a gap two rows up can still clip it, as at Nibbleton Hall.

### His three gardens

| Garden | What he's for | Why it can't be done without him |
|-|-|-|
| The Tea Rooms | Shutting a bed behind the goats | A starting gate shuts the goats out or in, and with none, they come back for the lettuces. |
| The Barracks | Releasing a penned resident, so no bossy goat is hired | Unpenned, she bites a rose at once. Penned, she can't leave. |
| Thrift Cottage | Moving the only gate | The gate that keeps the goose off the lettuces also keeps the goats from three brambles. |

**No plan without a visit wins three rosettes in these, by a search of all such plans.** It tries every choice of starting gates, and on each of the 30 days, no van or any species, number and lane. It gives a plan up only when a rose or lettuce is bitten, the gates shut an animal in or the goats out, the budget can't cover what's still needed, or a day changes nothing, since the plan would then do as well without that day. It played 67,509,081 days at the Tea Rooms, 93 at the Barracks and 124 at Thrift Cottage. That it never gives up a winner is only tested, on the first six gardens' winners.

    stet build tools/search/main.stet -o tmp/search
    tmp/search tea_rooms 30    # up to 30 deliveries: 105 minutes of CPU. Up to 5 takes 8.

Run that again if the Tea Rooms or the rules change. The tests search the other two. A plan with fewer visits than the built-in winner may still win: at Thrift Cottage, a few with exact timing take the gate down and never hang it again.

## The rules that it keeps

These are proved for every garden and every plan, with the gates as they hang at each turn. Where part of a rule is only tested, it says so.

### The animals

- **Fear comes before food.** An animal with a threat in sight spends that turn fleeing from all the threats that it sees, and a plant only loses a bite to an animal that sees none. How long a fright lasts once the threat is out of sight is only tested. (`conduct.stet`, `turn.stet`, `month.stet`)
- **A fleeing animal never stands still while a way out is open,** and never runs onto a square where it sees a threat. A way out is a walk to a lane that crosses no standing plant, and no square where it last saw a threat. (`flight.stet`, `routes.stet`)
- **It flees by the shortest of the safest ways out.** Best is a way that never comes nearer to a threat than the nearest is now, then one that keeps two squares off, then any. With no way out, it makes for the square furthest from the threats that it can reach. That's proved of each step. Since threats move too, it doesn't always get out in the end. (`flight.stet`, `routes.stet`)
- **Hedges, trees and sheds block the view, and nothing else does.** A square is in sight just if it's in range, and the line to it is clear of those. (`ground.stet`)
- **Nobody leaves of their own accord.** An animal only steps into a lane in a fright, or if it's a dog whose quarry has left. (`conduct.stet`)
- **Hunters go by their cards.** One that isn't fleeing picks the nearest quarry in sight, and starts no other chase. It takes a shortest way to get as near as it can. That it keeps after a quarry that's out of sight, and that a dog follows one out of the garden, are only tested. (`conduct.stet`, `pursuit.stet`)
- **An animal with nothing to flee or chase goes for the first food on its card that it can get to,** and only loafs if there's none. It bites such a plant if one is beside it, or steps toward one, or waits its turn behind an earlier animal of its kind on the same square. It never waits beside its food, or behind an animal that's on a chase. Each bite counts once. Which of the plants it picks, and where it loafs, are only tested. (`hunger.stet`, `conduct.stet`, `turn.stet`)
- **Delivered equals present plus gone,** for every species at every moment. Delivered is counted from the calendar and the garden's residents, present from where the animals stand, and gone from their recorded departures. That a van unloads by the lane that was booked is only tested. (`headcount.stet`, `month.stet`)
- **Every day has six turns,** including June 30. (`clock.stet`, `month.stet`)

### The gates

- **Nobody passes a gate the wrong way.** An animal moves one square a turn at most, and never onto a fence, hedge, tree, shed or standing plant. Only geese enter a pond. (`routes.stet`, `conduct.stet`, `turn.stet`)
- **A gate changes only by that day's visit, as booked, and never with an animal in its gap.** A gap never holds two gates, and a month that starts within the garden's limit stays within it. (`terms.stet`, `month.stet`)
- **The fitter decides by the three steps under "The gate fitter",** and does the work just before the first turn that he can. That the map and the diary show it at that turn is only tested. (`terms.stet`, `month.stet`)

### The bill and the rosettes

- **Rent is for exactly the days inside the fence.** Each animal is on just one line of the bill, at its card's rate, for the number of days on which it stood inside. A line's amount is its days, times its rate, times its number of animals. (`bill.stet`, `stays.stet`)
- **Two animals share a line just if they're of one species, were inside on the same days, and are both residents or both came by van.** There's one van a day, so no line mixes two vans. Lines, and the animals on each, are in order of arrival, residents first. The names and dates that are printed for them are only tested. (`bill.stet`, `parties.stet`, `month.stet`)
- **The total is the rent, plus the visits, the deliveries' vans, the starting gates and the bitten roses and lettuces,** each charged once at its price, and nothing else. It's the sum of the lines' amounts. Each visit has one line, with a gate's price added just if he hung one in an empty gap. (`bill.stet`)
- **No rosette is won while an animal or a bramble is left,** and the first always is if none are. The second is then won just if no rose or lettuce is bitten, and the third just if the total is within the budget. (`job.stet`)

### The advice

- **Where the two rules under "Head office" find a gate at fault, the advice is that rule's, dated June 30, with no day to go to.** Which guest it's about, that guest's name, and that a gate is blamed at no other time, are only tested. (`advice.stet`, `blame.stet`, `access.stet`)

### Plans and records

- **Booking an animal adds it to the first van that suits, and changes nothing else.** That's on the first day, from the one picked, that's empty or has that species. It's only refused if that van is full or there's no such day, and then nothing changes. Moving a delivery or a visit swaps just those two days. (`plan.stet`)
- **No day has both a delivery and a visit.** The fitter is offered the first empty day from the one picked, and setting a visit changes no other day and no starting gate. (`plan.stet`)
- **A saved plan is only used if its garden allows it.** Its starting gates are within the limit, and one to a gap. Its gates and visits are on marked gaps, and each gate points one of its gap's two ways. That those two ways lead to open ground is tested, for every gap in the nine gardens. (`plan.stet`, `job.stet`, `saved_game.stet`)
- **A garden's record is from 0 to 3 rosettes, and a worse result never lowers it.** Recording one garden's plan or rosettes changes no other's. (`saved_game.stet`)
- **No plan crashes the working out of a month,** short of running out of memory. That it ends, and that nothing else on the page crashes, is only tested. (`month.stet`)

### Where the proofs stop

They take the cards, the prices and the maps as given, and tests spell out the cards and prices. They cover rules/ and the advice about gates, and not the page, so these are only tested too:

- that the page hands the rules the right garden and plan, shows their answers, and records the rosettes that are won
- where a tap lands, that the controls stay put, dragging, undo, the diary and the rest of the advice
- the browser's storage, reading the saved text whether damaged or not, and that older saves play as they did
- that each garden can be won with three rosettes, and that the last three winners need each of their visits

Saved text is checked as it's read. No other rule rests on a check at run time.

## Where the brief was silent

- Any part of a day inside the fence is a day's rent. Animals that are in a garden from the start count as delivered on June 1, and are charged from then.
- Nothing scares a dog, but it follows its quarry out of the garden, which is how a chain ends. A postie can be hired as bait for a stray one.
- A hunter keeps after a quarry that it has seen. A frightened animal runs three more steps after it loses sight of the threat, and one that reaches a lane never comes back.
- There's one van a day, with up to three of one species. Booking a different species on that day puts it in the next van that's free or already has that species.
- A chase needn't end. Hunters can pin their quarry for the rest of the month, or run it back and forth, and all are charged rent. A hunter that's shut away from its quarry waits for it, and ignores food.
- Gates hang only in the marked gaps. A press within a gap's own square goes to the gate, even with an animal in it, though the keyboard can still pick the animal. Outside that square, a press anywhere in the box around an animal picks it, and one on the ground close by still goes to the gate.
- Picking a day or booking moves no control, since head office and the details under the calendar always keep room for their longest. The notice that a booking is refused can lie over the foot of the screen for five seconds.
- One bite of a rose or a lettuce costs its full price.
- A line of sight is followed a row or a column at a time. Where it runs exactly between two squares, both have to block it.
- Each garden has its own Undo, which lasts until the page is reloaded or another tab changes that garden's plan. A cleared or replaced plan is then gone.
- Tabs share the open garden, so opening one in any tab opens it in them all.
- Rosettes are recorded as the bill is opened. So if another tab improves the plan while a bill is open, the new rosettes show but aren't recorded until it's opened again.
- A saved plan that's damaged or not allowed counts as an empty one, and a saved count outside 0 to 3 as no rosettes. Neither touches the other entries. Of a garden that's listed twice, the last readable entry counts. If the saved text isn't a JSON object at all, every garden starts afresh, and the text is kept under `goats.unread`. The player is told of none of this.
- One bad gate or visit makes its whole plan bad: one on an unmarked gap, or leading a way that its gap doesn't. A plan that was saved before there was a fitter loads, plays and costs as it did.

## The code

In site/src, rules/ has the simulation and its proofs, with no vars or views. There, `conduct.stet`, `flight.stet`, `pursuit.stet` and `hunger.stet` say what an animal has to do, and `instinct.stet` works it out. Likewise `terms.stet` says what the fitter has to do, and `fitter.stet` works it out. `blame.stet` and `access.stet` do the same for whether a gate is at fault. Keep each pair apart, so that one slip can't change both. `office.stet` holds the plan, and `playback.stet` the moment that's shown. art/ has the drawings, and ui/ the controls. The gardens are in `rules/order_book.stet`. tools/search isn't part of the page.

The page uses Stet's look, icons, data tables, dialogs, toasts, tabs, tooltips, shortcuts and undo. Two parts that might have fitted were left out:

- extra/sortable's lists, since moving a delivery mustn't shift the days in between. The calendar uses that package's `dragging` instead.
- extra/zoomable, since a chase is only readable with the whole map in view, and its double click would clash with turning a gate.
