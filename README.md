# Goats to Remove Goats

A puzzle in a web page. The garden is full of brambles, so you hire goats. The goats won't leave, so you hire a bossy goat. You can see where this is going. There are six gardens, and each has to be empty by the end of June.

It's written in Stet, whose pages are experimental. It needs Node 22.15 or later, and Chromium for some tests, and has only been tried in Chromium.

    stet run --watch    # serves it at http://127.0.0.1:8080
    stet test
    stet prove
    stet release        # writes the site to site/dist

## How to play

1. Pick a day on the calendar, and press **Book** on an animal's card. Choose how many come, and by which lane. Drag a delivery to move it.
2. Press a ⊕ on the map to hang a one-way gate, again to turn it around, and again to take it down. The first garden has none.
3. Press **Play**, or pick any day to see that morning. Press an animal to see what it sees.
4. Read the bill. There's a rosette for leaving nothing, one for doing so with no damage, and one for doing so within the budget.

Nothing is random, so a plan always plays out the same way. Plans and rosettes are kept in the browser.

## The rules that it keeps

These are proved for every garden and every plan.

- **Fear comes before food.** An animal with a threat in sight spends that turn fleeing, and a plant only loses a bite to an animal that has none in sight. What counts as a threat, what's in sight and where the animal runs are only tested. A cornered animal may flee by standing still. (`turn.stet`, `month.stet`)
- **Delivered equals present plus gone,** for every species at every moment. Delivered is counted from the calendar and the garden's residents, present from where the animals stand, and gone from their recorded departures. (`headcount.stet`, `month.stet`)
- **Rent is for exactly the days inside the fence.** Each animal has one line on the bill, at its card's rate, for the number of days on which it stood inside. The other charges and the total are only tested. (`bill.stet`, `stays.stet`)
- **No rosette is won while an animal or a bramble is left,** and one always is if none are. (`job.stet`)
- **Booking an animal adds one to a van and loses no other booking,** or else is refused and changes nothing. (`plan.stet`)

Nobody passes a gate the wrong way. That rule is checked on every step, and it's proved that no move gets past the check. That the routes always pass it is only tested.

The rest is only tested: chasing, eating and loafing, that each garden can be won with three rosettes, the diary and the advice, saving and undo, and everything that the page shows.

## Where the brief was silent

- Any part of a day inside the fence is a day's rent. Animals that are in a garden from the start count as delivered on June 1, and are charged from then.
- Nothing scares a dog, but it follows its quarry out of the garden, which is how a chain ends. A postie can be hired as bait for a stray one.
- A hunter keeps after a quarry that it has seen. A frightened animal runs three more steps after it loses sight of the threat, and one that reaches a lane never comes back.
- There's one van a day, with up to three of one species. Booking a different species on that day puts it in the next van that's free or already has that species.
- Gates hang only in the marked gaps, for the whole month. One bite of a rose or a lettuce costs its full price.

## The code

In site/src, rules/ has the simulation and its proofs, with no vars or views. `office.stet` holds the plan, and `playback.stet` the moment that's shown. art/ has the drawings, and ui/ the controls. The gardens are in `rules/order_book.stet`.

The page uses Stet's look, icons, data tables, dialogs, toasts, tabs, tooltips, shortcuts and undo. Two parts that might have fitted were left out:

- extra/sortable's lists, since moving a delivery mustn't shift the days in between. The calendar uses that package's `dragging` instead.
- extra/zoomable, since a chase is only readable with the whole map in view, and its double click would clash with turning a gate.
