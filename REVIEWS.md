# Reviews

## 2027-01-08, of 4028b8d

Three small bugs, all in the page. None was found in the animals' rules, the fitter or the bill.

### What I tried

- 4,500 random plans over the nine gardens, against a separate model of sight and fear, gates, visits, headcounts, the total and the rosettes. All agreed.
- In Chromium, 300 of those plans' bills: the names, dates, amounts, totals and lingering guests were right. So were the ticket's cases and the nine winners. With 90 animals, an edit takes under half a second.
- Dragging by mouse and by touch, double clicks, undo, edits during play, two tabs, damaged saves, full storage, and widths of 320, 390 and 1366.
- I read the search for plans without the fitter, but didn't run it again.

### Bugs, worst first

1. **Head office gives advice that can't work, for an animal that's penned.**
   - Input: at the Barracks, hang a starting gate at (4, 3) leading west. Book 2 goats on June 1 and a bossy goat on June 14, by the front lane, and pick June 30. Then add a goose on June 15 and a dog on June 16, and pick June 30 again.
   - Right: advice that's true. README.md says of Margaret, "Penned, she can't leave", so only a change to the gate will do. Penning her is the first step of this garden's winner, so players will get here.
   - Seen: "Margaret the bossy goat has no plans to leave. A goose would see to that", with a button, "Go to June 2". With the goose, it's "The goose didn’t shift Margaret the bossy goat. Try another day or the other lane." She stays with 1, 2 or 3 geese by either lane on each of the 28 free days.
2. **Escape doesn't call off a drag.**
   - Input: at Acacia Avenue, book a goat on June 1. Drag it across June 2 to June 9, press Escape, and let go.
   - Right: the goat stays on June 1. The project's own test says so: "a drag that's called off, or ends outside the calendar, changes nothing", in `ui/calendar.tests`.
   - Seen: the goat stays in hand, and is moved to June 9. Undo brings it back. That test moves the pointer only once, and such a drag changes nothing even without Escape.
3. **A bill can show rosettes as won that aren't recorded.**
   - Input: with nothing saved, open two tabs. In the first, press Skip to the bill. In the second, press Hint, and Replace my plan with a winner. In the first, press Next garden.
   - Right: Acacia Avenue has the three rosettes that its bill showed, since README.md says that rosettes are kept.
   - Seen: the open bill changes to "Nothing is left. Perfect.", with all three won, but Acacia Avenue has none, even after a reload. Opening its bill again records them.

### For the owner to decide

README.md names each of these, and each happens as it says.

- **Should a van-load that leaves on different days have one line?** The ticket asks for one, and the bill has one for each day of leaving. At Acacia Avenue, 3 goats on June 1 and a bossy goat on June 3 give "Doris and Mabel the goats" and "Keith the goat". The totals are right. It happened in 676 of the 4,500 plans.
- **Should a player be told that a save is damaged?** A plan with a van of 4 goats becomes an empty plan, and saved text that's cut short loses every plan and rosette. The page says nothing, though it does warn when storage is full.
- **Should a cleared or replaced plan outlast a reload?** Replace my plan with a winner asks no question, and after a reload there's no Undo.
- **Is a chase that never ends fair?** At Privet Lodge, book 3 goats on June 3 by the front lane, and 2 bossy goats on June 16 by the back. The goats end the month cornered, and all five are charged to June 30, for a total of £308.
- **May the gaps' tags cover things on a phone?** At Nibbleton Hall, start with (10, 3) leading east, have it taken down on June 2, and have (12, 5) hung leading south on June 4. At 390 wide, "start: east" covers the start of "Up she goes". In the Barracks' winner, "start: west" covers Margaret's head on June 14.
