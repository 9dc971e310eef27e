# Reviews

## 2027-01-08, of 4028b8d

Three small bugs, all in the page. None was found in the animals' rules, the fitter or the bill.

### What I tried

- 4,500 random plans over the nine gardens, against a separate model of sight and fear, gates, visits, headcounts, the total and the rosettes. All agreed.
- In Chromium, 300 of those plans' bills: the names, dates, amounts, totals and lingering guests were right. So were the ticket's cases and the nine winners. With 90 animals, an edit takes under half a second.
- Dragging by mouse and by touch, double clicks, undo, edits during play, two tabs, damaged saves, full storage, and widths of 320, 390 and 1366.
- I read the search for plans without the fitter, but didn't run it again.

### Bugs, worst first

1. **Head office gives advice that can't work, for an animal that's penned.**
   - Input: at the Barracks, hang a starting gate at (4, 3) leading west. Book 2 goats on June 1 and a bossy goat on June 14, by the front lane, and pick June 30. Then add a goose on June 15 and a dog on June 16, and pick June 30 again.
   - Right: advice that's true. README.md says of Margaret, "Penned, she can't leave", so only a change to the gate will do. Penning her is the first step of this garden's winner, so players will get here.
   - Seen: "Margaret the bossy goat has no plans to leave. A goose would see to that", with a button, "Go to June 2". With the goose, it's "The goose didn’t shift Margaret the bossy goat. Try another day or the other lane." She stays with 1, 2 or 3 geese by either lane on each of the 28 free days.
2. **Escape doesn't call off a drag.**
   - Input: at Acacia Avenue, book a goat on June 1. Drag it across June 2 to June 9, press Escape, and let go.
   - Right: the goat stays on June 1. The project's own test says so: "a drag that's called off, or ends outside the calendar, changes nothing", in `ui/calendar.tests`.
   - Seen: the goat stays in hand, and is moved to June 9. Undo brings it back. That test moves the pointer only once, and such a drag changes nothing even without Escape.
3. **A bill can show rosettes as won that aren't recorded.**
   - Input: with nothing saved, open two tabs. In the first, press Skip to the bill. In the second, press Hint, and Replace my plan with a winner. In the first, press Next garden.
   - Right: Acacia Avenue has the three rosettes that its bill showed, since README.md says that rosettes are kept.
   - Seen: the open bill changes to "Nothing is left. Perfect.", with all three won, but Acacia Avenue has none, even after a reload. Opening its bill again records them.

### For the owner to decide

README.md names each of these, and each happens as it says.

- **Should a van-load that leaves on different days have one line?** The ticket asks for one, and the bill has one for each day of leaving. At Acacia Avenue, 3 goats on June 1 and a bossy goat on June 3 give "Doris and Mabel the goats" and "Keith the goat". The totals are right. It happened in 676 of the 4,500 plans.
- **Should a player be told that a save is damaged?** A plan with a van of 4 goats becomes an empty plan, and saved text that's cut short loses every plan and rosette. The page says nothing, though it does warn when storage is full.
- **Should a cleared or replaced plan outlast a reload?** Replace my plan with a winner asks no question, and after a reload there's no Undo.
- **Is a chase that never ends fair?** At Privet Lodge, book 3 goats on June 3 by the front lane, and 2 bossy goats on June 16 by the back. The goats end the month cornered, and all five are charged to June 30, for a total of £308.
- **May the gaps' tags cover things on a phone?** At Nibbleton Hall, start with (10, 3) leading east, have it taken down on June 2, and have (12, 5) hung leading south on June 4. At 390 wide, "start: east" covers the start of "Up she goes". In the Barracks' winner, "start: west" covers Margaret's head on June 14.

## 2027-01-08, of 31ee9b6

A second look, at what the review above left. Four more small bugs, all in the page, and none in the rules. The code hasn't changed, so its three bugs and its questions stand.

### What I tried

- 500 random plans against a separate model of each turn: escape routes, a fright's length, hunting, following a quarry out, the choice of food, loafing and the van's lane. All 238,952 moves agreed.
- In Chromium, 12 moments each of 90 of those plans. The diary, headcount, trails and counts of brambles and guests matched a native build's.
- The whole Tea Rooms search. It played 67,509,081 days and found no winner without a visit, as README.md says.
- Following head office's advice in all nine gardens, and the first garden's hint by every choice of lanes.
- The keyboard, shortcuts while a dialog is open, Back after another tab's edit, storage that's refused, dark mode, forced colors, a phone on its side, and repeated taps.

### Bugs, worst first

1. **Head office blames the timing for brambles that a gate shut away.** This is a different message from bug 1 above, and no animal is left.
   - Input: at Thrift Cottage, hang a starting gate at (4, 3) leading east. By the front lane, book a dog on June 1, a goat on June 2, a bossy goat on June 26, a goose on June 27 and a dog on June 29. Pick June 30.
   - Right: advice about the gate. README.md says that it "keeps the goats from three brambles", so no delay can help. That's this garden's whole puzzle.
   - Seen: "That leaves 3 brambles. The goats were chased off too soon." The diary has Doris on the trampoline on June 15, with nothing left that she can reach, and leaving on June 28. The Tea Rooms say the same of 4 brambles, with a starting gate leading south, a goat on June 1, and a bossy goat by the back lane on any day from June 17 to 29.
2. **On a narrow phone, a tap on an animal beside a gap changes the gate.**
   - Input: by touch at 360 by 800, open the Barracks, and press Hint, and Replace my plan with a winner. Tap the middle of Margaret, who is on the bench at (3, 3).
   - Right: the map shows what she sees, and the plan stays as it is. README.md gives the gate the press only "when an animal stands in a gap".
   - Seen: she isn't picked. The starting gate at (4, 3) is taken down and the plan is saved, so the £205 winner becomes a £331 loser. Undo brings it back. With an empty plan, the tap hangs a gate, at 320 wide too. At 375, 390 and 412, it picks her.
3. **On a phone, the calendar and the cards jump under the finger.**
   - Input: by touch at 390 by 800, book 2 goats on June 1 at Acacia Avenue, and pick June 14. Scroll until the bossy goat's Book is at the foot of the screen, and tap that spot twice, half a second apart.
   - Right: 2 bossy goats. The project's own test says "a card stays put when it's booked, so that it can be pressed again", in `app.tests`.
   - Seen: 1 bossy goat. The button moves up 29 pixels as the advice changes, and the second tap misses. It missed at 5 of the 10 scroll positions that I tried at 360 and 390 wide, with jumps of up to 52 pixels. Likewise, with June 14 picked and the map at the top of the screen, two taps on June 5 pick June 12.
4. **Undo during a drag makes the drop move another booking.**
   - Input: at Acacia Avenue, book a dog on June 9, and then a goat on June 1. Drag the goat over June 9, press Ctrl+Z, and let go.
   - Right: the goat's booking is undone, and the dog, which was never picked up, stays on June 9.
   - Seen: the goat is gone, and the dog is on June 1.

### For the owner to decide

- **Should a month that's won without opening the bill earn its rosettes?** With a winning plan, move the slider to the end. The button says Replay and head office says "Send the bill", but nothing is recorded until the bill is opened.
- **Should tabs share the open garden?** README.md says that they do. With Acacia Avenue on June 20 in one tab, opening the Vicarage in another turns the first to the Vicarage on June 20, with no notice. The next booking there goes to the Vicarage. No plan is lost.
