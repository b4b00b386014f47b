# Reviews

Each review tells of the code as it was then. Since these two, their three bugs and cases 1, 3 and 12 have been dealt with: advice that edges don't bear out now has a warning, though its figures are the same. README.md gives the other cases as limits.

## 2027-01-09, at c7f5bf6

One bug was found, in the estimates. None was found in round speeds, orders, saving or backups.

I tried these in the built site, in Chromium:

- The cases for round speeds, and steps of 50 and 100. Odd numbers, dates and material names, a German browser, double clicks, and a past edge's fields from 320 px up.
- 187 random sessions of logging, ordering, changing the step, Undo and Redo. The offers matched a search of every round speed, and each page was the same after a reload. 120 logs with extreme numbers drew without a panic.
- Restoring a backup and undoing that, an old backup, a backup and a saved log that were cut short, two tabs, and coming Back to a tab after another had saved.
- 400 edges with about 40,000 jobs, which opened in under a second, and 60 tools of 100 edges, which took 7 s.

Outside the browser, I ran the rules on some 14,000 generated logs: shuffled, nudged, with a good edge added, or with a batch before the last job.

Below, each tool is carbide on general work, the edge in the machine is fresh, and edges wore out unless it says otherwise.

### Bug: after parts with a short finishing pass, it runs three times any edge's life, with no warning

**Input.** Each part is a roughing cut of 4140, 2 minutes at 200, and then a finishing pass, 0.25 minutes at 250. The cuts are logged in the order that they were made, and wear is found when a part is done. Thirty edges wore out after 14, 15, 16, 16, 17 and 18 parts, five times over. So none cut for over 40.5 minutes in all. Then ask about a part of 100 minutes at 200, and order 50 parts of 2 minutes at 200.

**Right answer.** The part is too much for one edge, and the order needs changes. By the handbook's n, which README.md says is followed when one material's split can't be settled, a typical life at 200 is about 42 minutes. At the very least, a go-ahead needs the line "No edge has cut this much 4140", since the part is over twice the length of cut that any edge made.

**What it did.** "Run it", and "About 4 edges in 100 would be worn out". It adds that "the limit is cautious", and has no "No edge has cut this much" line. Taylor's n is 0.05, the typical life is 419 minutes, and "Change after" is 128. The order says "This edge finishes the order, with no change", also without the line. With 12 such edges, "Change after" is already 72, and with 60 it's 193.

**A shorter input.** Thirty edges cut 28, 30, 32, 32, 34 and 36 minutes at 200, five times over, each followed by 1 minute at 220. A part of 100 minutes at 200 gets "Run it" and "Under 1 edge in 100", with no note of any kind. The chart says "10% faster costs 100% of the life". "Change after" is 152, though with 18 such edges it's 30. README.md admits that such a batch may be overrated, but it also says that a go-ahead for more than any edge has cut says so.

### For the owner to decide

README.md didn't name the first two before this review. It did name the rest.

1. **A steady material hides an erratic one's risk.** Ten edges lasted 8, 10, 12, 15, 20, 20, 27, 33, 40 and 50 minutes in a casting at 150. Alone, they make a 12-minute part too much for one edge. Add 60 edges that lasted 28 to 36 minutes in 4140, and a 12.5-minute part of the casting gets "Run it" and "About 3 edges in 100", though 3 of its 10 didn't last that long. Should each material have its own scatter, or a warning?
2. **A slower speed is always taken to be gentler,** even where the log says otherwise, as with a built-up edge. Eighteen edges lasted 28 to 36 minutes at 200, and three lasted 14, 15 and 16 at 150. A part of 22 minutes at 150 gets "Run it" with no warning, and one of 20 minutes at 200 is "Too much for one edge". Should the page say when the log disputes the curve?
3. **A short last job in another material makes the batch look harmless.** Take the shorter input above, but end each edge with 0.5 minutes of 304. The page says that an edge "is good for 106" parts of 2 minutes, where none made more than 18. The "No edge has cut this much" line does come here, but only once the next part would pass the record, and not beside that count.
4. **One edge can do the same.** Thirty edges cut 16 minutes of 4140 and then 7.5 to 16.5 of 304, and one more wore out on 20 minutes of 4140. A 40-minute part of 304 gets "Run it" and "About 1 edge in 100", with the line.
5. **A speed that breaks every edge can get "Run it".** Six edges lasted 28 to 36 minutes at 200, one was still good after 0.5 minutes at 270, and six broke after 3 minutes at 270. A 4-minute part at 270 gets "Run it". The note says that 6 of 13 broke early, but not that all six were at that speed.
6. **Until an edge wears out, one flawed insert sets the curve.** Ten edges were still good after 30 minutes, and one broke after 0.5. A 20-minute part is "Too much for one edge", and "Change after" is 12. This would hurt a shop that always changes early.
7. **A good edge that lasted long can turn a go-ahead into a stop.** Beside six that lasted 28 to 36 minutes, one that was still good at 100 makes a 25-minute part "Too much for one edge". SPEC.md says that such an edge shows only that it lasts at least that long.
8. **Changing the unit converts nothing.** The cheapest speed goes from 228 m/min to 228 ft/min. The form does warn of it.
9. **A saved log that can't be read can't be downloaded.** The first change replaces it and ends the warning, and only the browser's developer tools can then reach the old text.

## 2027-01-09, at 9cba44b

A second review of the same code, which looked where the first didn't. It found two more bugs: one in the estimates, and one in how long they take. The bug and the cases above are still open.

I tried these in the built site, in Chromium, and they were sound:

- Killing the browser just after a save, a 5 MB log that fills the storage, and correcting an edge of 3,000 jobs.
- Searching and sorting the table, the material's suggestions by keyboard, dropping a row beside a mistyped one, and pressing Escape over and over.
- Five more languages, each in another time zone, markup and control characters in names and notes, and a phone in dark mode.

Outside the browser, I ran the rules on some 20,000 logs that were made from known curves. I also ran 320 shops that do as the page says for 50 edges each, most of them moving to its cheapest speed. About 2, 7 and 18 edges in 100 wore out there, at the settings of 2%, 10% and 25%.

As above, each tool is carbide on general work, the edge in the machine is fresh, and edges wore out unless it says otherwise.

### Bug 1: if some edges wear out at the end of a batch, it runs the next job for three times any edge's life, with no warning

**Input.** Every edge cuts six 2-minute parts of 4140 at 250. If it's still good, it goes on to 2-minute parts of 4140 at 200. Wear is found when a part is done. Log six edges that wore out after 0, 0, 0, 1, 2 and 3 parts at 200, five times over. So none cut for over 18 minutes in all, or over 6 at 200. Then ask about a part of 60 minutes at 200, and order 35 parts of 2 minutes at 200.

**Right answer.** The part is too much for one edge, and the order needs changes. By the handbook's n, these edges did the work of 29 to 35 minutes at 200. After the first twelve of them, the page agrees: a typical life is 32, and "Change after" is 24. At the very least, a go-ahead needs the line "No edge has cut this much 4140".

**What it did.** "Run it", and "Under 1 edge in 100", with no note of any kind. The order says "This edge finishes the order, with no change", also with no note. "Change after" at 200 climbs as the same six edges repeat: it's 21, 24, 31, 45 and 72 after 6, 12, 18, 24 and 30 edges. Without the edges that wore out soonest, it's 21.

**Other inputs.**

- With 304 as the second job, a 2-minute part of it gets "This edge is good for 42 such parts" and no note, where no edge made more than 3. The 60-minute part gets "Run it", with the line.
- With three jobs, it can be the first that's overrated. Thirty edges cut 4140 for 42 minutes at 170, for 4 at 220, and then for 0, 0, 2, 4, 4, 6, 8, 8, 10 and 14 at 200, three times over. None cut for over 60 minutes. A 300-minute part at 170 gets "Run it", with no note.
- It doesn't take a repeating log. Outside the browser, I drew 40 shops of 100 edges with the first input's jobs, from lives that follow the handbook's n and scatter by 15%. The right "Change after" at 200 was 26. It was over 48 in 15 shops, and reached 157. With wear found to the quarter minute, it stayed under 38.

This differs from the open bug above, since no pass ends every part, and the last job here is the slower one. README.md admits that the page may promise far more "if even one edge cut just one of the jobs". But it also says that a go-ahead for more than any edge has cut says so, and the help says that such edges end the guessing.

### Bug 2: with many materials, the page freezes for a minute or more each time that it's opened or an edge is changed

**Input.** One tool has 100 materials, M0 to M99, and 200 edges. Edge i cut 15 minutes of M(i mod 100), and then 11 + (i mod 9) minutes of the next material, all at 200. That's a lot of names, but README.md and the help ask for a new one whenever the feed, depth or coolant differs.

**Right answer.** A few seconds. The log has only 400 jobs, and the same rules fit it in 5 s outside the browser. README.md gives 3 s for 100 materials there, and says only that the page is slower.

**What it did.** The page took 72 s to open, and froze for another 72 s at "Start a fresh edge". The same pattern took 11 s to open with 60 materials, and 3 minutes with 130.

### For the owner to decide

README.md didn't name 10 to 13.

10. **Recent edges count no more than old ones.** Sixty edges lasted 28 to 36 minutes at 200, and the latest five lasted 14 to 16, as with a bad box of inserts. A 20-minute part gets "Run it" and "About 3 edges in 100", with no note. Should the page say when its last few edges all fell short?
11. **One mistyped speed becomes the recommendation.** To the ticket's twelve edges, add one that wore out after 30 minutes at 2000, for 200. The chart says "Cheapest at 2,000 m/min", which "saves 61%", and a 0.2-minute part at 2000 gets "Run it". The only note says that the limit is cautious. Should the page query a speed that's far from all the others?
12. **Restoring a backup moves every other tab to the first tool,** even if the backup is the same log. A tab that was on "Drill" went to "Rougher" with no notice, and its half-typed past edge was gone. Its next part could be logged on the wrong tool.
13. **An unreadable log that's over half the storage stops all saving.** With one of 3 MB, or about 49,000 jobs, every change got "The log couldn't be saved", and so did restoring a backup. Nothing on the page clears it. README.md says that the next change is saved in its place, as it was at 2 MB.
14. **A flawed insert in one material can stop work in another.** Six edges lasted 28 to 36 minutes in 4140, and five were still good after 100 minutes in 6061. One more breaks after 1 minute in 6061. No edge has worn out there, so that's a whole life. "Change after" for 4140 falls from 27 to 6.6, and a 10-minute part of it is "Too much for one edge".
15. **A job far outside the logged speeds is trusted once it's on the edge.** With the ticket's twelve edges, which ran at 170 to 270, log 600 minutes at 60. A 10-minute part at 200 gets "Run it" and "Under 1 edge in 100", with no note. Should that be "Can't say yet"?
