# Reviews

## 2027-01-09, at c7f5bf6

One bug was found, in the estimates. None was found in round speeds, orders, saving or backups.

I tried these in the built site, in Chromium:

- The cases for round speeds, and steps of 50 and 100. Odd numbers, dates and material names, a German browser, double clicks, and a past edge's fields from 320 px up.
- 187 random sessions of logging, ordering, changing the step, Undo and Redo. The offers matched a search of every round speed, and each page was the same after a reload. 120 logs with extreme numbers drew without a panic.
- Restoring a backup and undoing that, an old backup, a backup and a saved log that were cut short, two tabs, and coming Back to a tab after another had saved.
- 400 edges with about 40,000 jobs, which opened in under a second, and 60 tools of 100 edges, which took 7 s.

Outside the browser, I ran the rules on some 14,000 generated logs: shuffled, nudged, with a good edge added, or with a batch before the last job.

Below, each tool is carbide on general work, the edge in the machine is fresh, and edges wore out unless it says otherwise.

### Bug: after parts with a short finishing pass, it runs three times any edge's life, with no warning

**Input.** Each part is a roughing cut of 4140, 2 minutes at 200, and then a finishing pass, 0.25 minutes at 250. The cuts are logged in the order that they were made, and wear is found when a part is done. Thirty edges wore out after 14, 15, 16, 16, 17 and 18 parts, five times over. So none cut for over 40.5 minutes in all. Then ask about a part of 100 minutes at 200, and order 50 parts of 2 minutes at 200.

**Right answer.** The part is too much for one edge, and the order needs changes. By the handbook's n, which README.md says is followed when one material's split can't be settled, a typical life at 200 is about 42 minutes. At the very least, a go-ahead needs the line "No edge has cut this much 4140", since the part is over twice the length of cut that any edge made.

**What it did.** "Run it", and "About 4 edges in 100 would be worn out". It adds that "the limit is cautious", and has no "No edge has cut this much" line. Taylor's n is 0.05, the typical life is 419 minutes, and "Change after" is 128. The order says "This edge finishes the order, with no change", also without the line. With 12 such edges, "Change after" is already 72, and with 60 it's 193.

**A shorter input.** Thirty edges cut 28, 30, 32, 32, 34 and 36 minutes at 200, five times over, each followed by 1 minute at 220. A part of 100 minutes at 200 gets "Run it" and "Under 1 edge in 100", with no note of any kind. The chart says "10% faster costs 100% of the life". "Change after" is 152, though with 18 such edges it's 30. README.md admits that such a batch may be overrated, but it also says that a go-ahead for more than any edge has cut says so.

### For the owner to decide

README.md didn't name the first two before this review. It did name the rest.

1. **A steady material hides an erratic one's risk.** Ten edges lasted 8, 10, 12, 15, 20, 20, 27, 33, 40 and 50 minutes in a casting at 150. Alone, they make a 12-minute part too much for one edge. Add 60 edges that lasted 28 to 36 minutes in 4140, and a 12.5-minute part of the casting gets "Run it" and "About 3 edges in 100", though 3 of its 10 didn't last that long. Should each material have its own scatter, or a warning?
2. **A slower speed is always taken to be gentler,** even where the log says otherwise, as with a built-up edge. Eighteen edges lasted 28 to 36 minutes at 200, and three lasted 14, 15 and 16 at 150. A part of 22 minutes at 150 gets "Run it" with no warning, and one of 20 minutes at 200 is "Too much for one edge". Should the page say when the log disputes the curve?
3. **A short last job in another material makes the batch look harmless.** Take the shorter input above, but end each edge with 0.5 minutes of 304. The page says that an edge "is good for 106" parts of 2 minutes, where none made more than 18. The "No edge has cut this much" line does come here, but only once the next part would pass the record, and not beside that count.
4. **One edge can do the same.** Thirty edges cut 16 minutes of 4140 and then 7.5 to 16.5 of 304, and one more wore out on 20 minutes of 4140. A 40-minute part of 304 gets "Run it" and "About 1 edge in 100", with the line.
5. **A speed that breaks every edge can get "Run it".** Six edges lasted 28 to 36 minutes at 200, one was still good after 0.5 minutes at 270, and six broke after 3 minutes at 270. A 4-minute part at 270 gets "Run it". The note says that 6 of 13 broke early, but not that all six were at that speed.
6. **Until an edge wears out, one flawed insert sets the curve.** Ten edges were still good after 30 minutes, and one broke after 0.5. A 20-minute part is "Too much for one edge", and "Change after" is 12. This would hurt a shop that always changes early.
7. **A good edge that lasted long can turn a go-ahead into a stop.** Beside six that lasted 28 to 36 minutes, one that was still good at 100 makes a 25-minute part "Too much for one edge". SPEC.md says that such an edge shows only that it lasts at least that long.
8. **Changing the unit converts nothing.** The cheapest speed goes from 228 m/min to 228 ft/min. The form does warn of it.
9. **A saved log that can't be read can't be downloaded.** The first change replaces it and ends the warning, and only the browser's developer tools can then reach the old text.
