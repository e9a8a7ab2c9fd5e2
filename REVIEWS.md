# Reviews

## 2027-01-09, of 90851c1
I read the server, the claims and the page, and tried the built server through its calls and in Chromium.

- **The server:** a stranger, another researcher, a repeated order, four requests at once for one part, odd dates, codes, names and readings, and restarts with other ADMIN_EMAILs. Also the three earlier releases' data, a journal cut short, and two servers on one folder.
- **The page:** numbers typed in four languages, double clicks, slow and lost connections, a server killed as a reading was entered, a demotion with the key on screen, and Back after signing out. Also extreme readings, the CSV file, printing, a phone's width, and the largest set with all 720 replacements.

I got no key out of a researcher's or a manager's own account, changed no locked reading, and saw no wrong round, code or statistic. I didn't try backups, a real mail relay or a spreadsheet program.

### Bugs
**1. On a slow connection, what's typed for one code is saved as the next code's reading, with no warning.**
- Input: Ann has a delivered set whose first codes are A and B, and a connection with 1.5 to 2 seconds of latency. She types 61.5 for A and presses Enter. The screen still shows A, and she sees that she meant 16.5. She selects the field's text, types 16.5 at four keys a second, and presses Enter. The first save ends while she's typing.
- Right answer: B has no reading, since she hasn't tested it and began that entry under A's code. The 16.5 either corrects A, or is refused with a notice. README.md says that the bench shows one code at a time "so that a reading can't land in the wrong row".
- What it did: A kept 61.5, B was saved as 16.5, and the bench moved on to the third code, with no notice. Unless she spots that in the run sheet, B is never tested, and two wrong readings can be locked for good.
- The same happens if she types 61.5 again because the first seemed not to take, as in a short outage, and presses Enter just after the screen moves on. A note that she types for A during the save turns up in B's *reading* field. She did get a notice if she pressed Backspace, or pressed Enter before the first save had ended.
- In a scene: `tab.set_network(:late_request(3s))`, `enter(tab, "61.5")`, `tab.type(field, "16.5")`, `wait(5s)`, `tab.press("enter")`, `wait(10s)`.

**2. After Clear, the researcher's own change is reported as a conflict.** This is minor, and loses nothing.
- Input: Ann chooses a code whose reading is 7, types 9, presses Clear, and then presses Save reading, with 9 still in the field. Nobody else has the set open.
- Right answer: 9 is saved, or Clear empties the field.
- What it did: it refused with "That wasn't saved, because this has changed since you opened it", and offered "Keep mine" and "Use theirs".

### For the owner to decide
README.md or NOTES.md names each of these gaps. I tried each, and it could hurt someone.

1. **A canceled set's key can be opened without a trace.** Ann's set was canceled with a reading in it. Once she was a manager, she invited a second address as a technician, and opened its key from there. That account isn't on the set's list, and there's no warning. The list ends at the cancellation, as NOTES.md says, but NOTES.md also says that a canceled set is never revealed to its researcher. Should its list go on?
2. **The warning is easy to avoid.** With her set still open, Ann, now a manager, invited a second address as a manager, which invited a third as a technician. The third could see her key. It's listed, but the set has no warning. Nor does the CSV file ever carry the warning.
3. **A manager's "Supplied" can be too low for good.** A set had one replacement delivered, and was then canceled. Tom's list had 4, 5, 4 and the manager's had 4, 4, 4. The ticket counts that part, and the manager buys by these numbers, but showing it would give away its variant. This is the open question in NOTES.md.
4. **A researcher can drop a reading that she dislikes,** by asking for its part to be replaced, up to 3 times for each turn. The workshop can't refuse. The results show the old reading, but the CSV file has only its code.
5. **Two variants can still have names that look the same.** "Soft", and "Soft" followed by the invisible U+200E, which pasted text can carry, were both accepted and ordered in one set. The technician's key then has two variants that read "Soft". The list also took "Soft" with U+FE0F, and a name that's only the blank U+3164.
