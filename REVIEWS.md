# Reviews

## 2027-01-09, of 90851c1
I read the server, the claims and the page, and tried the built server through its calls and in Chromium.

- **The server:** a stranger, another researcher, a repeated order, four requests at once for one part, odd dates, codes, names and readings, and restarts with other ADMIN_EMAILs. Also the three earlier releases' data, a journal cut short, and two servers on one folder.
- **The page:** numbers typed in four languages, double clicks, slow and lost connections, a server killed as a reading was entered, a demotion with the key on screen, and Back after signing out. Also extreme readings, the CSV file, printing, a phone's width, and the largest set with all 720 replacements.

I got no key out of a researcher's or a manager's own account, changed no locked reading, and saw no wrong round, code or statistic. I didn't try backups, a real mail relay or a spreadsheet program.

### Bugs
**1. On a slow connection, what's typed for one code is saved as the next code's reading, with no warning.**
- Input: Ann has a delivered set whose first codes are A and B, and a connection with 1.5 to 2 seconds of latency. She types 61.5 for A and presses Enter. The screen still shows A, and she sees that she meant 16.5. She selects the field's text, types 16.5 at four keys a second, and presses Enter. The first save ends while she's typing.
- Right answer: B has no reading, since she hasn't tested it and began that entry under A's code. The 16.5 either corrects A, or is refused with a notice. README.md says that the bench shows one code at a time "so that a reading can't land in the wrong row".
- What it did: A kept 61.5, B was saved as 16.5, and the bench moved on to the third code, with no notice. Unless she spots that in the run sheet, B is never tested, and two wrong readings can be locked for good.
- The same happens if she types 61.5 again because the first seemed not to take, as in a short outage, and presses Enter just after the screen moves on. A note that she types for A during the save turns up in B's *reading* field. She did get a notice if she pressed Backspace, or pressed Enter before the first save had ended.
- In a scene: `tab.set_network(:late_request(3s))`, `enter(tab, "61.5")`, `tab.type(field, "16.5")`, `wait(5s)`, `tab.press("enter")`, `wait(10s)`.

**2. After Clear, the researcher's own change is reported as a conflict.** This is minor, and loses nothing.
- Input: Ann chooses a code whose reading is 7, types 9, presses Clear, and then presses Save reading, with 9 still in the field. Nobody else has the set open.
- Right answer: 9 is saved, or Clear empties the field.
- What it did: it refused with "That wasn't saved, because this has changed since you opened it", and offered "Keep mine" and "Use theirs".

### For the owner to decide
README.md or NOTES.md names each of these gaps. I tried each, and it could hurt someone.

1. **A canceled set's key can be opened without a trace.** Ann's set was canceled with a reading in it. Once she was a manager, she invited a second address as a technician, and opened its key from there. That account isn't on the set's list, and there's no warning. The list ends at the cancellation, as NOTES.md says, but NOTES.md also says that a canceled set is never revealed to its researcher. Should its list go on?
2. **The warning is easy to avoid.** With her set still open, Ann, now a manager, invited a second address as a manager, which invited a third as a technician. The third could see her key. It's listed, but the set has no warning. Nor does the CSV file ever carry the warning.
3. **A manager's "Supplied" can be too low for good.** A set had one replacement delivered, and was then canceled. Tom's list had 4, 5, 4 and the manager's had 4, 4, 4. The ticket counts that part, and the manager buys by these numbers, but showing it would give away its variant. This is the open question in NOTES.md.
4. **A researcher can drop a reading that she dislikes,** by asking for its part to be replaced, up to 3 times for each turn. The workshop can't refuse. The results show the old reading, but the CSV file has only its code.
5. **Two variants can still have names that look the same.** "Soft", and "Soft" followed by the invisible U+200E, which pasted text can carry, were both accepted and ordered in one set. The technician's key then has two variants that read "Soft". The list also took "Soft" with U+FE0F, and a name that's only the blank U+3164.

## 2027-01-09, of aa9cdb8
The program is the same as in the review above, so I looked where that didn't, mostly in Chromium against the built server.

- **The bench:** correcting saved readings in four languages, two devices on one code, saves that queue up in an outage, a correction still unsent at the lock, and Back or a reload with something typed.
- **Shared computers:** one person after another in a browser, signing out offline, a session that ends with the key on screen, and ten tabs, also over plain HTTP.
- **Orders and results:** a reload or Back while ordering, Order again, odd names in the filters and the CSV file, and 72 variants' means and deviations against exact arithmetic.
- **The server:** mail through a local relay that was up, down over a restart or refusing, odd addresses, another person's repeated request, 3,000 sets on the first screen, and README.md's settings for going online.

Nobody was shown a key that they mustn't see, and I saw no wrong code, round or statistic. I couldn't try backups, since `stet deploy` lacks a tool here, nor a spreadsheet program. I didn't check what README.md calls proved.

### Bugs
**1. While a code's earlier save is still on its way, what's typed for it is discarded with no question and no notice.**
- Input: the connection or the server is down. Ann types 61.5 for A and presses Enter. She chooses B, and then A again, which says "No reading" and has an empty field. She types 16.5, and chooses B or presses "Skip for now". The connection comes back.
- Right answer: she's asked "Discard what you typed for A?", as she is when no save is waiting. NOTES.md says that a researcher who skips a code or chooses another "is asked before any unsaved typing is discarded".
- What it did: it went to B without asking. A was saved as 61.5, and the 16.5 was nowhere on the page, nor was a note typed with it. A then counts as read, so the bench doesn't go back to it, and 61.5 can be locked.
- It needs no outage. With 2 seconds of latency, she chooses a code whose reading is 7, presses Clear, types 16.5 and chooses another code. The 7 was cleared and the 16.5 was gone, with no question or notice.
- In a scene: `tab.set_network(:offline)`, `enter(tab, "61.5")`, `choose(tab, codes[1])`, `choose(tab, codes[0])`, `tab.type(field, "16.5")`, `choose(tab, codes[1])`, `tab.set_network(:ok)`, `wait(1m)`.

**2. The CSV file doesn't protect a name or a note that's a date or a time with letters in it.** This is minor.
- Input: a locked set with a variant named "Mar 3", and the notes "3 Jan", "Jan-27" and "5 pm".
- Right answer: each has a ' before it, as NOTES.md promises for "a name or a note that a spreadsheet would change". Excel is known to turn these into dates and times, though I saw only the file.
- What it did: it wrote all four bare, though "1/2" and "10:30" got their '.

**3. A lock is refused as a conflict after a replacement, though no reading has changed.** This is minor, and a second try works.
- Input: every reading is in, so "Lock and reveal" is showing. Ann has one part replaced, and keeps the page open while Tom delivers it. She goes to the new code, saves its reading, presses "Lock and reveal" and confirms.
- Right answer: the set is locked. She entered every reading in that tab, and the last one after the delivery. It does lock if she asked for the replacement before every reading was in.
- What it did: it refused with "That wasn't saved, because this has changed since you opened it", and showed nothing that had.

**4. README.md offers SMTP=log under "Putting it online", where it doesn't work.** This is minor.
- Input: HOSTS=nas.lan, STET_BEHIND_PROXY=none or https, SITE_URL, MAIL_FROM and SMTP=log. The manager invites someone.
- Right answer: the mail is printed, or README.md says that a server which other machines can reach needs a relay.
- What it did: it refused with "This site can't send email yet", so a lab with no relay can't add anyone. The server's log does say why.

### For the owner to decide
1. **A manager isn't told that an invitation was refused.** The relay answered 550 to a mistyped address. The page said "They've been emailed a link", and People said "Invited". Only the server's log had the refusal.
2. **With thousands of sets open, no technician can be added,** as README.md warns. With 6,500 open, it took 75 technicians with ordinary names, so a real lab is unlikely to meet it. But the refusal was "a change can write at most 67108864 bytes (max_change_bytes)…", which doesn't tell the manager that canceling sets makes room.
