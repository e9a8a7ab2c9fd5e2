# Blind Bench

Blind Bench is a web app for a lab that tests prosthetic knees. Its workshop supplies look-alike springs and dampers under code names, so that the researcher who tests them doesn't know which is which until every reading is in.

1. A **researcher** orders a *set*, by picking variants from the workshop's list and a number of rounds. Each part gets a random code, and each round is shuffled.
2. A **technician** sees the set's *key*, which says which variant has which code. They print the labels, tick off the parts and mark the set delivered.
3. The researcher enters a reading for each code, and locks them.
4. The app reveals the variants with their readings, as a plot, a table and a CSV file.

If a part breaks or is lost, its researcher asks for a **replacement**. The workshop supplies another part of the same variant under a new code, so the set stays blind, and its results show what was replaced.

A **manager** invites people and gives out the roles, and nobody can join without an invitation. Each set lists the accounts that could see its key, and warns if its own researcher gave one of them that access. The workshop's list shows technicians and managers how many parts of each variant have been supplied. NOTES.md has the rules, and who may see what.

## Trying it
You need Stet, and Node 22.15 or later. Start the server from this folder:

    ADMIN_EMAIL=you@example.com ADMIN_PASSWORD=a-long-password stet run

Once it prints "ready", open http://127.0.0.1:8080. You'll play all three people, and "Sign out" lets you change from one to the next.

1. Sign in as you@example.com with the password `a-long-password`. You're the manager.
2. Go to "Workshop list". Press "Add a variant", name it Soft, and press "Add to the list". Add Firm in the same way.
3. Go to "People". Use "Invite someone" to invite Tom, at tom@example.com, as a technician. Then invite Ann, at ann@example.com, as a researcher.
4. The two invitations are printed in the terminal. Open the link in each, and set the password `a-long-password`. After the second, press "Sign in with it".
5. Sign in as ann@example.com, and press "Order a set". Tick Soft and Firm. Enter the title "First try", the measurement "Peak flexion", the unit "deg" and 2 rounds, and press "Place the order".
6. Sign in as tom@example.com, and open "First try". Write down the two codes under each variant, since you have no bench machine to tell them apart. Press "Tick all" under each, then "Mark delivered" and "Yes, delivered".
7. Sign in as Ann again, and open "First try". The bench shows one code at a time. Type its reading and press Enter. Give Soft's codes 60 in round 1 and 62 in round 2, and Firm's 50 and 54.
8. Press "Lock and reveal", and then "Lock them".

Your codes and their order are random, but the results have these figures:

| Variant | Mean | Std. deviation | Lowest | Highest |
|-|-|-|-|-|
| Soft | 61.0 | 1.4 | 60 | 62 |
| Firm | 52.0 | 2.8 | 50 | 54 |

The server saves everything in the folder data/. To start over, stop it and delete that folder. While you're editing the code, `stet run --watch` serves the page at http://127.0.0.1:8081 instead. Its printed links still say 8080, so change that in each.

## What's proved and what's tested
`stet prove` shows that the server keeps these promises, whatever it's sent:
- Until a set is locked, its calls about sets and the workshop's list tell nothing about the key to anyone but a technician who didn't order it.
- A set can't be locked while a reading is missing, and nothing about it changes afterward.
- Each round has every ordered variant exactly once, and no code is ever used twice.
- The results put each reading under the variant that its part was labeled as, even after a replacement.
- A researcher can't list, open or change another's set.

The whole page is only tested, including the bench, the statistics and the CSV file. So are accounts and invitations, live updates, the fairness of the shuffle, who gets onto a set's list, and that a change which should be allowed goes through. `stet test --scripts` runs the tests. [The checks in full](#the-checks-in-full), below, says just what each proof covers and where it stops.

## What it can't do
- It can't stop a technician from telling, or know who is behind an address. A set's list shows which accounts could see its key, and not who looked.
- A manager can make a second account of their own a technician, though that account is then listed on every open set. It can also open the keys of sets that were canceled earlier, and isn't listed on those. Any manager can demote or disable any other.
- It can't tell whether a replaced part really broke. So a researcher can set aside a reading that they dislike, though the results then show it.
- It can't tell which part a number was meant for. Typing that begins after the bench has moved on belongs to the new code.
- It treats letters that only look alike, such as the Latin and the Cyrillic "o", as different in variants' names.
- "Supplied" isn't a count of stock. A manager's numbers can be lower than a technician's, since a replacement's variant is part of its set's key.
- A researcher may order 1,000 parts in any 24 hours, and at that rate would use up the 1.7 million codes in under five years.
- A new technician is added to every open set's list in one change, which can save up to 64 MB. With 6,500 sets open, that took half a second, and was refused once the lists had 45 entries, 14 of them with the longest names. Canceling sets that nobody needs makes room.

## Putting it online
Stet's pages are experimental. The data folder holds every key unencrypted, so keep it and its backups away from the researchers.

A server that's put online needs a mail relay. SMTP=log only works on your own machine, and anywhere else every invitation is refused. If the relay refuses an invitation, only the server's log says so, and the page still shows the person as invited.

For a hosting service, run `stet release --verify --target x86_64-linux-gnu` and then `stet deploy docker`, which adds a Dockerfile and out/backup. Ship everything in out/, and give it these settings. `stet doc DEPLOY BACKUPS` has the rest.
- HOST=0.0.0.0 serves other machines, and PORT is 8080 by default. HOSTS lists the names that people call it by, separated by commas, such as notes.example.com or a router's nas.lan or nas.fritz.box. The server refuses any other, apart from an address or a local name such as localhost.
- STET_BEHIND_PROXY=https says that a proxy in front of it handles TLS. With no proxy, as on a local network, set it to `none`. Passwords and cookies then travel unencrypted.
- DATA is the folder that it saves in, which has to be on a disk that lasts. After the first start, set DATA_THERE=1, so that it won't start empty if that disk is missing. Back it up with `out/backup --from FOLDER --to NEW_FOLDER`, and never with cp.
- ADMIN_EMAIL and ADMIN_PASSWORD add a manager. Use an address that's yours, since its mail can reset the password. If no manager can sign in, a new address adds another.
- SMTP is the mail relay's HOST:PORT, and SMTP_LOGIN is user:password@HOST if it needs a login. MAIL_FROM is the sender's address, and SITE_URL is where a mail's links lead.

### Upgrading
This release opens the data of every earlier one. Back that up first, since an earlier release may not start on it again. When the server first starts, it checks that each set has a key that fits and codes of its own, and won't start otherwise.

- If your release kept no lists of who could see a key, each open set gets one that starts at the upgrade, and a closed set gets none. Each of those sets says what wasn't recorded, and access that was given before the upgrade never causes a warning.
- "Supplied" takes in the sets that you already have.
- A name, a title, a measurement or a reason that would be refused now stays as it was saved, and its set can be finished or canceled. Such a variant can be edited, as long as its name isn't changed at all. Two variants whose names now count as the same can't be ordered in one set, until the workshop renames one.

## Reading the code
- src/state.stet has the tables, and src/rules/ has the rules that every change is held to. src/part_set.stet has a set as it's saved, and the words for where a part is in its testing order. src/access.stet says who may see and do what.
- src/orders.stet, draw.stet, workshop.stet, bench.stet and results.stet follow a set from its order to its results, and src/replacements.stet replaces a part on the way. src/key_access.stet keeps its list of who could see the key, allowance.stet limits what one researcher orders, supply.stet counts the parts that were handed over, and looks.stet compares text.
- src/blind.stet and privacy.stet prove that secrets are kept, for the calls in any_call.stet and every_change.stet. src/pairing.stet proves that the rounds, the labels, the results and the parts supplied agree, and valid_state.stet says what they rely on.
- site/src/ is the page, which starts in app.stet. The bench is testing.stet and reading_form.stet. share/ has the types and functions that both sides use.
- The .tests files are the tests, and src/helpers/ has what they share. `stet test --scripts` also opens the built server's page in Chromium. It takes the largest set through that server too, once as it was ordered and once with every part replaced three times.

The page uses Stet's look, data tables, dialogs, menus, tabs, toasts and tooltips. Stet has no part for charts, so the plot is drawn here. It leaves out some parts that might have fitted:
- The order form doesn't use the combobox's MultiSelect, since a researcher chooses variants by reading their specifications side by side.
- The bench doesn't use the data table's grid, since it shows one large code at a time, so that a reading can't land in the wrong row.
- The replacements that a technician has to label aren't a data table, since they're a checklist which has to stay in the testing order.
- The results don't use the data table's groups, since those go in alphabetical order, and the plot and the key keep the list's.
- The list of who could see the key isn't a data table, since its entries are sentences, and no page or filter should hide one.

## The checks in full
These proofs are about the server, and take Stet's libraries on trust. A proof covers the calls that return, and says nothing of a crash or of how long a reply takes.

A set is *open* until it's locked or canceled. A *turn* is one position in its whole testing order, and a *tick* is a technician's mark that a part has been labeled.

**A set stays blind.**
- A set's codes and their order say nothing about its key, and nor does anything else that the order saves or replies. The key depends only on the variants, the number of rounds and a random seed that's drawn for it alone.
- Until the lock, only a technician who didn't order the set is told anything that depends on its key, or on its ticks. That includes whether two replacements are of one variant, and the numbers of parts supplied.
- No change copies a trace of the key or the ticks to where others would find it. The proof leaves out any technician's call that the ticks can allow or refuse. Today, those are just the deliveries.

**An open set's key isn't seen without a trace.**
- Nobody is given an open set's key or ticks unless they're on its list of who could see the key. That's checked on every call, and a technician who was missing would get an error. Putting the right accounts on the list is only tested.

**The rounds, the labels and the results agree.**
- A set is saved with just the variants, the number of rounds and the other details that were ordered.
- Each round that the researcher is sent has exactly one code of each variant, going by the labels that the technician is sent. No code is on two labels.
- A request for a replacement replaces just the part that it names. The new code is labeled as the old one was, in the same round, and every other label stays as it was.
- A reading is saved under the code that the page sends with it, and changes no other. A lock only goes through if the saved readings are the ones that the page sends with it.
- Once the set is locked, everyone who may see it is sent exactly one reading for each turn. It's that of the turn's last part, under the variant that the part was labeled as. Replaced codes are listed separately, oldest first, each with any reading that it had.

**The parts supplied add up.**
- Technicians and managers are sent the numbers, and researchers aren't.
- Each delivered set adds one part of each of its variants for each round, even if it's canceled afterward.
- Each delivered replacement adds one more, under the variant that it's labeled as. Unless its set is locked, it only counts for technicians who didn't order that set.
- Nothing else counts, so editing the list changes no number.

**Sets and readings are private.**
- A researcher's list has all of their own sets and no others, and the search by code finds just those, even by a code that's been replaced. Allowing for a typed code's capitals, spaces and hyphen is only tested.
- A researcher who asks for someone else's set or one of its codes, or tries to change it, gets the same answer as if it didn't exist.
- Until the lock, others can tell how many of a set's current parts have a reading, and nothing else about its readings.

**No change can break these rules,** which are also checked on every write.
- A set can't be locked while a code in use has no reading. Locking or canceling it changes no reading, and nothing about it changes afterward.
- A set has at least two variants, and each round of its key has every one of them exactly once.
- No two variants in a new set have names that count as the same. Which names do is only tested.
- A new set's title and measurement never count as empty, and nor does a new reason for canceling or replacing. Which texts do is only tested.
- No code is used twice, within a set or between sets, even for a replacement. No order or key is ever changed or deleted.
- A set goes through its stages in order, and isn't delivered until every part is ticked. Only the right person orders it, ticks its labels, delivers it, enters its readings, locks it or cancels it.
- A set's history records a delivery if, and only if, the set has been delivered.
- Only a delivered set's researcher has a part replaced, only once that part has been delivered, and at most 3 times for one turn. A replaced code's reading never changes, and a waiting code takes none.
- Waiting replacements are delivered all together, once each is ticked, by a technician who didn't order the set. No tick changes once its part is delivered. A replacement is never removed, and all that it can gain is who delivered it and when.
- No order or replacement takes a researcher past 1,000 parts in 24 hours. Each of their own orders in that time counts once, even if it's canceled, and no order or replacement is backdated. Adding up the parts and the replacements is only tested.
- Nobody is removed from a set's list of who could see the key. An entry's name, its address and how its access began never change. A locked or canceled set's list doesn't change at all.

### Where the proofs stop
- The proofs about secrets cover the calls about sets and the workshop's list. They leave out the calls about accounts, and Stet's own live updates.
- They also leave out whether placing an order or asking for a replacement gives away something about other sets or about readings. It's proved that neither opens a saved key or its ticks. What's left out here and above is only tested, by playing the same steps with different secrets and comparing what people are sent.
- The rules and the code share two short checks, which are only tested: whether a set is still open, and whether a replacement is still waiting. A mistake in one would weaken the rules about closed sets, or about waiting replacements and their ticks, and no proof would notice.
- Sets that an earlier release saved aren't proved to be right. The server checks their keys and codes when it first starts, and takes their histories' word for whether they were delivered.

### What's only tested
- Tests check that each change which someone should be able to make goes through, also with a stale screen, a lost reply, a crash, or someone else acting at the same time.
- They check that the shuffle is even, and differs between sets and between servers. That nobody can predict it rests on the system's random numbers and on HMAC-SHA-256.
- They check that an order or a replacement within the limit goes through, and what one over it is told.
- They cover which reasons for a replacement are refused, the record of replacements as it's sent, which codes are shown as waiting, and what a search says of a replaced code. Asking, ticking, delivering, reading and locking are also compared with a plain model.
- They cover what an order may ask for, the workshop's list, and accounts, including invitations and withdrawing them. Who may change the list or set a name is also checked on every write, and so is that a new name isn't empty, and that a variant's isn't taken.
- They check that a set's list has just the right accounts, says who gave each its access, and warns when it should, on its page and in its CSV file. That's compared with a plain model, and tried on data that the first release saved.
- They check that the parts supplied are the same after a restart, and take in the sets of earlier releases. Those are also compared with a plain tally.
- They check that a tick marks just the parts that were ticked, and that a set's history names the right people and times.
- They cover a set's title, dates and counts as they're sent, and all that the page shows, including the labels, the "Supplied" column, the statistics, the plot and the CSV file. One of them follows the example above.
- They check that the page sends a reading with the code that was showing when it was typed, and asks before a skip or a choice of another code discards unsent typing. They also check that a researcher's own changes aren't taken for conflicts, apart from one case after an outage that NOTES.md gives. That's all tried in drawn sessions at the bench, on connections that are slow, lose replies or go down.
