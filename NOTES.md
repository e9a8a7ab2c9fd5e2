# Notes

## Open questions
None.

## Rules that must always hold
A *set* is one order of parts, and it's *open* until it's locked or canceled. Its *key* says which
variant has which code. A *turn* is one position in its whole testing order. A turn's *code in use*
is its latest replacement's, or else the one it began with. A replacement is *waiting* until it's
delivered or its set is canceled.

1. Until a set is locked, only a technician who didn't order it is told anything that depends on its
   key. Its codes and their order don't, and nor does anything else that's saved about it. Nobody
   else can tell which parts are ticked as labeled, whether two replacements are of one variant, or
   which variant's "Supplied" a replacement adds to.
2. Any account that could open a set's key while the set was open is on its list, "Who could see the
   key", unless the set says that this wasn't recorded. No entry is ever removed.
3. A set is ordered, then delivered, then locked, and can be canceled until it's locked. Locking or
   canceling leaves its readings as they were. Nothing about it changes afterward, including its
   replacements and its list of who could see the key.
4. A set has at least two variants, and each round has each of them exactly once. Each round has
   parts of its own, so 3 variants in 4 rounds are 12 parts with 12 codes.
5. No code is ever used twice, even for a replacement, or if its set was canceled.
6. What was ordered, its first codes, their order and each turn's variant never change. No set is
   ever deleted, and no replacement is removed or rewritten.
7. Only a researcher orders a set, and only in their own name. A researcher is told nothing of
   another's sets, even once they're revealed.
8. No order or replacement takes a researcher past 1,000 parts in 24 hours, even when two arrive at
   once. Each part counts until exactly 24 hours after it was asked for, even if it's canceled or
   never delivered.
9. Only a technician who didn't order a set ticks and delivers its parts. The set is delivered
   whole, and so are all of its waiting replacements, once every one is ticked. A delivered part's
   tick never changes.
10. Only the person who ordered a set enters its readings and locks them, and only once it has been
    delivered. It can't be locked until the code in use at every turn has a reading.
11. Only that person asks for a replacement, and only of a delivered part that's in use. It takes
    that part's turn and variant, and changes no other turn. A turn has at most 3.
12. A waiting code takes no reading. A replaced code never takes one again, and one that it has is
    *set aside*, and is never removed or rewritten.
13. Until the lock, others can only tell how many readings a set has. That leaves out any that were
    set aside, which only its researcher sees.
14. What's typed while a code is showing is never saved under another code, however slow the
    connection is. Skipping a code or choosing another never drops unsent typing without asking,
    even while a save is on its way.
15. The results count exactly one reading for each turn, which is its last part's, under the variant
    that its code was labeled as.
16. A set's CSV file warns that it may not have been blind if, and only if, its page does.
17. "Supplied" counts no part twice, under another variant, or before it has been delivered. Editing
    the list or restarting the server changes no number.

### Who may see and do what
| | Researcher | Technician | Manager |
|-|-|-|-|
| The workshop's list | Reads it | Keeps it | Keeps it |
| How many of each variant were supplied | No | Yes | Yes |
| Sets, with their codes, progress, replacements and who could see the key | Their own | All | All |
| Order a set | Yes | No | No |
| The key, before the lock | No | Yes | No |
| Label and deliver | No | Yes | No |
| Ask for a replacement | For their own | No | No |
| The readings, before the lock | Enters their own | No | No |
| The results, after the lock | Their own | All | All |
| Cancel a set | Their own | Until it's delivered | Any |
| Invite people and give roles | No | No | Yes |

Someone whose role changes stays the researcher of the sets that they ordered.

## Other rules

### Who could see the key
- Until an invitation is accepted, a manager can withdraw it, which ends its link and frees the
  address. An address that's invited again after that is a new account.
- A set lists, once each, every account but its researcher's that was an enabled technician while
  the set was open. An invitation counts from when it's sent, even if it's withdrawn.
- An entry keeps the name and address that the account had when it was listed. If its access began
  after the order, it says when that first was, how, and which manager gave it. It has that
  manager's name, which another may share, and not their address.
- A manager gives access by inviting someone as a technician, even a second time, or by a change of
  role or an enabling that leaves them an enabled technician when they weren't one before.
- If a set's researcher gave a listed account access at any time before the set closed, the entry
  says so, and the set has a warning at every stage, even if another manager gave it access more
  recently. An account that the researcher only invited in another role, or gave access through a
  second manager's account, is listed with no warning.

### The workshop's list
- A variant can't be given the name of another of its kind, even a retired one. Names are compared
  without U+00AD, U+200B to U+200D, U+2060 and U+FEFF, with each run of white space as one space and
  none at the ends, and whatever their capitals.
- Text that has nothing left by that rule is refused as empty. That goes for a variant's or a
  person's name, a set's title and measurement, and a reason for canceling or replacing.
- A variant is retired and never deleted. A retired one can't be ordered.
- "Supplied" counts the parts that were handed over, in all researchers' sets. From its delivery, a
  set adds one part of each variant for each round, even if it's canceled afterward or those parts
  are replaced. A delivered replacement adds one more. Managers, and a technician who ordered that
  set, only count it from the lock, and so never if the set is canceled, and the list says so. The
  column sorts as a number, and the search doesn't look there.

### Ordering, labeling and canceling
- A set has 2 to 12 different variants, all springs or all dampers, and 1 to 20 rounds. It keeps
  them as they were described when it was ordered.
- An order that would go over the daily limit is refused whole, and uses no codes. The refusal says
  how many parts the researcher may still order.
- The date that a set is needed by is optional, and can't have passed everywhere on Earth. Open sets
  are listed by that date, and then oldest first.
- A code looks like K7M-4X2, and leaves out characters that are easy to misread on a small label.
- A technician's screen covers the key once the set is delivered or canceled, until they ask for it.
  It shows each waiting replacement's variant, and covers the whole key again when they're
  delivered.
- Labels print in the testing order and without variants. A sheet has either all the codes in use,
  or just those that are waiting.
- Canceling takes a reason, which everyone who can see the set can read. Its researcher keeps the
  readings, and technicians keep the key, with any replaced codes, so that the parts can go back in
  their bins. A canceled set is never revealed to its researcher.

### At the bench
- A reading is a number with up to 6 decimal places, between -1,000,000,000 and 1,000,000,000. It
  may have a note. Readings can be entered in any order, and corrected or cleared until the lock.
- While a code's save is on its way, its fields show what was sent, also on coming back to it, and
  "Lock and reveal" is disabled. The bench then moves on, unless the researcher has typed since
  sending it. If saving that typing would change the number, they're first asked, with the code and
  both numbers. Enter declines.
- Clear removes the saved reading, and leaves any unsent typing in the fields. Replacing a part
  warns of unsent typing, but "Leave as it is" discards it with no question. What's been sent needs
  none, and is quoted if its save fails after its code has been left.
- A change from another device that the researcher hasn't seen stops a save or a lock. Their own
  changes in that tab don't, and nor does the workshop's delivery. One that's drawn in the run sheet
  along with a save of their own counts as seen, and Clear goes by what the run sheet shows.
- The page gives up on a save after 30 seconds of an outage. A later save of that code that was
  waiting behind it is then refused as a conflict. Its text is kept or quoted, for another try.

### Replacements
- Asking for one takes a reason of up to 500 characters. The researcher confirms, since it can't be
  taken back. Keys that they press while the request is on its way are ignored.
- The workshop can't turn a request down, and its delivery is refused if the waiting replacements
  aren't the ones that the technician was shown.
- The bench marks a waiting code and passes over it. Its set is listed both on the bench and with
  the workshop, with how many are waiting.
- If a turn's third replacement breaks before it has a reading, the set can only be canceled.
- Everyone who may see a set sees its replacements, oldest first, at every stage: the turn, both
  codes, the reason, when it was asked for, and who delivered it and when. One that was waiting when
  its set was canceled is shown as never delivered.
- Searching for a replaced code finds its set, and says which code now has its turn.

### The results
- A set's readings are all shown with as many decimal places as the most exact of them needs. A mean
  and a standard deviation get one more, and a tie is rounded away from zero. The deviation is the
  sample's, so one round has none.
- The results mark the readings that came from replacements, and give each variant's number of
  replacements. Set-aside readings are shown apart, under their variants, and are in no plot or
  statistic. They're never rounded, and add no decimal places to the other figures.
- The CSV file has one row for each turn, with the code in use. "Replaces" has that turn's earlier
  codes, oldest first, separated by spaces. The last column, "Warning", has "May not have been
  blind" in every row if the set has the warning, and is otherwise empty.
- In that file, a name or a note has a ' before it if a spreadsheet would run it or change it as a
  number, such as =1+1, 2.10, 3-4 or 10:30. A date or a time that has words in it, such as "Mar 3"
  or "5 pm", gets none, so a spreadsheet may still change that.
