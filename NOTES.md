# Notes

## Open questions
None.

## Rules that must always hold
A *set* is one order of parts. Its *key* says which variant has which code. A *turn* is one place in
its testing order. A turn's *code in use* is its latest replacement's, or else the one it began with.

1. Until every reading of a set is locked, only technicians can see its key. Managers can't, and nor
   can the person who ordered the set, even if they have since become a technician. Nothing else
   that's saved about a set depends on its key, including its codes and their order.
2. A set can't be locked until the code in use at every turn has a reading.
3. Locking or canceling a set leaves its readings as they were, and nothing about it changes
   afterward.
4. A set has at least two variants, and each round of its testing order has each of them exactly
   once. Each round has parts of its own, so 3 variants in 4 rounds are 12 parts with 12 codes.
5. No code is ever used twice, even if its set was canceled.
6. What was ordered, its first codes, their order and each turn's variant never change, and no set
   is ever deleted.
7. A set is ordered, then delivered, then locked. It can be canceled until it's locked.
8. Only a researcher orders a set, and only in their own name.
9. Only a technician ticks a set's labels and marks it delivered, and never a set that they ordered.
   It isn't delivered until every part is ticked, and those ticks don't change afterward.
10. Only the person who ordered a set enters its readings and locks them, and only once it has been
    delivered.
11. The results count exactly one reading for each turn, which is its last part's, under the variant
    that its code was labeled as.
12. Until the lock, others can only tell how many readings a set has. That leaves out any that were
    set aside, which only its researcher sees.
13. A researcher is told nothing of another's sets, even once they're revealed.
14. Any account that could open a set's key between its order and its lock or cancellation is on its
    list, "Who could see the key", unless the set says that this wasn't recorded.
15. No entry is ever removed from that list, and a locked or canceled set's list never changes.
16. No order or replacement takes a researcher past 1,000 parts in 24 hours, even when two arrive at
    once.
17. A replacement has the same variant and turn as the part that it replaces, and a code that was
    never used before. It changes no other turn.
18. Only the person who ordered a set asks for a replacement, and only of a delivered part that's in
    use. A turn has at most 3.
19. A replaced code never takes a reading again, and one that it has is *set aside*. A replacement
    takes none while it's waiting to be delivered.
20. Only a technician who didn't order the set ticks and delivers its replacements. All that are
    waiting are delivered together, once every one is ticked, and their ticks don't change afterward.
21. Until the lock, replacements tell researchers and managers nothing about the key, not even
    whether two are of one variant.
22. No replacement or set-aside reading is ever removed or rewritten, and no replacement is asked
    for or delivered once its set is locked or canceled.
23. "Supplied" counts no part twice, under another variant, or before it has been delivered.
24. A variant's "Supplied" doesn't change because the list was edited or the server was restarted.
25. "Supplied" leaves out a set's replacements for anyone who may not see its key, since the number
    that rose would give away that part's variant.
26. What's typed while a code is showing is never saved under another code, however slow the
    connection is.
27. Skipping a code or choosing another never drops unsent typing without asking, even while a save
    is waiting.
28. A set's CSV file has the warning if, and only if, its page does.

### Who may see and do what
| | Researcher | Technician | Manager |
|-|-|-|-|
| The workshop's list | Reads it | Keeps it | Keeps it |
| How many of each variant were supplied | No | Yes | Yes |
| Sets, with their codes, progress, replacements and who could see the key | Their own | All | All |
| Order a set | Yes | No | No |
| The key, before the lock | No | Yes | No |
| Label and deliver | No | Yes | No |
| Ask for a replacement | For their own | No | No |
| The readings, before the lock | Enters their own | No | No |
| The results, after the lock | Their own | All | All |
| Cancel a set | Their own | Until it's delivered | Any |
| Invite people and give roles | No | No | Yes |

Someone whose role changes stays the researcher of the sets that they ordered.

## Other rules
- Nobody joins without an invitation from a manager. Until it's accepted, a manager can withdraw it,
  which ends its link and frees the address.
- A set lists, once each, every account but its researcher's that was a technician, and not
  disabled, while the set was open. An invitation counts from when it's sent, even if it's
  withdrawn. An address that's invited again after that is a new account.
- An entry keeps the name and address that the account had when it was listed. If its access began
  after the order, it says when that first was, which manager gave it, and how.
- A manager gives access by inviting someone as a technician, even a second time, or by a change of
  role or an enabling that leaves them an enabled technician when they weren't one before.
- If a set's researcher gave a listed account access at any time before the set closed, the entry
  says so, and the set has a warning at every stage. That holds even if another manager gave it
  access more recently, since the account may still be the researcher's.
- There's no warning of an account that the researcher only invited in another role, or gave access
  through a second manager's account. Those accounts are still listed, with their addresses.
- An entry gives the manager's name and not their address, since researchers aren't otherwise told
  it. Two managers can have the same name.
- A set that closed before these lists were kept says that this wasn't recorded. One that was open
  lists the technicians from then on, and says that earlier access wasn't recorded. Nor was who gave
  access before then, so that never causes a warning.
- A set has 2 to 12 different variants, all springs or all dampers, and 1 to 20 rounds.
- Every set counts toward its researcher's 1,000 parts until exactly 24 hours after it was ordered,
  even if it's canceled. An order that would go over is refused whole, and uses no codes. The
  refusal says how many parts they may still order.
- A replacement counts as one more part, until exactly 24 hours after it was asked for, even if it's
  never delivered.
- The date that a set is needed by is optional, and can't have passed everywhere on Earth.
- A code looks like K7M-4X2, and leaves out characters that are easy to misread on a small label.
- A variant can't be given the name of another of its kind, even a retired one. Names are compared
  without U+00AD, U+200B to U+200D, U+2060 and U+FEFF, with each run of white space as one space and
  none at the ends, and whatever their capitals. A name with nothing left is refused as empty.
- By that same rule, a new set's title and measurement, a reason for canceling and a new person's
  name can't be empty. One that was saved earlier stays, and its set can be finished or canceled.
- A saved variant's name that would be refused now can be kept, as long as it isn't changed at all.
  Two that clash can't be ordered in one set, until the workshop renames one.
- A variant is retired and never deleted. A retired one can't be ordered.
- A set keeps its variants as they were described when it was ordered.
- "Supplied", in the workshop's list, is how many of a variant's parts the workshop has handed over,
  in all researchers' sets, including those that earlier releases saved. It isn't a count of stock,
  and never stops an order.
- From its delivery, a set adds one part of each of its variants for each round, even if it's
  canceled afterward or those parts are replaced. Each delivered replacement adds one more, for
  those who may see its set's key. The list says that it leaves out the others. So technicians count
  it from its delivery. Managers, and a technician who ordered that set, count it from the lock, and
  never if the set is canceled.
- The list sorts by "Supplied" as a number, and its search doesn't look there.
- Only technicians see which parts are ticked as labeled, since they label one variant at a time,
  and the ticks would give that away.
- A technician's screen covers the key once the set is delivered or canceled, until they ask for it.
  It shows each waiting replacement's variant, and covers the whole key again when they're delivered.
- Labels print in the testing order and without variants, for the same reason. A sheet has either
  all the codes in use, or just those that are waiting.
- A reading is a number with up to 6 decimal places, between -1,000,000,000 and 1,000,000,000. It
  may have a note. Readings can be entered in any order, and corrected or cleared until the lock.
- The bench moves on once a reading is saved, unless the researcher has typed since sending it. Then
  it stays on that code and keeps the typing. If saving that would change the number, they're first
  asked, with the code and both numbers. Enter declines.
- Clear removes the saved reading, and leaves any unsent typing in the fields.
- A change from another device that the researcher hasn't seen stops a save or a lock. Their own
  changes in that tab don't, and nor does the workshop's delivery. One that's drawn in the run sheet
  along with a save of their own counts as seen, and Clear goes by what the run sheet shows.
- "Lock and reveal" is disabled while a reading is being saved.
- The page gives up on a save after 30 seconds of an outage. A later save of that code that was
  waiting behind it is then refused as a conflict. Its text is kept or quoted, for another try.
- Replacing a part warns of unsent typing too, but "Leave as it is" discards it with no question.
  What's been sent needs none, and is quoted if its save fails after its code has been left.
- While a code's save is on its way, its fields show what was sent, also on coming back to it.
- Asking for a replacement takes a reason of up to 500 characters, which can't be empty by the rule
  for variants' names. The researcher confirms, since it can't be taken back. Keys that they press
  while the request is on its way are ignored.
- If a turn's third replacement breaks before it has a reading, the set can only be canceled.
- The workshop can't turn a request down. A replacement waits until it's delivered, or until the
  researcher or a manager cancels the set.
- A waiting code is marked at the bench, which passes over it.
- While a set has replacements waiting, it's listed both on the bench and with the workshop, with
  how many there are.
- A delivery of replacements is refused if they aren't the ones that the technician was shown.
- Everyone who may see a set sees its replacements, oldest first, at every stage: the turn, both
  codes, the reason, when it was asked for, and who delivered it and when. One that was waiting when
  its set was canceled is shown as never delivered.
- Searching for a replaced code finds its set, and says which code now has its turn.
- Canceling takes a reason, which everyone who can see the set can read. Its researcher keeps the
  readings, and technicians keep the key, with any replaced codes, so that the parts can go back in
  their bins. A canceled set is never revealed to its researcher.
- A set's readings are all shown with as many decimal places as the most exact of them needs. A mean
  and a standard deviation get one more, and a tie is rounded away from zero. The deviation is the
  sample's, so one round has none.
- The results mark the readings that came from replacements, and give each variant's number of
  replacements. Set-aside readings are shown apart, under their variants, and are in no plot or
  statistic. They're never rounded, and add no decimal places to the other figures.
- The CSV file has one row for each turn, with the code in use. "Replaces" has that turn's earlier
  codes, oldest first, separated by spaces. The last column, "Warning", has "May not have been
  blind" in every row if the set has the warning, and is otherwise empty.
- In the CSV file, a name or a note that a spreadsheet would change or run, such as 3-4, 2.10 or
  =1+1, has a ' before it.
- Open sets are listed by the date that they're needed, and then oldest first.
