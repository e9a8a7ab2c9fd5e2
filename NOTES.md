# Notes

## Open questions
The brief and the tickets leave these open. Each has the answer that the app gives today.

- **What if a part breaks, so that a code can't get a reading?** The set can't be locked. Its
  researcher can cancel it and order again, and a canceled set is never revealed to them.
- **Should a set warn if its researcher gave an account access, but another manager gave it more
  recently?** It does, since the account may still be the researcher's. It doesn't warn of one that
  the researcher only invited in another role, or if they gave access through a second manager's
  account. Those accounts are still listed, with their addresses.
- **Should an entry give the manager's address too?** It gives only their name, since researchers
  aren't otherwise told a manager's address. Two managers can have the same name.

## Rules that must always hold
A *set* is one order of parts. Its *key* says which variant has which code.

1. Until every reading of a set is locked, only technicians can see its key. Managers can't, and nor
   can the person who ordered the set, even if they have since become a technician. Nothing else
   that's saved about a set depends on its key, including its codes and their order.
2. A set can't be locked until every code has a reading.
3. Locking or canceling a set leaves its readings as they were, and nothing about it changes
   afterward.
4. A set has at least two variants, and each round of its testing order has each of them exactly
   once. Each round has parts of its own, so 3 variants in 4 rounds are 12 parts with 12 codes.
5. No code is ever used twice, even if its set was canceled.
6. What was ordered, its codes, their order and its key never change, and no set is ever deleted.
7. A set is ordered, then delivered, then locked. It can be canceled until it's locked.
8. Only a researcher orders a set, and only in their own name.
9. Only a technician ticks a set's labels and marks it delivered, and never a set that they ordered.
   It isn't delivered until every part is ticked, and its ticks don't change afterward.
10. Only the person who ordered a set enters its readings and locks them, and only once it has been
    delivered.
11. The results have each reading exactly once, under the variant that its code was labeled as.
12. Until the lock, others can only tell how many readings a set has.
13. A researcher is told nothing of another's sets, even once they're revealed.
14. Any account that could open a set's key between its order and its lock or cancellation is on its
    list, "Who could see the key", unless the set says that this wasn't recorded.
15. No entry is ever removed from that list, and a locked or canceled set's list never changes.
16. No order takes a researcher past 1,000 parts in 24 hours, even when two arrive at once.

### Who may see and do what
| | Researcher | Technician | Manager |
|-|-|-|-|
| The workshop's list | Reads it | Keeps it | Keeps it |
| Sets, with their codes, progress and who could see the key | Their own | All | All |
| Order a set | Yes | No | No |
| The key, before the lock | No | Yes | No |
| Label and deliver | No | Yes | No |
| The readings, before the lock | Enters their own | No | No |
| The results, after the lock | Their own | All | All |
| Cancel a set | Their own | Until it's delivered | Any |
| Invite people and give roles | No | No | Yes |

Someone whose role changes stays the researcher of the sets that they ordered.

## Other rules
- Nobody joins without an invitation from a manager. Until it's accepted, a manager can withdraw it,
  which ends its link and frees the address.
- A set lists, once each, every account but its researcher's that was a technician, and not
  disabled, while the set was open. An invitation counts from when it's sent, even if it's
  withdrawn. An address that's invited again after that is a new account.
- An entry keeps the name and address that the account had when it was listed. If its access began
  after the order, it says when that first was, which manager gave it, and how.
- A manager gives access by inviting someone as a technician, even a second time, or by a change of
  role or an enabling that leaves them an enabled technician when they weren't one before.
- If a set's researcher gave a listed account access at any time before the set closed, the entry
  says so, and the set has a warning at every stage.
- A set that closed before these lists were kept says that this wasn't recorded. One that was open
  lists the technicians from then on, and says that earlier access wasn't recorded. Nor was who gave
  access before then, so that never causes a warning.
- A set has 2 to 12 different variants, all springs or all dampers, and 1 to 20 rounds.
- Every set counts toward its researcher's 1,000 parts until exactly 24 hours after it was ordered,
  even if it's canceled. An order that would go over is refused whole, and uses no codes. The
  refusal says how many parts they may still order.
- The date that a set is needed by is optional, and can't have passed everywhere on Earth.
- A code looks like K7M-4X2, and leaves out characters that are easy to misread on a small label.
- A variant can't be given the name of another of its kind, even a retired one. Names are compared
  without U+00AD, U+200B to U+200D, U+2060 and U+FEFF, with each run of white space as one space and
  none at the ends, and whatever their capitals. A name with nothing left is refused as empty.
- A saved name that would be refused now can be kept, as long as it isn't changed at all. Two that
  clash can't be ordered in one set, until the workshop renames one.
- A variant is retired and never deleted. A retired one can't be ordered.
- A set keeps its variants as they were described when it was ordered.
- Only technicians see which parts are ticked as labeled, since they label one variant at a time,
  and the ticks would give that away.
- A technician's screen covers the key once the set is delivered or canceled, until they ask for it.
- Labels print in the testing order and without variants, for the same reason.
- A reading is a number with up to 6 decimal places, between -1,000,000,000 and 1,000,000,000. It
  may have a note. Readings can be entered in any order, and corrected or cleared until the lock.
- A researcher who skips a code or chooses another is asked before any unsaved typing is discarded.
- Canceling takes a reason, which everyone who can see the set can read. Its researcher keeps the
  readings, and technicians keep the key, so that the parts can go back in their bins.
- A set's readings are all shown with as many decimal places as the most exact of them needs. A mean
  and a standard deviation get one more, and a tie is rounded away from zero. The deviation is the
  sample's, so one round has none.
- In the CSV file, a name or a note that a spreadsheet would change or run, such as 3-4, 2.10 or
  =1+1, has a ' before it.
- Open sets are listed by the date that they're needed, and then oldest first.
