# Notes

## Open questions about the spec
None.

## Rules that always hold
### Consent
1. A schedule is released only while it has at least one part, and every provider has accepted their current time and place.
2. No schedule becomes released while one of its providers is disabled or gone.
3. A change asks for fresh consent for exactly those parts that are new, or whose provider, time or place changed. Every other answer stands.
4. Accepting an outdated request counts for nothing. Nor does an answer that was overtaken by a newer one, as from another device.
5. What providers are asked is always what the plan says.
6. Nobody answers for a provider, not even a director.
7. Only a director opens, plans, releases or cancels a funeral, or says who its family is.
8. A canceled funeral stays canceled, with its plan and answers as they were, and only a draft can be deleted.
9. Every decline queues a mail to someone who can act on it at that moment. That mail can still be lost.
10. Once a part has begun, its provider can't undo their acceptance.
11. An offer alone never moves a part, and never counts as an acceptance.
12. "Accept all" never undoes a decline, answers for another provider, moves a part or releases a schedule. Nor does its first press accept a request whose own Accept would be stopped.

### Times and warnings
13. A fixed part begins at exactly its time, and no part is left less than its travel time.
14. A warning or a mark never changes an answer, asks anyone or holds up a release.
15. A provider who never answered a change can see what they had accepted, outside the past requests, until that date has passed.

### Who sees and does what
| Person | Sees | Does |
|-|-|-|
| Director | Every funeral, with its answers and its history, and everyone's contact details | Plans, sends requests, reminds, releases and cancels. Invites providers and families |
| Admin | The same | The same, and also invites directors, gives roles, and demotes or disables another admin |
| Provider | Their own requests once they're sent, with whose funeral it is and how to reach its director. Never another provider's part or offer, the family, which times are fixed, the minutes to spare or whether their offer fits | Accepts or declines their own requests, or accepts all that are waiting at once, and may offer another time |
| Family | That the funeral is being arranged, and how to reach its director. The date, times and places only while it's released. Never a provider's instructions, reasons or offers, which times are fixed or the minutes to spare | Prints or copies the schedule |
| Anyone else | Nothing | Nothing. Accounts are by invitation |

A provider may learn that the rest of the day has changed, but never how or for whom. They see when their part stops being confirmed, and each new request carries a hidden number that counts the changes to the whole day.

## Other rules
### Planning
- A day has up to 20 parts, and begins and ends on its own date. A plan is refused if it crosses a midnight or its date has passed, or if a fixed part can't be reached in time, which names the first such part and the minutes short. The plan screen says why the times don't fit as she types, in place of the preview.
- Times are by the funeral home's clock, and are the same on every device. A change of the clocks during the day isn't allowed for.
- Travel time is the time to get to a part's place, so it doesn't count for the first part.
- A part can begin together with the one before it, as an officiant does with a venue. The next part waits for whichever ends last. The family's schedule has one entry for such parts if they're at the same place, with each title, until the last of them ends.
- If parts begin together at different places, the plan screen and the funeral's screen name each of them and its place, even in a draft. A canceled funeral has no such warning, and nor does a past one until she enters a new date.
- A part that's removed and entered again before saving is the same part, if it has the same kind, provider, time and place. Once its removal is saved, its provider has been let go, and is asked afresh.
- An unsaved plan is kept on the director's device, for her account, until she saves or cancels it. It's put back when she opens the plan again, unless a colleague has changed one of the same parts.
- Once its date has passed, a funeral can't be sent, answered, released or canceled, though it can be moved to a new date.

### Fixed times
- A fixed time stays with its part when the order, the date or the provider changes.
- A part that begins together with the one above can't have a fixed time, and ticking that box frees it. If such a part is moved to the top and then fixed, it's no longer marked as beginning together.
- While any time is fixed, the day's start is shown but not entered. The day begins just early enough to reach the first fixed part on time, and the directors' list shows and sorts by that. Later parts run forward, but a fixed part waits for its time.
- Freeing the only fixed time, or removing its part, keeps the start as it was last worked out. A start on the day before doesn't count.
- The plan and the funeral's screen mark fixed times, and show any minutes to spare before one.
- Once the saved day's first part is accepted and has begun, and a director's edits keep the date but move its beginning, the preview says that it has begun, even if the plan doesn't fit. One press fixes it at its accepted time, or the first of the parts that she has made it begin with. She can still save without that.

### Changes
- Once the requests are sent, saving a change asks its providers at once.
- A provider's time is the date, the beginning and the end, so a longer service needs fresh consent even if it begins as before.
- A provider is asked again if a change is undone, since they may have given the first time away. So is one who is moved to another part, even at the same time and place.
- A released schedule is taken back if a time, a place or a provider changes, a part is added, moved or removed, or a provider backs out. The last acceptance only lets a director release it, so that she can speak to the family first.
- A new title, kind or instructions need no consent, and leave a release standing. So does fixing or freeing a time without moving any part, which mails nobody.

### Answers
- A request that's unanswered or declined can be answered until its day is over, since a director may change or cancel a day that's under way.
- From the minute that an accepted part begins, its card has no Decline. One that's sent anyway that day is refused, and says to phone the director.
- After 50 answers to one request, a provider can only back out of an acceptance, until they're asked afresh.
- A provider is warned if a request overlaps one that they've accepted for another funeral, but may still accept it.
- A provider whose part is removed or given to someone else sees it as it last was for them, marked as no longer needed. They aren't told what becomes of it, though they see the funeral's current name and director.
- While a provider hasn't answered a change to what they'd accepted, their card says what they last accepted, and that it no longer holds. That's so even if they lose the part, are given it back, decline a change in between, or the funeral is canceled. It isn't past until both dates are. Until then, one that can't be answered is under "Called off", with no buttons.

### Offers
- When declining, a provider may offer one other date and time to begin, for the same length and place. It's refused, with its decline, if it's the time asked, has passed, or would end their part past midnight. A time has passed from the minute that it names.
- While the request stays declined, and until the funeral's day has passed, they can change or withdraw the offer. Each counts as an answer, toward the 50 too, and is mailed as a decline. Sending the same offer and reason again changes nothing.
- An offer lapses, with no mail, when its provider accepts, is asked afresh or is dropped, when its time passes, or when the funeral is canceled. If its time passes, the request stays declined, and declining again with no offer is recorded and mailed as a withdrawal.
- Directors see an offer on its part, and the funeral's banner says who has made one. An offer of a later date can still be used after the funeral's day. The history keeps each offer and each withdrawal.
- "Use this time" opens the plan, with any unsaved edits, on the offer's date and with its part fixed at its time. If that part begins together with others, the first of them is fixed instead. Other fixed times stay, and nothing changes until she saves, which asks its provider like anyone else. If the offer has just lapsed, or her unsaved edits remove its part, the screen says so and leaves the plan alone. Unsaved edits that another open tab is using stay in that tab.

### Accept all
- "Accept all" is shown, with a count, if it would accept two or more requests. It counts the unanswered ones that can still be answered, across funerals. One press accepts just those, with no further question, and the page says how many.
- It leaves out a request that overlaps an accepted or waiting one of theirs for another funeral. That card says so, naming an accepted one if there is one. Times that only touch don't overlap, and nothing overlaps a request that's declined, canceled or no longer needed.
- A press accepts none, and asks them to look again, if a request that it counted has since changed, been answered or come to overlap another. So does the first press after someone else changes what a visible button counts, or after a counted request has changed since its card first had an Accept on the open page. One stop covers all of these. A new request that only brings the button doesn't stop it, and nor do their own answers on that page.

### Accounts
- A part can go to a provider, a director or an admin whose account isn't disabled. If that stops being so, the plan can't be saved until the part has a new provider, and the plan screen says why, and who it was if their name is still known. A provider who is only made family can still answer and is still mailed, so they don't hold up a release.
- A provider can be disabled at any time. Their answer is kept, and counts again if they're enabled. While a part's provider is disabled, or their invitation has been withdrawn:
  - The funeral is shown as on hold instead of ready, and a release is refused, naming the part. A mail that all have accepted only says that there's been a change. A schedule that's already released stays so, and its family isn't mailed.
  - If the funeral has been sent, and is neither past nor canceled, the directors' list and its screen mark it as needing a provider.
  - The director is given a disabled one's name and any number to phone, when she drops them or cancels the funeral, and on a canceled funeral's screen until its day has passed.
- A funeral's director is whoever opened it or last took it over. While she's disabled, or is no longer a director or an admin:
  - Each new mail for her goes once to every director and admin who has joined and isn't disabled.
  - Unless it's past or canceled, the list and the funeral's screen say that it needs a director.
  - Providers and the family aren't given her name or number, and are told to contact the funeral home instead.
- Any account that isn't disabled can be added to a funeral's family, whatever its role. Adding a new address invites it.
- An invitation expires after a week. Its reader is still mailed about funerals, but can't sign in until a director sends it again under People. Inviting someone again before they've joined replaces their name, phone and role, which a director can do between family and provider.
- A funeral's screen marks each relative and provider who hasn't joined, and says that their invitation can be sent again. It also marks a relative who is disabled, or whose invitation was withdrawn and who has to be added again. If a released funeral has relatives, but none can sign in, its banner says so until its day has passed.

### Mail, history and the list
- Providers are mailed when they're asked, dropped or canceled, or the details of their part change. One save sends them one mail of new details at most, and none for a part that it asks about afresh. The director is mailed when one declines or the last accepts, so "Accept all" mails her once for each funeral that it completes. The family is mailed when they're given the schedule, it's taken back, or the funeral is canceled.
- A mail has a link, and no names, times or places. If a later change has made it untrue by the time that it can be sent, it only says that there's been a change. The passing of the funeral's day doesn't count as one.
- Nobody is mailed while they're disabled, or about a funeral that they may no longer see. Mail that was waiting for them isn't passed on.
- Those who have yet to answer for a funeral can be reminded once an hour, whether or not the reminder reaches anyone.
- A funeral's history begins when its requests are sent, and has a line for each answer, even from "Accept all". It's all kept, and the latest 200 lines are shown.
- The counts above the directors' list cover every coming funeral that has been sent, including those on hold.
