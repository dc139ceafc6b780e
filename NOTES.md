# Notes

## Open questions about the spec
None.

## Rules that always hold
### Consent
1. A schedule is released only while it has at least one part, and every provider has accepted their current time and place.
2. Accepting an outdated request counts for nothing. Nor does an answer that was overtaken by a newer one, as from another device.
3. A change asks for fresh consent from exactly those providers whose times or places changed. Everyone else's answer stands.
4. Nobody answers for a provider, not even a director.
5. What providers are asked is always what the plan says.
6. Only a director opens, plans, releases or cancels a funeral, or says who its family is.
7. A canceled funeral stays canceled, with its plan and answers as they were, and only a draft can be deleted.
8. No schedule becomes released while one of its providers is disabled or gone.
9. Every decline is mailed to someone who can act on it.
10. Once a part has begun, its provider can't undo their acceptance.
11. An offer alone never moves a part, and never counts as an acceptance.
12. "Accept all" never undoes a decline, and never answers for another provider.
13. "Accept all" never moves a part or releases a schedule.
14. "Accept all" never accepts at the first press a request whose own Accept would be stopped.

### Times
15. A fixed part begins at exactly its time, and no part is left less than its travel time.

### Warnings
16. A warning or a mark never changes an answer, asks anyone or holds up a release.
17. A provider who never answered a change can see what they had accepted, outside the past requests, until that date has passed.

### Who sees and does what
| Person | Sees | Does |
|-|-|-|
| Director | Every funeral, with its answers and its history, and everyone's contact details | Plans, sends requests, reminds, releases and cancels. Invites providers and families |
| Admin | The same | The same, and also invites directors and gives roles |
| Provider | Their own requests once they're sent, with whose funeral it is and how to reach its director. Never another provider's part or offer, the family, which times are fixed or the minutes to spare | Accepts or declines their own requests, or accepts all that are waiting at once, and may offer another time |
| Family | That the funeral is being arranged, and how to reach its director. The date, times and places only while it's released. Never a provider's instructions, reasons or offers, which times are fixed or the minutes to spare | Prints or copies the schedule |
| Anyone else | Nothing | Nothing. Accounts are by invitation |

A provider may learn that the rest of the day has changed, but never how or for whom. They see when their part stops being confirmed, and each new request carries a hidden number that counts the changes to the whole day.

## Other rules
- A day has up to 20 parts, begins and ends on its own date, and can't be planned for a date that has passed.
- Times are by the local clock, and are the same on every device. A change of the clocks during the day isn't allowed for.
- Travel time comes before a part. It's the time to get to that part's place, so it doesn't count for the first part.
- A part can begin together with the one before it, as an officiant does with a venue. The next part waits for whichever ends last.
- If parts begin together at different places, the plan screen and the funeral's screen warn of it, naming each of them and its place. It may be meant, so nothing moves. A draft has the warning too. A canceled funeral has none, and nor does a past one until she enters a new date.
- The plan screen has no field for a part's kind. A director removes the part and adds one of another kind, so its provider is asked afresh.
- A provider's time is the date, the beginning and the end, so a longer service needs fresh consent even if it begins as before.
- If a change is undone, its providers are asked again, since they may have given the first time away.
- The last acceptance doesn't release the schedule. It lets a director release it, so that she can speak to the family first.
- If a time, a place or a provider changes, a part is added, moved or removed, or a provider backs out, a released schedule is taken back until a director releases it again.
- A place has changed if its text has, apart from spaces around it.
- A new title, kind or instructions need no consent, and leave a release standing. Once requests are sent, the part's provider is mailed that its details have changed. One save sends them one such mail at most, and none for a part that it asks them about afresh.
- A provider who is moved to another part, or to a new one of another kind, is asked again even at the same time and place.
- An acceptance can't be taken back from the minute that its part begins, by the funeral home's clock. The card offers no Decline then. One that's sent anyway that day is refused, and says to phone the director. Nothing changes, and nobody is mailed.
- A request that's unanswered or declined can be answered until its day is over, since a director may change or cancel a day that's under way.
- Each of a provider's parts has its own answer and its own buttons. After 50 answers to one request they can only back out of an acceptance, until they're asked afresh.
- A plan that's being edited is kept on the director's device, for her account, until she saves or cancels it.
- The family's schedule has one entry for parts that begin together at the same place, with each title, until the last of them ends. It's printed and copied so too.
- The counts above the directors' list cover every coming funeral that has been sent, including those on hold.
- Providers know nothing of a funeral until a director sends its requests. After that, saving a change asks them at once.
- A part can go to a provider, a director or an admin whose account isn't disabled. If that stops being so, the plan can't be saved again until their part has a new provider. The plan screen says who it was, and why they need replacing. A withdrawn invitation leaves no name, so then it only says why.
- A provider can be disabled at any time. Their answer is kept, and counts again if they're enabled. While a part's provider is disabled, or their invitation has been withdrawn:
  - The funeral isn't shown as ready, but as on hold if all have accepted. Releasing it is refused, naming the part, and a mail that all have accepted only says that there's been a change.
  - A schedule that's already released stays so, and the family isn't mailed.
  - If the funeral has been sent, and is neither past nor canceled, the directors' list marks it as needing a provider, and its screen marks the part.
- The preview of a change that drops a disabled provider, and the confirmation of a cancellation, tell the director to phone them, with their name and any number. So does a canceled funeral's screen, until its day has passed.
- A provider who is only made family can still answer and is still mailed, so they don't hold up a release.
- Once its date has passed, a funeral can't be sent, answered, released or canceled, though it can be moved to a new date. "Today" is the date in the server's time zone.
- A provider whose part is removed or given to someone else still sees it as it last was for them, marked as no longer needed. They aren't told what becomes of it, though they see the funeral's current name and director.
- If a provider hasn't answered a change to what they'd accepted, their card says what they had accepted, and that it no longer holds. That's so even if they lose the part, are given it back, or the funeral is canceled. It isn't past until both dates are. Until then, one that can't be answered is under "Called off", with no buttons.
- Once they accept or decline the change, the card says nothing of the earlier time. If they decline and it changes again, it gives their last acceptance that a change replaced.
- Any account can be in a funeral's family, whatever its role. Adding a new address invites it.
- An invitation expires after a week, and isn't renewed by itself. Its reader is still mailed about funerals, but can't sign in until a director sends it again under People.
- A funeral's screen marks each relative and provider who hasn't joined, whether or not their invitation has expired, and says that it can be sent again under People. It marks a disabled relative too. A relative whose invitation was withdrawn has to be added again, and their mark says so.
- If a released funeral has relatives, but none who has joined and isn't disabled, its banner says that nobody in the family can see it yet, until its day has passed.
- Inviting someone again before they've accepted replaces their name, phone and role. A director can do that between family and provider.
- A funeral's history begins when its requests are sent. It's all kept, and the latest 200 lines are shown.
- Providers are mailed when they're asked, dropped or canceled, or the details of their part change. The funeral's director, who is whoever opened it or last took it over, is mailed when one declines or the last accepts. The family is mailed when the schedule is released or taken back, or the funeral is canceled. A mail has a link, and no names, times or places.
- While a funeral's director is disabled, or is no longer a director or an admin, and until a colleague takes it over or she's restored:
  - Each mail that she'd have had as its director goes once to every director and admin who has joined and isn't disabled. Mail that was already waiting for her isn't passed on.
  - Unless it's past or canceled, the list and the funeral's screen say that it needs a director.
  - Providers and the family aren't given her name or number, and are told to contact the funeral home instead.
- A mail that's no longer true by the time that it can be sent only says that there's been a change.
- Nobody is mailed while they're disabled, or about a funeral that they may no longer see.
- A funeral's providers can be reminded once an hour.
- A provider is warned if a request overlaps one that they've accepted for another funeral, but may still accept it.
- A part that's removed and entered again before saving is the same part, if it has the same kind, provider, time and place. Once its removal is saved, its provider has been let go, and is asked afresh.
- A part that was declined stays declined until its provider accepts after all, or its time, place or provider changes.

### Fixed times
- A director can fix the time that any part begins, or free it. It stays with its part when the order, the date or the provider changes.
- A part that begins together with the one above can't have a fixed time, and ticking that box frees it. If such a part is moved to the top and then fixed, it's no longer marked as beginning together.
- While any time is fixed, the day's start is shown but not entered. The day begins just early enough to reach the first fixed part on time, and the directors' list shows and sorts by that.
- After that, parts run forward, but a fixed part waits for its time.
- Freeing the only fixed time, or removing its part, keeps the start as it was last worked out. A start on the day before doesn't count.
- A plan is refused if a fixed part can't be reached in time, naming the first such part and the minutes short. So is one that would begin the day before, or end past midnight. The plan screen says so as she types, in place of the preview. Nothing is shortened to fit.
- The plan and the funeral's screen mark fixed times, and show any minutes to spare before one.
- Once the saved day's first part is accepted and has begun, and a director's edits keep the date but move its beginning, the preview says that it has begun, even if the plan doesn't fit. One press fixes it at its accepted time, or the first of the parts that she has made it begin with. She can still save without that. Later parts have no such notice.
- Fixing or freeing a time without moving any part asks and mails nobody, and leaves a release standing.

### Offers
- When declining, a provider may offer one other date and time to begin, for the same length and place. They never learn whether it fits the rest of the day.
- An offer is refused, with its decline, if it's the time asked, has passed, or would end their part past midnight. A time has passed from the minute that it names, by the funeral home's clock.
- While the request stays declined, they can change or withdraw the offer. Each counts as an answer, toward the 50 too, and is mailed as a decline. Sending the same offer and reason again changes nothing.
- Once a funeral's day has passed, an offer can't be changed or withdrawn, and the provider phones. An offer of a later date still stands then, and a director can use it.
- Directors see an offer on its part. While any stands, the banner on the funeral's screen says who has made one, even after the funeral's day. The history keeps each offer and each withdrawal.
- "Use this time" opens the plan, with any unsaved edits, on the offer's date and with its part fixed at its time. If that part begins together with others, the first of them is fixed instead. Other fixed times stay, and nothing changes until she saves. If the offer has just lapsed, or her unsaved edits remove its part, the screen says so and leaves the plan alone. Unsaved edits that another open tab is using stay in that tab.
- An offer isn't consent, so its provider is asked like anyone else whose time changes.
- An offer lapses when its provider accepts, is asked afresh or is dropped, when its time passes, or when the funeral is canceled. Nobody is mailed about that, and a request whose offer's time has passed stays declined.

### Accept all
- "Accept all" is above a provider's requests that need an answer, with a count, if it would accept two or more. One press accepts them, across funerals, with no further question, and the page says how many.
- It takes only unanswered requests that can still be answered, so it leaves alone whatever they've declined, and any offer.
- It leaves out a request that overlaps an accepted or waiting one of theirs for another funeral. That card says so, naming an accepted one if there is one, and can still be accepted by itself. Times that only touch don't overlap, and a request that's declined, canceled or no longer needed overlaps nothing.
- It accepts just the requests that the button counted, so one that arrives after the press stays waiting.
- If one of those has since changed, been answered or come to overlap another, none is accepted, and they're asked to look again. So too, once, if someone else changed what the button counts while it was showing.
- It's also stopped once if a counted request has changed since its card first had an Accept on the open page, even before the button came or along with their own answer. One stop covers all of these. A new request that only brings the button doesn't stop it, and nor do their own answers on that page.
- Each acceptance has its usual line in the history. The director gets her usual mail, once, for each funeral where it brings the last acceptance.
