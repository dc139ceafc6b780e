# Reviews

## 2027-01-08, of commit 6c14526
I found four bugs, all in code that's only tested. I found no way to release a schedule without consent, to have an outdated request count, or to see what's hidden.

### What I tried
- On the built server: a stranger, a relative and another provider calling what isn't theirs; a repeated and a doubled "Accept all"; seven callers changing, answering and releasing at once, through three `kill -9`s; a relay that defers or refuses one address; 20 parts with the longest text, in the year 9999; a wrong TZ; and a director's address as ADMIN_EMAIL.
- In scenes: "Accept all" while the day changes; two directors on one plan; unsaved plans through a reload; double presses and random steps; offers that lapse or are far off; odd addresses and invitations; relay outages; and a phone's width, print and far time zones.

The set-ups named below are in src/office.tests.

### Bugs, worst first
**1. "Accept all" can accept a time that has just changed, without asking the provider to look again.**
- Input: `with_two_funerals`, with the sexton's page open on his one request. Dora moves Edith's start to 13:00, which moves his burial by three hours. She then gives him Tom's service. "Accept all (2)" appears, and he presses it once.
- Right: none is accepted. NOTES.md says that a press is stopped once "if someone else changed what the button counts while the page was open". After the same move, the burial's own Accept is stopped.
- Seen: both are accepted at the first press. The new time is on the card, but nothing says that it changed.
- It also happens when the button was there all along. The cars' page shows "Accept all (4)". Dora moves Tom's start to 16:00, and before their page has shown that, they accept Edith's "Home again". A second later "Accept all (3)" accepts the 16:00 at the first press, though that card's own Accept would be stopped.

**2. An unsaved plan is partly lost if a colleague changes one of the same parts, and what's left is misreported.**
- Input: `booked`. On the plan screen Dora makes the reception 90 minutes, moves it above the burial, and frees the service's time. She goes to People. Dan saves new instructions for the reception. She opens the plan again.
- Right: her three edits are there, or she's at least told of each. NOTES.md says that the plan is kept "until she saves or cancels it". They all come back if Dan changes the officiant's instructions instead.
- Seen: the form has none of them. It says "These couldn't be put back: Length of part 4, 90", but part 4 in that form is the burial. The new order and the freed time aren't mentioned, and are gone.
- If her only edit frees the burial's time, and Dan changes the burial's instructions, it says "You typed this earlier, and it hasn't been saved", with the time fixed again and nothing listed.

**3. The history records the withdrawal of an offer that had already lapsed, and the director is mailed.**
- Input: `with_two_parts`. The cars decline, and offer March 2 at 09:00. An hour after that has passed, their card shows no offer. They press "Offer a time", untick "Offer another time", and send the same reason.
- Right: nothing changes, as for a provider who never offered. NOTES.md says that an offer lapses when its time passes, and that sending the same offer and reason again changes nothing.
- Seen: the history says "cars withdrew their offer, and still declines Hearse and cars", and Dora is mailed "A provider has declined" again.

**4. A mail that was held up asks for an answer after the funeral's day has passed.**
- Input: `with_two_released`, with the relay down. Dora moves the funeral to today at 15:00. The relay is back at 01:00 the next day.
- Right: "There's been a change to a funeral", which NOTES.md gives for a mail that's no longer true. The request can't be answered any more.
- Seen: the cars are mailed "A funeral needs your answer", and their page says "Nothing needs your answer".

### For the owner to decide
I saw each of these. They're deliberate or left open, but could hurt someone.
- **A mail can be lost, and no screen says so.** It's given up if the relay refuses its address once, or is down for three days, and only the server's log has that. After such an outage, the director wasn't mailed of a decline, nor the family that the schedule was taken back. A decline's mail also reaches nobody if its director is disabled while it waits. Rule 9 in NOTES.md says that every decline is mailed to someone.
- **A relative can be locked out unnoticed.** Once their invitation is a week old, "Forgot your password?" sends nothing, and nor does adding them to another funeral. The funeral's screen lists a relative who hasn't joined, or is disabled, like any other.
- **A released schedule outlasts a disabled provider.** The family still sees their part, and the director's banner still says "The family can announce it". If the funeral is canceled and they're enabled again, they're never mailed.
- **A save can take back a release with no warning.** If a colleague releases the schedule just before a director saves a longer service, her preview doesn't mention the release, and the save goes through.
- **Times earlier today aren't past.** At 09:00, a funeral can be moved to 06:00 that day, accepted and released. Those acceptances can't be taken back.
- **A provider can be asked again at the same time and place,** though SPEC.md says "exactly those" whose times or places changed. Give the cars' part to another firm, and add one just like it for the cars. They see "Not answered" and "No longer needed" for the same run.
- **Removing a venue joins its officiant to the part above.** In `booked`, the vicar at St Mary's then begins with the hearse at 4 Mill Lane. The plan screen shows the new times, but gives no warning.
- **Two providers with one name can't be told apart** when a director chooses one, and a provider can take any name.
- **A family's Print prints every funeral that they're in,** though the button is on one. "Copy to share" leaves out the end times, which the screen and the print have.

## 2027-01-08, a second look, of commit d0fa77a
The code is the same as above, so those bugs still stand. I looked where that review didn't, and found one small bug. I too found no way to release without consent, to have an outdated request count, or to see what's hidden.

### What I tried
- Upgrading from the builds of 765af3e and 9adaaa8, with mail waiting and pages open, and then going back. Nothing was lost, and the old builds refuse to start, as README.md says.
- `stet release`, `stet run --watch`, each mail setting left out, two servers on one folder, a missing folder, and a journal that's cut short or damaged. I couldn't try a backup, since `stet deploy` needs a tool that wasn't installed.
- 3,000 past funerals with 3,000 relatives, and 9,000 requests for one firm. The largest lists came in under 0.2 s, and the server used 114 MB.
- In a real Chromium: half-typed dates and times, dragging a part, quick taps, searching and sorting the list, long links and markup on a phone, and a page that's open through an outage or a new sign-in.
- In scenes: one director editing a part that another removes or frees, saving offline, a hidden tab, odd numbers, reminders, and invitations that are withdrawn or expired.

### Bugs
**5. "A reminder is on its way" when nobody will be mailed, and that blocks a real one for an hour.**
- Input: `with_two_parts`. The cars accept, and the church is disabled. Dora presses "Send a reminder". A minute later the church is enabled, and she presses it again.
- Right: the first press says that nobody can be reminded, since NOTES.md says that nobody is mailed while they're disabled. The second mails the church.
- Seen: the first says "A reminder is on its way." The second is refused with "A reminder was sent less than an hour ago." The church gets no reminder from either.

### For the owner to decide
I saw each of these. They're deliberate or left open, but could hurt someone. The worst come first.
- **Moving a venue leaves its officiant at the old place.** The plan screen copies the venue's place to the officiant just once. In `with_release`, change the service to St John's. Only the church is asked, and the day can be released with the vicar at St Mary's at the same minute. Nothing warns of it.
- **A provider can miss that they've been let go.** The cars accept March 6. Dora moves the funeral to March 3, and then gives their part away. Their card only gives March 3, and from March 4 it's behind "Show past requests", while they're still keeping March 6 free. The mail names no funeral. A cancellation is hidden in the same way.
- **A provider can't tell which instructions changed.** The mail says "The details of your part in a funeral have changed", and no card is marked. A firm with many runs has to remember what each one said.
- **The funeral's screen doesn't mention an unsaved plan.** "Send the requests" sends the old one with no warning. And "Use this time" followed by Back leaves one that she never typed. A day later, after a release, saving new instructions also moved the funeral to that lapsed offer. The plan screen did say that it had unsaved edits, and whom it would ask.
- **It's easy to accept the wrong request.** After Accept, the next card slides under the finger, and a second tap 0.6 s later accepts that too. "Accept all" also accepts a request whose Decline form is open, with a reason typed in it.
- **A decline during the funeral hides the whole schedule.** In `booked`, the hall backs out during the service. The family loses the burial's time and place too, and is mailed not to share the schedule. SPEC.md asks for this, but may not have meant the day itself.
- **A funeral's name can be changed without a trace.** "Edith Marsh" became "Tom Reed" on a released funeral. Its providers stayed confirmed, nobody was mailed, and the history has no line. Nor is the family told of a new message. When a provider is dropped, the history only says "Nobody had to be asked".
- **A provider who can't sign in looks like one who is slow.** If their invitation has expired, the funeral's screen says "Yet to answer", and People says "Invited", as it does for a fresh one.
- **A relative can be lost or misnamed.** If their invitation is withdrawn and they're invited again under People, they see no funeral. Its screen lists "Someone who has left", and still says "The family can announce it". Adding an address that's already known drops the name and phone that were typed, without a word.
- **Deleting a draft doesn't tell its family.** Their page had promised them an email, and then says "There's nothing here yet".
