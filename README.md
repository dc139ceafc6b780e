# Funeral Day

A planner for one funeral home. A director lays out a funeral's parts in order, fixes the times that are booked, and the app works out the rest. Providers accept or decline their own parts, or accept all that are waiting in one press, and may offer another time. Once all have accepted, she releases the schedule, and the family can read, print and share it. Before she saves a change, she's shown whom it will ask again. NOTES.md has the rules, and what was decided where SPEC.md is silent.

She's warned when parts begin together at different places. Places are compared as they are for consent, by their text apart from spaces around it. So "St Mary's" and "St Marys" count as two places, and two churches with one name count as one.

## Starting it

    ADMIN_EMAIL=you@example.com ADMIN_PASSWORD=a-long-password stet run --watch

That needs Node 22.15 or later. Open http://127.0.0.1:8081 and sign in. Put your name and phone number in your account, invite providers under People, and then open a funeral. Until a mail relay is set, each mail is printed, including the invitations' links.

Everyone else is invited. An admin can do all that a director can, and can also give roles, and demote or disable another admin.

## What's proved
`stet prove` shows these for every call that returns. It takes Stet's store on trust.

### Of every change
These are also checked as each change is saved. A proof doesn't cover what another build saved, so a new build checks every funeral's consent, plan and dropped providers as it starts.
- A schedule is only ever released while it has a part, and every part's provider has accepted its current date, time and place.
- No schedule becomes released while one of its providers is disabled or has no account.
- No answer or change of plan releases a schedule, even if a director makes it. A released one is taken back just when a part is added, moved or removed, its provider, date, time or place changes, or a provider declines.
- A part whose provider, date, time or place changes has to be answered afresh. Every other answer stands, and only its provider can change it or its offer. No change swaps a part for a new one with the same kind, provider, date, time and place.
- A provider who loses a part keeps it as it last was for them, until they're given it again. Nobody is dropped from a part that they still have.
- An unanswered request keeps what its provider had accepted before a change, through any later changes, and even if they lost the part in between.
- A fixed part begins at exactly its time, and no part is left less than its length or its travel time.
- A plan has up to 20 parts, each once, and begins and ends on its own date. A request's answer or offer changes at most 51 times.
- Only a director opens, plans, releases or cancels a funeral, or changes its family.
- A funeral begins as a draft, and is only deleted as one. Once it's canceled it stays so, with its plan and its answers as they were.

These only say what can't happen. That a director's allowed change goes through, and saves what she entered, is only tested.

### Of answers
- Accepting or declining one request saves that answer and any offer, and changes no other request. It's refused, and changes nothing, just when one of these is true:
  - The request isn't the caller's own, or it or its answer has changed since their page had it.
  - Their page reports that it changed before they could read it.
  - The funeral is canceled, or its day has passed.
  - They've answered it 50 times, and aren't backing out of an acceptance.
  - They're backing out of a part that has begun.
  - They offer the time that was asked, one that has passed, or one that would end their part after midnight.
- An offer never moves a part or counts as an acceptance. The request is declined, and the day is neither released nor ready.
- "Accept all" never changes a declined request, its offer, or another provider's request. It never moves a part or releases a schedule.
- When "Accept all" goes through, it accepts just the waiting requests that the page sent, and gives their number. None is for a day that has passed, or overlaps an accepted or waiting request that was found for another funeral. Finding the provider's requests is only tested. So is that a press goes through when nothing has changed, and that a refused one saves nothing.
- An answer only ever goes on a request that the provider's page sent.
- From the minute that a part begins, its acceptance stands, unless a director removes the part or changes its provider, date, time or place.
- An outdated request never becomes current again, even if the change or the newer answer is undone.

These cover the server, and don't show that a provider has read what they accept. That the page sends the requests that were on the screen, and stops a press once if one has just changed, is only tested. src/accept_all_page.tests draws changes and answers, and checks that "Accept all" is stopped whenever a card's own Accept would be. That the clock is the funeral home's is only tested too.

### Of what people are shown
These are proved of the functions that decide them. Finding the right funerals, passing the results on and drawing them are only tested.
- With nothing fixed, the first part begins at the day's start. A fixed part begins at its time, and the first such part is reached with no time to spare. Any other begins with the part before it if it's marked so, and otherwise as soon as all the earlier ones are over and its travel time has passed.
- A plan's times are refused just when a part can't be reached in time or the day crosses a midnight. The first part that's out of reach is the one that's picked, and the minutes short or to spare are exact. The refusal's wording, and the start that's saved and listed, are only tested.
- The preview of a change names exactly the parts that saving it asks about or drops, and is right about whether it takes a release back. It goes by the funeral as her page last had it. So if a colleague has only just sent or released it, her save can ask providers, or take the release back, with no warning.
- A funeral's screen names exactly the providers who have yet to answer, each once, and nobody once it's canceled. A funeral is ready just when it awaits release, all have accepted, and none of them is disabled or gone.
- A provider is given all of their own requests in a funeral and no others, each with its own part's title and instructions. One is shown as confirmed just while the schedule is released, and as no longer needed just when they've lost that part.
- While a change is unanswered, its provider is given what they had accepted, and the request isn't past before both dates are. That it's past after them, and which heading it's under, are only tested.
- Of a provider's requests, "Accept all" counts exactly those that are waiting, are for today or later, and overlap no accepted or waiting one for another funeral. So it counts one whose time was earlier today.
- A family is given times only while they're released, and only times and places that were accepted. Everyone in that family is given its view, and nobody else is.
- The family's schedule has every part, in the day's order. Parts that begin together at one place share an entry, which stands where the first of them does, has each title, and lasts until the last ends.

### Of mail
What's proved is who is due a mail, and not that it arrives. Queuing it, sending it, and rewording one that's no longer true are only tested. It isn't sent to someone who is disabled or has lost access by then. It's given up, with only a line in the server's log, if the relay refuses it or is down for three days.
- A provider is due a mail just when a change asks them, takes a part from them, changes only their part's title, kind or instructions, or cancels a funeral where they have a part. Reminders are only tested.
- A relative is due one just when they're given the schedule, it's taken back from them, or the funeral is canceled.
- The funeral's director is due one for every decline, and every change to an offer. If she can't act as a director at that moment, it's due instead to every director and admin who has joined and isn't disabled. That one of them is always left is only tested.
- A mail that all have accepted is only due if they have. That the last acceptance brings one is only tested.
- No change gives one person the same mail twice.

## What's only checked at run time
A change isn't saved if it rewrites the history, or if anyone but a director sets someone else's contact details.

## What's only tested
Run `stet test --scripts`, and add `--thorough` for all the generated cases.
- That the whole server does as NOTES.md says. src/agreement.tests takes generated steps on it and on a plain model of one funeral, while times are fixed and offered, "Accept all" is pressed, people are disabled, demoted and restored, and its parts begin. It compares the refusals, the mail and what each person is sent, and the mail again after an outage of the relay.
- That no route gives away what's hidden. src/privacy.tests compares two worlds for each secret. It doesn't compare timing or mail. src/notices.tests checks the mail after each way of losing access.
- Races. src/races.tests overlaps answers, changes, a release and a cancellation in all 144 orders of arrival of its two sets of calls. src/missing_provider.tests and missing_director.tests race disabling someone with a release and a decline, src/offers.tests races a new offer with the use of the old one, and src/accept_all.tests races two presses of "Accept all" with a decline and a change. Orders of the server's own tasks are only sampled.
- The warning of parts that begin together at different places. src/places.tests draws days, and reads both screens.
- The marks on relatives and providers who are locked out. src/locked_out.tests compares them, and the banner, with who really can sign in.
- The notice that a change would move a first part that has begun. src/delays.tests draws edits, and compares it with what saving them does.
- Everything else: all that the page shows, that "Accept all" mails the director once for each funeral that it completes, "Use this time", keeping the start when a time is freed, that a lapsed offer is no longer shown, which funerals are marked as needing a provider or a director, whom to phone, what a mail says, the other mails, the history, the other rules about dates that have passed, accounts, crashes and a bad network.

## Reading the code
- share/ has the plan, its timetable and the preview of a change, which both the server and the page use.
- src/arrangement.stet has the steps from draft to release, src/consent.stet says what has to be true of them, and src/state.stet holds every change to that.
- src/access.stet says who may see what. src/arranging.stet, funerals.stet, requests.stet and family.stet are what the screens in site/src/ call, and src/diary.stet decides what "Accept all" counts.
- src/helpers/office.tests sets up the funeral home that most tests start from.

The page uses Stet's look, data table, sortable list, combobox, dialogs, menus, tabs and toasts. A part's provider is a plain select and not a searchable one, since a funeral home has few enough to scroll through. Relatives are added by a form and not a MultiSelect, since most are new and need a name and an address. Lists are paged in the browser, which suits one home's funerals and not a national chain's. Likewise, "Accept all" names each request that it counted, so a press of more than about 9,000 is refused as too large.

## Putting it online
Stet's pages are experimental.

For a hosting service, run `stet release --verify --target x86_64-linux-gnu` and then `stet deploy docker`, which adds a Dockerfile and out/backup. Ship everything in out/, and give it these settings. `stet doc DEPLOY BACKUPS` has the rest.
- HOST=0.0.0.0 serves other machines, and PORT is 8080 by default. HOSTS lists the names that people call it by, separated by commas, such as notes.example.com or a router's nas.lan or nas.fritz.box. The server refuses any other, apart from an address or a local name such as localhost.
- STET_BEHIND_PROXY=https says that a proxy in front of it handles TLS. With no proxy, as on a local network, set it to `none`. Passwords and cookies then travel unencrypted.
- DATA is the folder that it saves in, which has to be on a disk that lasts. After the first start, set DATA_THERE=1, so that it won't start empty if that disk is missing. Back it up with `out/backup --from FOLDER --to NEW_FOLDER`, and never with cp.
- ADMIN_EMAIL and ADMIN_PASSWORD add an admin. Use an address that's yours, since its mail can reset the password. If no admin can sign in, a new address adds another.
- TZ is the funeral home's time zone, such as Europe/London. It decides when a part has begun and when a day has passed.
- SMTP is the mail relay's HOST:PORT, and SMTP_LOGIN is user:password@HOST if it needs a login. MAIL_FROM is the sender's address, and SITE_URL is where a mail's links lead.

A build from before fixed times and offers won't start once either has been saved, so take a backup before you upgrade from one.
