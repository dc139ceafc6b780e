# Funeral Day

Funeral Day is a web app for one funeral home. Before a family can announce a funeral, its director has to line up a venue, an officiant, cars and a burial. She enters the day's parts in order, fixes any times that are booked, and the app works out the rest. Each provider then accepts or declines their own part, and may offer another time. Once all have accepted, she releases the schedule to the family. If she changes the plan, only the providers whose times or places changed are asked again.

SPEC.md is the owner's brief, and NOTES.md has the rules in full.

## Arranging a first funeral
You need Stet, and Node 22.15 or later. Start the server from this folder:

    ADMIN_EMAIL=you@example.com ADMIN_PASSWORD=a-long-password stet run

No mail is sent until you set a relay. Each one is printed in the terminal instead, so you can play every role yourself.

1. Once it says "ready", open http://127.0.0.1:8080, and sign in with that address and password. You're an admin, who can do all that a director can.
2. Under **People**, press **Invite someone**, and invite Cars at cars@example.com as a provider. Invite Church at church@example.com too.
3. Under **Funerals**, press **New funeral**. Enter Edith Marsh and a date next week, leave the start at 10:00, and press **Plan the day**.
4. Press **Cars** to add a part, choose Cars as its provider, and enter 4 Mill Lane as its place. Press **Venue** to add another, with Church, St Mary's and 10 minutes' travel. Press **Save the plan**.
5. Press **Add a family member**, and add Fay at fay@example.com. Then press **Send the requests**.
6. The terminal now has an invitation for each of the three. Open the link for Cars in a private window, so that you stay signed in too. Choose a password, sign in with it, and press **Accept**. Do the same for Church.
7. Your own window now says "Every provider has accepted". Press **Release the schedule**.
8. Open Fay's link in the private window, choose a password and sign in. She can print or copy her schedule, which has:

       10:00 AM until 10:30 AM   Hearse and cars   4 Mill Lane
       10:40 AM until 11:40 AM   Service           St Mary's

## What's proved
`stet prove` shows these of the server, for every call that returns. It takes Stet's store on trust, and doesn't cover what another build saved, so a new build checks each funeral as it starts.
- A schedule is only released while every provider has accepted their current date, time and place. It never becomes released while one of them is disabled or gone.
- A change asks afresh for exactly the parts that are new, or whose provider, date, time or place changed. Every other answer stands, and only its provider can change it.
- An answer to an outdated request is refused, even if the change has been undone.
- A released schedule is taken back just when its parts, their order or their providers, dates, times or places change, or a provider declines.
- Only a director opens, plans, releases or cancels a funeral, or changes its family. A canceled funeral stays canceled.
- A saved plan lies within its date, keeps its fixed times, and leaves each part its travel time.
- An offer never moves a part or counts as an acceptance. A provider can't take an acceptance back once its part has begun.
- "Accept all" only accepts the caller's own waiting requests that their page sent. It never moves a part or releases a schedule.
- A provider who loses a part keeps it as it was, and an unanswered change keeps what its provider had accepted.

These are proved of the functions that decide them:
- The timetable follows from the lengths, travel and fixed times, and the preview of a change names exactly the parts that saving it asks about or drops.
- A provider is given only their own requests. A family is given only accepted times and places, and only while they're released.
- A mail is due to each provider who is asked, dropped or canceled, to whoever acts as director when one declines, and to the family at a release, a taking back or a cancellation.

Two more rules are only checked as each change is saved. History isn't rewritten, and only a director sets someone else's contact details.

## What's only tested
Everything else is only tested. Run `stet test --scripts`, and add `--thorough` for all the generated cases.
- Nothing about the page is proved. Scenes test what it shows and warns of, that it sends the request that was on the screen, and that it stops a press once if that has just changed.
- The code around the proved functions is compared with a plain model of one funeral. That includes finding the right funerals, passing the results on, using the home's clock, and that a director's allowed change is saved as she entered it.
- Queuing, wording and sending mail are tested, as are reminders and the mail for the last acceptance.
- Each secret is tested by playing a scene with and without it, and comparing what outsiders are sent, though not its timing.
- Races, crashes and a bad network are simulated, and the history and accounts have tests of their own.

## Limits
- An unsaved plan isn't put back if a colleague has changed one of the same parts. The funeral's screen doesn't mention an unsaved plan, so "Send the requests" sends the saved one.
- If a colleague has only just sent or released a funeral, a director's save can ask providers, or take the release back, with no warning.
- A decline on the day takes the whole schedule back from the family. Times earlier today can still be planned and accepted.
- Declining again after an offer has lapsed is recorded as a withdrawal, and mailed.
- A mail is given up, with only a line in the server's log, if the relay refuses it or is down for three days. One that's held past the funeral's day may still ask for an answer. A reminder counts as sent even if its only reader is disabled.
- Nobody is mailed when a funeral's name or message changes, or when a draft is deleted. A provider is told that a part's details have changed, but not which.
- A released schedule stays with the family even if one of its providers is disabled.
- Places are compared by their text, apart from spaces around it, so "St Mary's" and "St Marys" are two places. Two providers with one name can't be told apart.
- After an Accept, the next card moves into its place, so a second tap can accept that too.
- A family's Print has every funeral that they're in, and "Copy to share" leaves out the end times.
- It suits one home and not a national chain. Lists are paged in the browser, and an "Accept all" of more than about 9,000 requests is refused as too large.

## Reading the code
- share/ has the plan, its timetable and the preview of a change, which both the server and the page use.
- src/arrangement.stet has the steps from draft to release, src/consent.stet says what has to be true of them, and src/state.stet holds every change to that.
- src/access.stet says who may see what. src/arranging.stet, funerals.stet, requests.stet and family.stet are what the screens in site/src/ call.
- src/phase.stet says where a provider's request stands, and src/diary.stet decides what "Accept all" counts.
- src/helpers/ has what the tests share, starting with the funeral home in office.tests.

While you work on it, `stet run --watch` serves each edit at http://127.0.0.1:8081.

The page uses Stet's look, data table, sortable list, combobox, dialogs, menus, tabs and toasts. A part's provider is a plain select and not a searchable one, since a funeral home has few enough to scroll through. Relatives are added by a form and not a MultiSelect, since most are new and need a name and an address.

## Putting it online
Stet's pages are experimental.

For a hosting service, run `stet release --verify --target x86_64-linux-gnu` and then `stet deploy docker`, which adds a Dockerfile and out/backup. Ship everything in out/, and give it these settings. `stet doc DEPLOY BACKUPS` has the rest.
- HOST=0.0.0.0 serves other machines, and PORT is 8080 by default. HOSTS lists the names that people call it by, separated by commas, such as notes.example.com or a router's nas.lan or nas.fritz.box. The server refuses any other, apart from an address or a local name such as localhost.
- STET_BEHIND_PROXY=https says that a proxy in front of it handles TLS. With no proxy, as on a local network, set it to `none`. Passwords and cookies then travel unencrypted.
- DATA is the folder that it saves in, which has to be on a disk that lasts. After the first start, set DATA_THERE=1, so that it won't start empty if that disk is missing. Back it up with `out/backup --from FOLDER --to NEW_FOLDER`, and never with cp.
- ADMIN_EMAIL and ADMIN_PASSWORD add an admin. Use an address that's yours, since its mail can reset the password. If no admin can sign in, a new address adds another.
- TZ is the funeral home's time zone, such as Europe/London. It decides when a part has begun and when a day has passed.
- SMTP is the mail relay's HOST:PORT, and SMTP_LOGIN is user:password@HOST if it needs a login. MAIL_FROM is the sender's address, and SITE_URL is where a mail's links lead.

A build from before fixed times and offers won't start once either has been saved, so take a backup before you upgrade from one.
