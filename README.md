# Funeral Day

A planner for one funeral home. A director lays out a funeral's parts in order, and the app works out when each begins. Providers accept or decline their own parts. Once all have accepted, she releases the schedule, and the family can read, print and share it. Before she saves a change, she's shown whom it will ask again. NOTES.md has the rules, and what was decided where SPEC.md is silent.

## Starting it

    ADMIN_EMAIL=you@example.com ADMIN_PASSWORD=a-long-password stet run --watch

That needs Node 22.15 or later. Open http://127.0.0.1:8081 and sign in. Put your name and phone number in your account, invite providers under People, and then open a funeral. Until a mail relay is set, each mail is printed, including the invitations' links.

Everyone else is invited. An admin can do all that a director can, and can also give roles, and demote or disable another admin.

## What's proved
`stet prove` shows that no mutation breaks these, and they're checked again as each change is saved:
- A schedule is only ever released while it has a part, and every part's provider has accepted its current date, time and place.
- A part whose provider, date, time or place changes has to be answered afresh. Every other answer stands, and only its provider can change it.
- Only a director opens, plans, releases or cancels a funeral, or changes its family.
- A funeral begins as a draft, is only deleted as one, and stays canceled once it's canceled.

These are proved of the functions that decide them. That the queries and mutations pass those the right values is only tested.
- The first part begins the day. Each later one begins with the part before it if it's marked so, and otherwise as soon as all the earlier ones are over and its travel time has passed.
- An answer is taken exactly when it names a current request of a funeral that isn't canceled. Any other changes nothing.
- A family is given times only while they're released, and only times and places that were accepted. Nobody outside that family is given its view.
- A provider is given only requests that are addressed to them. That each comes with the right title and instructions is only tested.

## What's only tested
Everything else: all that the page shows, the mail, the history, dates that have passed, accounts, that no other route gives anything away, and what happens in races, crashes and a bad network. Run `stet test --scripts`.

## Reading the code
- share/ has the plan and its timetable, which both the server and the page use.
- src/arrangement.stet has the steps from draft to release, src/consent.stet says what has to be true of them, and src/state.stet holds every change to that.
- src/access.stet says who may see what. src/arranging.stet, funerals.stet, requests.stet and family.stet are what the screens in site/src/ call.
- src/office.tests sets up the funeral home that most tests start from.

The page uses Stet's look, data table, sortable list, combobox, dialogs, menus, tabs and toasts. A part's provider is a plain select and not a searchable one, since a funeral home has few enough to scroll through. Relatives are added by a form and not a MultiSelect, since most are new and need a name and an address. Lists are paged in the browser, which suits one home's funerals and not a national chain's.

## Putting it online
Stet's pages are experimental.

For a hosting service, run `stet release --verify --target x86_64-linux-gnu` and then `stet deploy docker`, which adds a Dockerfile and out/backup. Ship everything in out/, and give it these settings. `stet doc DEPLOY BACKUPS` has the rest.
- HOST=0.0.0.0 serves other machines, and PORT is 8080 by default. HOSTS lists the names that people call it by, separated by commas, such as notes.example.com or a router's nas.lan or nas.fritz.box. The server refuses any other, apart from an address or a local name such as localhost.
- STET_BEHIND_PROXY=https says that a proxy in front of it handles TLS. With no proxy, as on a local network, set it to `none`. Passwords and cookies then travel unencrypted.
- DATA is the folder that it saves in, which has to be on a disk that lasts. After the first start, set DATA_THERE=1, so that it won't start empty if that disk is missing. Back it up with `out/backup --from FOLDER --to NEW_FOLDER`, and never with cp.
- ADMIN_EMAIL and ADMIN_PASSWORD add an admin. Use an address that's yours, since its mail can reset the password. If no admin can sign in, a new address adds another.
- TZ is the funeral home's time zone, such as Europe/London. It decides when a day has passed.
- SMTP is the mail relay's HOST:PORT, and SMTP_LOGIN is user:password@HOST if it needs a login. MAIL_FROM is the sender's address, and SITE_URL is where a mail's links lead.
