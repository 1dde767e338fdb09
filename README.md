# Facts Written Once

An office handbook whose prices, names and phone numbers live in one place. A writer drops a fact into a page by typing `@`, or its name as `{{Front desk number}}`, and readers see its present value. The finder lists each place where a present or former value is still typed by hand. One press turns that into a live reference, or marks it as a coincidence.

    ADMIN_EMAIL=you@example.com ADMIN_PASSWORD=a-long-password stet run --watch

Open http://127.0.0.1:8081, sign in, and press "Load a sample handbook" to try it. Invite others on the People screen. With no mail settings, their links are printed in the terminal. The server also starts with no settings at all, but nobody can sign in until it has an admin. `stet test` runs the tests. Both commands need Node 22.15 or later.

NOTES.md has the rules, and what was decided where SPEC.md is silent.

## What's proved and what's tested
**Proved for every mutation,** trusting Stet's store and sign-in:
- Only a fact's owner or an admin changes or deletes it.
- Only a writer or an admin adds a fact, or adds, changes or deletes a page.
- A fact isn't deleted while a page refers to it.
- When a fact's value changes, it keeps the old one and all those before.

**Proved of one function:**
- The check of who may change a fact always lets in its owner and the admins. That their change is then saved is only tested.
- The matcher never begins or ends a match between two English letters or digits, or beside the point or comma inside a number. So 25 isn't found in 250 or 25.50. That it finds every real copy, how it treats other alphabets, and the code that feeds it lines and lists its matches are only tested.

**Checked on every change,** which is refused if they fail: a page refers only to facts that exist, a fact's owner has an account, and no two facts share a name.

**Only tested:** that readers see present values, that a repair changes nothing but its copy, how long a coincidence lasts, who can see what, people acting at once, and every screen.

The finder searches afresh each time that it's asked. For 300 pages of 6 KB and 300 facts, that took 0.15 s (test/large_handbook.py). A handbook ten times that size would want a cache.

## Reading the code
- share/ has the plain functions that the server and the editor's preview both use. Start at body.stet, and go on through markup, words, matching, finder and repairs.
- src/ is the server. state.stet has the saved data and its rules, and access.stet says who may see and do what. The handbook's tables are private to those two.
- site/ is the page, which starts in site/src/app.stet.

The page uses Stet's look, data_table, diff_view, icons, dialog, toasts, tabs, menus, tooltips and combobox. These parts were left:
- code_view, since a page is prose, and needs no line numbers or syntax colors.
- panes, since the editor and its preview have to stack on a phone.
- tree_view and sortable, since chapters are one level deep and in alphabetical order.
- shortcuts, since there are too few commands for a palette.
- combobox's selects, for a fact's owner, since an office's people fit in a plain select.
- data_table, for the finder alone, whose rows are quotations that also have to fit in a page's margin.

## Putting it online
Stet's pages are experimental, and `stet doc KNOWN.pages` lists their known bugs.

For a hosting service, run `stet release --verify --target x86_64-linux-gnu` and then `stet deploy docker`, which adds a Dockerfile and out/backup. Ship everything in out/, and give it these settings. `stet doc DEPLOY BACKUPS` has the rest.
- HOST=0.0.0.0 serves other machines, and PORT is 8080 by default. HOSTS lists the names that people call it by, separated by commas, such as notes.example.com or a router's nas.lan or nas.fritz.box. The server refuses any other, apart from an address or a local name such as localhost.
- STET_BEHIND_PROXY=https says that a proxy in front of it handles TLS. With no proxy, as on a local network, set it to `none`. Passwords and cookies then travel unencrypted.
- DATA is the folder that it saves in, which has to be on a disk that lasts. After the first start, set DATA_THERE=1, so that it won't start empty if that disk is missing. Back it up with `out/backup --from FOLDER --to NEW_FOLDER`, and never with cp.
- ADMIN_EMAIL and ADMIN_PASSWORD add an admin. Use an address that's yours, since its mail can reset the password. If no admin can sign in, a new address adds another. Any admin can demote or disable the others.
- SMTP is the mail relay's HOST:PORT, and SMTP_LOGIN is user:password@HOST if it needs a login. MAIL_FROM is the sender's address, and SITE_URL is where a mail's links lead.
