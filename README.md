# Facts Written Once

An office handbook whose prices, names and phone numbers live in one place. A writer drops a fact into a page by typing `@`, or its name as `{{Front desk number}}`, and readers see its present value. The finder lists each place where a present or former value is still typed by hand. One press turns that into a live reference, or marks it as a coincidence. If a fact has two or more copies that are out of date, a button above them repairs them all.

A fact is text, a phone number or a price, and the last two are found however they're written. Its owner can also give any of its values other spellings, such as "Ms Whitfield", and add values that it had before the handbook began.

    ADMIN_EMAIL=you@example.com ADMIN_PASSWORD=a-long-password stet run --watch

Open http://127.0.0.1:8081, sign in, and press "Load a sample handbook" to try it. Invite others on the People screen. With no mail settings, their links are printed in the terminal. The server also starts with no settings at all, but nobody can sign in until it has an admin. `stet test` runs the tests. Both commands need Node 22.15 or later.

NOTES.md has the rules, and what was decided where SPEC.md is silent.

## Limits
- **A phone number** has 7 to 15 digits and perhaps a leading +, grouped by spaces, dots, dashes or round brackets, or not at all. A copy has the same digits and +, however they're grouped. It isn't a copy if a dot or a dash with no space joins it to more digits, or if it follows two or more digits in brackets.
- **Country codes aren't guessed.** 415-555-0142 isn't found in +1-415-555-0142 until it's given the spelling +1 415 555 0142.
- **A price** is an amount with one currency sign before or after it. A point or a comma before the last two digits marks cents, and commas or narrow spaces may separate thousands. Other forms don't fit, such as $0.655, 1.200 €, $025 or US$25. A copy has the same amount, and the same sign on the same side.
- Letters or a dash before a price's sign aren't read, so $25 is listed in "A$25" and "-$25".
- A value or a spelling that doesn't fit its fact's kind is matched as text. Whatever the kind, a copy begins and ends where whole words do.
- A value has up to 20 spellings, and each of those up to 200 characters, as a value does.
- The finder leaves out a page that takes over 200,000 steps to search. It takes a step for each word or sign that a reader sees, each time that one fits a value so far, for each character that it compares with a phone number or a price, each time that it does, for each match, and for each character of a copy. A full page of ordinary prose takes under a tenth of that, however often the values have changed. A page that's left out is named as not searched, with a link, on the finder's screen, on each fact's and on its own. It can still be read, edited and deleted.
- That limit is on one page, so several pages near it can together exhaust the finder. Eight with 98,000 copies each ran it out of memory. They can still be opened and deleted. About 2,000 full pages of prose exhaust it too.
- Only a narrow no-break space (U+202F) or a thin space (U+2009) joins a number's thousands. An ordinary space and a plain no-break space (U+00A0) separate numbers, since phone numbers use them. So 250 is still listed in "1 250" if that's typed with one of those.
- Nobody can take a name that someone else has, but lookalike letters of other alphabets differ. So "Wes" with a Cyrillic е isn't taken for "Wes".

## What's proved and what's tested
The numbers are those of the rules in NOTES.md. The proofs trust Stet's store and sign-in, and say nothing of a call that panics.

**Proved for every mutation,** including any that's added later (src/state.stet):
- Only a fact's owner or an admin changes or deletes it, which covers its kind, spellings and earlier values (2).
- Only a writer or an admin adds a fact, or adds, changes or deletes a page (3).
- A fact isn't deleted while a page refers to it, and no page is left referring to a missing fact (4).
- When a fact's value changes, it keeps the old one and all those before. No earlier value is lost either (6).
- A page's words, references, styles and chapter only change in a new version, and the one before is saved (9).
- An earlier version is only ever saved from the page as it stood, and only goes with its page or once it's over 100 versions old (9).
- A fact's owner is in the handbook's list of people (10). That this list follows the accounts is only tested.
- Nobody gets a name that someone else in that list has (13). Which names count as the same, and that a free one is accepted, are only tested.

**Proved of particular queries and mutations:**

| Rule | What's proved | Where that stops, and tests take over |
|-|-|-|
| 2 | An owner or an admin is only refused a new value if the old one has changed since they saw it. Otherwise what they typed, trimmed, becomes the value. They can delete any fact that no page refers to, if it's still as they saw it. Neither touches another fact or a page. | That a trimmed value is still a valid one. That a new name is saved. |
| 16 | Changing a fact's kind, adding or removing a spelling, or adding an earlier value saves just that, and touches no other value, fact or page. An owner or an admin is only refused an earlier value that the fact already has, or a spelling that's a repeat, a 21st, or for a value that the fact has never had. | That a new kind is accepted, and showing all of this on the fact's screen. |
| 5 | Whoever opens a page is sent its title and every line that isn't blank, in order, with the typed words and each fact's present value. | Drawing that, following a change on an open screen, and the values in search results and lists of facts. |
| 7 | Each listed copy is in a saved page, was typed by hand, and matches a present or former value of its fact, or a spelling of one. Wherever one of those is typed on a page that's searched, and isn't part of a longer number or email address, the finder gives that copy or one that hides it, by the rules on overlaps in NOTES.md. A list of under 200 has all of those that were asked for. | For text, "matches" means that the code cuts both into the same words. That's proved to drop only spaces and invisible characters, and to keep different numbers distinct. Which signs join a word, which letters count as the same, and which of a value's dashes are optional are only tested. For a phone number or a price, it means that the code reads both as the same number. Which forms it reads, what rules a copy out, and that it finds all the rest that text does are only tested. So are the list's order, counts, quotations and out-of-date labels, and that it leaves out a hidden copy. |
| 8 | No copy that's listed, repaired or marked begins or ends between two English letters or digits, or beside the point, comma or narrow space inside a number, even where typed text meets a reference or has an invisible character in it. So 25 isn't found in 250 or 25.50. No copy that has an @ in it runs on, by a dot, a plus sign or a hyphen, into a letter or digit. | Other alphabets, apostrophes, times, fractions and minus signs, and which characters are invisible. |
| 9 | A repair turns the copy with the place, text and fact that the writer sent into a reference to that fact. Every other character, reference, style and page stays as it was. Marking a coincidence adds that one mark, and taking it back removes just that fact's marks over the copy. Neither changes anything else on the page. | That a fair repair or mark is accepted, and one from an out-of-date screen is refused. That a repair leaves other coincidences on their words, and how long those last through edits and changes of kind or spelling. |
| 12 | The two functions that give out earlier versions let in only writers and admins. | That no other reply gives away what a version said. |
| 14 | The finder's list names just those pages that it was asked about and didn't search. No page gives it over 200,000 copies. | Which pages are within the limit, the time and memory that a page takes (test/dense_pages.py), and showing the names. |
| 15 | Unless it matches a value or spelling that doesn't fit the kind, a phone number's copy has just the digits and + of one of the fact's values or spellings, and only whole pairs of brackets. A price's has the same amount, and the same sign on the same side. | Which values fit, and which characters count as digits, points, currency signs or invisible. That the digits beside a copy aren't part of its number, beyond rule 8. |
| 3, 9, 17, 18 | Only a writer or an admin can repair a fact's copies in one press. Of the copies that the finder gives, a press links just that fact's out-of-date ones, less its coincidences and any that overlap another listed copy, unless that's another fact's coincidence. So it takes no words from a listed copy that's right for now. It links as many as the button said. A page that has some gets exactly one version, under the writer's name, and keeps every other character, reference and style. No other page changes, and no fact does. | Where the button is shown, and the message. That a fair press is accepted, and one from an out-of-date screen is refused. That the page's coincidences stay on their words. |

**Checked at run time:** the store refuses a change that gives two facts one name (10). Rows that another release saved are checked at the start for missing facts and owners.

**Only tested:** who can see what (1, 11 and 12), turning the editor's text into a page and back, people acting at once, and every screen. The finder, its phone numbers and prices, and the whole server are each compared with a plain model on generated inputs, in share/finder.tests, share/number_matching.tests and src/main.tests.

The finder searches afresh each time that it's asked. For 300 pages of 6 KB and 300 facts, that took under 0.2 s (test/large_handbook.py). With ten times the pages it took 1.4 s, which would want a cache. With 100 facts of each kind, five spellings each, and pages full of numbers, it took under 0.1 s (test/many_numbers.py). One press repaired 80 copies on 40 pages in under 0.1 s, and 100,000 on five pages in under 1 s (test/many_repairs.py). For 1,500 full pages it took 3 s, and other changes wait meanwhile (test/largest_press.py).

## Reading the code
- share/ has the plain functions that the server and the editor's preview both use. Start at body.stet, and go on through markup, words, prefixes, matching, numbers, number_matching, finder and repairs.
- src/ is the server. state.stet has the saved data and its rules, and access.stet says who may see and do what. The handbook's tables are private to those two. copies.stet has the finder's list and its repairs, and batches.stet chooses the copies that one press repairs.
- site/ is the page, which starts in site/src/app.stet.

The page uses Stet's look, data_table, diff_view, icons, dialog, toasts, tabs, menus, tooltips and combobox. These parts were left:
- code_view, since a page is prose, and needs no line numbers or syntax colors.
- panes, since the editor and its preview have to stack on a phone.
- tree_view and sortable, since chapters are one level deep and in alphabetical order.
- shortcuts, since there are too few commands for a palette.
- combobox's selects, for a fact's owner, since an office's people fit in a plain select.
- combobox's MultiSelect, for a value's spellings, since there are no options to pick from, and each is saved or refused by itself.
- data_table, for the finder alone, whose rows are quotations that also have to fit in a page's margin.

## Putting it online
Stet's pages are experimental, and `stet doc KNOWN.pages` lists their known bugs.

For a hosting service, run `stet release --verify --target x86_64-linux-gnu` and then `stet deploy docker`, which adds a Dockerfile and out/backup. Ship everything in out/, and give it these settings. `stet doc DEPLOY BACKUPS` has the rest.
- HOST=0.0.0.0 serves other machines, and PORT is 8080 by default. HOSTS lists the names that people call it by, separated by commas, such as notes.example.com or a router's nas.lan or nas.fritz.box. The server refuses any other, apart from an address or a local name such as localhost.
- STET_BEHIND_PROXY=https says that a proxy in front of it handles TLS. With no proxy, as on a local network, set it to `none`. Passwords and cookies then travel unencrypted.
- DATA is the folder that it saves in, which has to be on a disk that lasts. After the first start, set DATA_THERE=1, so that it won't start empty if that disk is missing. Back it up with `out/backup --from FOLDER --to NEW_FOLDER`, and never with cp. A release from before kinds and spellings can't open what this one has saved, so back up before you upgrade.
- ADMIN_EMAIL and ADMIN_PASSWORD add an admin. Use an address that's yours, since its mail can reset the password. If no admin can sign in, a new address adds another. Any admin can demote or disable the others.
- SMTP is the mail relay's HOST:PORT, and SMTP_LOGIN is user:password@HOST if it needs a login. MAIL_FROM is the sender's address, and SITE_URL is where a mail's links lead.
