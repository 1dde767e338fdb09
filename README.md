# Facts Written Once

This is an office handbook whose prices, names and phone numbers live in one place, so that no page is left saying the old one. It's a web app, which several people sign in to.

- A **fact**, such as the front desk number, has a name, a value and an owner. It's text, a phone number or a price, and the last two are found however they're written. Its owner can give a value other spellings, such as "Ms Whitfield", and add values that it had before the handbook began.
- A **reference** puts a fact in a page, where readers always see its present value. A writer adds one by typing `@`, or the fact's name as `{{Front desk number}}`.
- A **copy** is a fact's value that someone typed by hand, so it won't follow the fact. The **finder** lists the copies, and one press repairs a copy by turning it into a reference.
- A copy is **out of date** if it's a value that the fact used to have. It's **right for now** if it's the present value, and will go out of date when that changes.
- A **coincidence** is a copy that a writer has marked as only looking like the fact. If there are 25 vacation days, the 25 in "The room seats 25" is one. It leaves the list of copies to repair.

## Try it
You need Stet, and Node 22.15 or later. Start the server from this folder:

    ADMIN_EMAIL=you@example.com ADMIN_PASSWORD=a-long-password stet run --watch

1. Open http://127.0.0.1:8081, and sign in with that address and password.
2. Press "Load a sample handbook", and open the page "Your first day". It ends with an old number: "Call the front desk on 555.0100."
3. Go to Facts, and open "Front desk number". It has two copies that are out of date, 555 0177 and 555.0100, and one that's right for now, 555-0142.
4. Press "Repair 2 out of date". The two old copies become references.
5. Press "Change value", enter 555-0199, and press "Save".
6. Open "Your first day" again. It now says "Call the front desk on 555-0199."

The page "Time off" didn't follow, since its 555-0142 is still typed by hand. Open it and press "Use the fact" to repair that one copy. The Finder screen lists the copies of every fact.

You can invite others on the People screen. With no mail settings, their links are printed in the terminal. The server also starts with no settings at all, but nobody can sign in until it has an admin. `stet test` runs the tests, and `stet prove` checks the proofs.

## What's proved and what's tested
What's proved holds for every input, and what's tested has only been tried on examples. The proofs cover who may change what, that readers are sent present values, that the finder's copies are real and whole, and that a repair changes nothing else. The screens, who can see what, and how long a coincidence lasts are only tested.

The numbers below are those of the rules in NOTES.md. The proofs trust Stet's store and sign-in, and say nothing of a call that panics or runs out of memory.

**Proved for every change to the handbook,** even by code that's added later (src/state.stet):
- Only a fact's owner or an admin changes or deletes it. That covers its kind, spellings and earlier values (2).
- Only a writer or an admin adds a fact, or adds, changes or deletes a page (3).
- A fact isn't deleted while a page uses it, and no page refers to a missing fact (4).
- A fact keeps every value that it has had, and every earlier value that it was given (6).
- A page's words, references, styles and chapter only change in a new version, and the one before is saved (9).
- A saved version is never rewritten. It only goes when its page does, or once it's over 100 versions old (9).
- A fact's owner is in the handbook's list of people (10). That this list follows the accounts is only tested.
- Nobody gets a name that someone else in that list has (13). Which names count as the same is only tested.

**Proved of changing a fact** (2, 6):
- A new value is saved as it was typed, less the spaces at its ends. An owner or an admin is only refused a valid one if the value has changed since they saw it.
- They're only refused an earlier value that the fact already has. They're only refused a spelling that's a repeat, a 21st, or for a value that the fact never had.
- Changing the kind, adding or removing a spelling, or adding an earlier value saves that change, and loses no value.
- They can delete any fact that no page uses, if it's still as they saw it.
- None of these changes another fact or a page.

**Proved of reading a page:**
- Whoever opens a page is sent its title and every line that isn't blank, in order, with each fact's present value (5). The values in search results and lists of facts are only tested.
- Only writers and admins can ask for a page's earlier versions (12). That no other reply gives one away is only tested.

**Proved of the finder:**
- Each listed copy was typed by hand in a saved page, and matches one of its fact's values or spellings (7).
- On a page that's searched, each such match is found, unless a copy that overlaps it hides it, as NOTES.md describes. A list of under 200 rows has all that were found for it (7).
- The list names every page that it left unsearched, and no page gives it over 200,000 copies (7). Which pages get searched, which handbooks are too large, and that no one page stops the finder, are only tested.
- A copy never begins or ends between two English letters or digits, or at the point, comma or narrow space inside a number. So 25 isn't found in 250 or 25.50 (8).
- A copy with an @ in it never runs on, by a dot, a plus sign or a hyphen, into a letter or digit. So help@example.com isn't found in it.help@example.com (8).
- A copy with no @ never runs up to an email address's @ by letters, digits, dots, plus signs, hyphens or underscores. So Priya isn't found in priya.nair@example.com (8).
- A phone number's copy has the same digits and +, and no half of a pair of brackets. A price's has the same amount, and the same sign on the same side (14). This doesn't cover a value or spelling that doesn't fit the kind, which is matched as text.

Those proofs rely on how the code reads words and numbers. It's proved to drop only spaces and invisible characters when it cuts text into words, and never to take one number in the digits 0 to 9 for another. The rest is only tested: other alphabets, capitals, invisible characters, apostrophes, dashes, times and fractions, which forms count as a phone number or a price, and when the digits beside one rule it out.

**Proved of repairs:**
- "Use the fact" turns the copy that the writer chose into a reference to its fact. Every other character, reference, style and page stays as it was (9).
- Marking a coincidence adds that one mark. Taking it back removes only that fact's marks on the copy. Neither changes a word (9).
- "Repair N out of date" repairs N copies, and only for a writer or an admin (3, 9).
- Each is an out-of-date row of its fact, in its list as that is at the press, and isn't a coincidence (15). That the list is still the one that the writer saw is only tested.
- None of them overlaps a coincidence of its own fact, or right-for-now words that reach beyond it, whether or not those are listed. Nor does any overlap another listed copy, unless that's a coincidence for another fact (15).
- A space parts each from every other letter or digit, and more than spaces part it from every digit (15). Which s is a closing 's is only tested.
- It repairs every other out-of-date row of its fact in that list, unless one of the row's ends is inside a present value or spelling.
- Each page that it repairs gets exactly one version, under the writer's name, and keeps every other character, reference and style. No other page changes, and no fact does (9, 15).

**Proved of editing a page:** keeping its coincidences changes none of the words that the writer typed.

**Checked at run time:** the store refuses a change that gives two facts one name, whatever its capitals and spaces (10). What an earlier release saved is checked at the start for missing facts and owners.

**Only tested:**
- Two facts can't have names that differ only in invisible characters (10). The store allows those, and `check_name_is_free` in src/facts.stet alone refuses them.
- A coincidence lasts, and stays on its words, through edits, repairs and changes of kind or spelling (16).
- Present words that are a coincidence for another fact don't hold the button back (15).
- A large handbook can still be listed, read and changed (17).
- A repair or a mark from an out-of-date screen is refused.
- A fair repair, mark, new kind or new name is accepted, and a fact's new name is saved.
- The finder's list has the right order, counts, quotations and labels, and leaves out a hidden copy.
- People only see what they may (1, 11), and nothing is lost when several act at once.
- A page is the same after it's turned into the editor's text and back.
- Every screen works, shows the button where it should, and follows a change while it's open.

The finder, its phone numbers and prices, coincidences through an edit, the button's choice and the whole server are each compared with a plain model on generated inputs, in share/finder.tests, share/number_matching.tests, share/coincidences.tests, src/repairable.tests and src/model.tests. test/finder_on_dense_pages.py tries the pages that are hardest to search.

## Limits
**What the finder matches**
- **A phone number** has 7 to 15 digits and perhaps a leading +, grouped by spaces, dots, dashes or round brackets, or not at all. A copy has the same digits and +, however they're grouped. It isn't a copy if a dot or a dash with no space joins it to more digits, or if it follows two or more digits in brackets.
- **Country codes aren't guessed.** 415-555-0142 isn't found in +1-415-555-0142 until it's given the spelling +1 415 555 0142.
- **A price** is an amount with one currency sign before or after it. A point or a comma before the last two digits marks cents, and commas or narrow spaces may separate thousands. Other forms don't fit, such as $0.655, 1.200 €, $025 or US$25. A copy has the same amount, and the same sign on the same side.
- Letters or a dash before a price's sign aren't read, so $25 is listed in "A$25" and "-$25".
- Only a narrow no-break space (U+202F) or a thin space (U+2009) joins a number's thousands. An ordinary space and a plain no-break space (U+00A0) separate numbers, since phone numbers use them. So 250 is still listed in "1 250" if that's typed with one of those.
- A value with no @ isn't found before an email address's @, so Priya isn't listed in priya.nair@example.com. It's found after the @, and inside a link.
- Values aren't found inside ordinary Chinese, Japanese or Korean sentences, since they run together with the letters beside them. So 555-0100 isn't listed in "電話は555-0100です".
- A value or a spelling that doesn't fit its fact's kind is matched as text. Whatever the kind, a copy begins and ends where whole words do.

**Repairs and coincidences**
- To tell whether a copy is part of something longer, a fact's button only goes by the characters beside it (rule 15). That spares links, dates and longer numbers, but "$10/day" waits for its row, and "$10 million" doesn't.
- A coincidence can end when its page is edited (rule 16), and the button can then repair those words.
- One press has to fit in a request's memory. On 200 pages of 10,000 lines each it doesn't, so it's refused, and those are left to their rows.

**Names and values**
- A value has up to 20 spellings, and each of those up to 200 characters, as a value does.
- Nobody can take a name that someone else has, but lookalike letters of other alphabets differ. So "Wes" with a Cyrillic е isn't taken for "Wes". Nor is a name that's disguised by a blank character, such as an empty Braille cell, or by one that reverses the text.
- A draft names its facts. If one is renamed and another takes its name before the page is saved, the page gets the other fact, with no warning.

**Size**
- The finder leaves out a page that takes over 200,000 steps to search. It takes a step for each word or sign that a reader sees, each time that one fits a value so far, for each character that it compares with a phone number or a price, each time that it does, for each match, and for each character of a copy. A full page of ordinary prose takes under a tenth of that, however often the values have changed. A page that's left out is named as not searched, with a link, on the finder's screen, on each fact's and on its own. It can still be read, edited and deleted.
- **A handbook is too large to search** past 120 MB of the text that readers see, counting 10 bytes more for each line and 1,000 for each page. The finder also stops past 20 million steps in all, where a page that's left out counts as 200,000. That's about 4,000 full pages of English prose, or 1,900 of Japanese. Past either limit the finder says so, and its link has no count. A search says so past the first. Everything else still works, and the copies beside each page can still be settled.
- A list has up to 20,000 pages. Past that the home screen shows them a part at a time, a fact's screen counts the rest of its uses, and the editor only suggests the chapters of the first part. A list cuts a title at 1,000 bytes, which only its references can take it past.
- Most calls read every fact and former value, and there's no limit on how many of those there are. Tens of thousands of former values would slow the finder for as long as their fact exists.

## How large a handbook can be
The finder and a search read every page each time that they're asked. These times are the built server's, on eight cores.

| Handbook | List the pages | Search | Finder |
|-|-|-|-|
| 300 pages of 6 KB, and 300 facts (test/finder_counts.py) | under 0.1 s | under 0.1 s | 0.1 s |
| 1,300 pages of 6 KB in short lines (test/screens_within_search_limits.py) | under 0.1 s | 0.1 s | 0.8 s |
| 120 pages of 19,999 blank lines (the same) | under 0.1 s | 0.1 s | 0.2 s |
| 1,500 full pages of Japanese prose, 89 MB (the same) | under 0.1 s | 1.2 s | 2.3 s |
| 1,900 of those, 113 MB | under 0.1 s | 1.5 s | 2.7 s |
| 4,000 full pages of English prose, 79 MB | under 0.1 s | 0.2 s | 4.8 s |
| 30,000 of those, 590 MB | 0.1 s a part | too large | too large |
| 95,000 pages of one line | 0.1 s a part | under 0.5 s | under 0.5 s |

On the last two, pages could still be added, read, edited and deleted, and a fact's value changed. Chromium takes about 4 s to draw a list of 20,000 pages. test/screens_past_search_limits.py and test/screens_past_list_limit.py make a handbook too large in each way that it can grow. On a much slower machine, the server may end a search that's near the limits after ten seconds, with only "Something went wrong".

With 100 facts of each kind, five spellings each, and pages full of numbers, the finder took under 0.1 s (test/finder_on_numbers.py). One press searches the handbook again, and other changes wait meanwhile. It repaired 80 copies on 40 pages in under 0.1 s (test/press_many_copies.py), and 200 full pages out of 1,500 in 2.2 s (test/press_largest_change.py).

## Putting it online
Stet's pages are experimental, and `stet doc KNOWN.pages` lists their known bugs.

For a hosting service, run `stet release --verify --target x86_64-linux-gnu` and then `stet deploy docker`, which adds a Dockerfile and out/backup. Ship everything in out/, and give it these settings. `stet doc DEPLOY BACKUPS` has the rest.
- HOST=0.0.0.0 serves other machines, and PORT is 8080 by default. HOSTS lists the names that people call it by, separated by commas, such as notes.example.com or a router's nas.lan or nas.fritz.box. The server refuses any other, apart from an address or a local name such as localhost.
- STET_BEHIND_PROXY=https says that a proxy in front of it handles TLS. With no proxy, as on a local network, set it to `none`. Passwords and cookies then travel unencrypted.
- DATA is the folder that it saves in, which has to be on a disk that lasts. After the first start, set DATA_THERE=1, so that it won't start empty if that disk is missing. Back it up with `out/backup --from FOLDER --to NEW_FOLDER`, and never with cp. A release from before kinds and spellings can't open what this one has saved, so back up before you upgrade.
- ADMIN_EMAIL and ADMIN_PASSWORD add an admin. Use an address that's yours, since its mail can reset the password. If no admin can sign in, a new address adds another. Any admin can demote or disable the others.
- SMTP is the mail relay's HOST:PORT, and SMTP_LOGIN is user:password@HOST if it needs a login. MAIL_FROM is the sender's address, and SITE_URL is where a mail's links lead.

## Reading the code
NOTES.md has the rules, including those that SPEC.md doesn't give.
- share/ has the plain functions that the server and the editor's preview both use. Start at body.stet, and go on through markup, words, prefixes, matching, numbers, number_matching, finder and repairs. coincidences.stet follows a page's coincidences through an edit.
- src/ is the server. state.stet has the saved data and its rules, and access.stet says who may see and do what. The handbook's tables are private to those two.
- In src/, copies.stet serves the finder's list. survey.stet searches the handbook for it, within search_limits.stet, and listing.stet quotes each row. settling.stet has what a row's buttons do. batches.stet has the button that repairs many, and repairable.stet says which copies it may take.
- site/ is the page, which starts in site/src/app.stet.
- A .tests file tests the code that it's named for. src/main.tests starts the server for the scenes, src/model.tests compares it with a model, and src/upgrades.tests opens what earlier releases saved.
- test/ has scripts that try the built server on large inputs, and `stet test --scripts` runs them. Each name begins with what it tries: the finder, a press or the screens. play.sh opens the page in Chromium.

The page uses Stet's look, data_table, diff_view, icons, dialog, toasts, tabs, menus, tooltips and combobox. These parts were left:
- code_view, since a page is prose, and needs no line numbers or syntax colors.
- panes, since the editor and its preview have to stack on a phone.
- tree_view and sortable, since chapters are one level deep and in alphabetical order.
- shortcuts, since there are too few commands for a palette.
- combobox's selects, for a fact's owner, since an office's people fit in a plain select.
- combobox's MultiSelect, for a value's spellings, since there are no options to pick from, and each is saved or refused by itself.
- data_table, for the finder alone, whose rows are quotations that also have to fit in a page's margin.
