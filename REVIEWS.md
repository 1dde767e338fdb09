# Reviews

## 2027-01-08, at ade7dfa

### What was tried
On the built server: a stranger and a reader on the writers' calls, eight presses at once, a repeated and a stale press, a kill and a restart, a log cut short, 260 invitations, 130 versions of a page, odd characters in names and values, values inside dates, addresses and other numbers, 2,500 random texts saved, repaired and saved again, random edits around a coincidence, the longest lines that references allow, and presses on up to 1,900 full pages. In the page: a double click, a press while offline, a press after changing the value or restoring a version, Undo, and a press or a rename while someone else edits. Only what follows went wrong.

### Bugs
**1. A large handbook locks everyone out of its contents, its facts and its editor.**
- Input: add the fact Desk, and 1,300 pages that each have the line `- Ask {{Desk}} at desk` 270 times. That's 6 KB a page and 8 MB in all, with no copy to find. Sign in as a reader, and open the home screen.
- Right answer: the list of pages. Each page is within every limit. README.md only warned that the finder runs out, at about 2,000 full pages, and said that it handles 3,000 pages of 6 KB.
- What it did: the home screen says only "Something went wrong." So do the fact's screen, where its owner would change the value, and for a writer, New page, Edit and the finder. Searching fails too. The calls get a 507, "this needs more than a request's memory limit", and a restart doesn't help. A page still opens for someone who has its address. With 1,200 such pages, the calls all work.
- The same calls fail by 800 full pages of Japanese prose, 1,200 of English bullets, or 2,000 of English prose. The home screen's also fails by 120 pages that each have 19,999 blank lines and then "x".

**2. A coincidence ends though neither its line nor the one above has changed, and the button then rewrites it.**
- Input: Leave was 25 and is now 30. One page says "Leave is 25 days.", and another has the text below. Mark both of its 25s as coincidences, and then change "# London" to "# London office".

      # London
      Open on weekdays.
      The room seats 25.
      # Paris
      Open on weekdays.
      The room seats 25.

- Right answer: there are still two coincidences, and no button. By NOTES.md, one lasts until its line is reworded or moved, or, for a line that the page has twice, until the line above changes.
- What it did: London's 25 is out of date again, with no warning, and "Repair 2 out of date" is offered. After the press, readers see "The room seats 30."

### For the owner to decide
Each of these was seen, and follows a gap that README.md or NOTES.md names. Most were decided when a writer pressed each copy's own row. The button now makes them without that, and past 200 rows, without showing them.

1. **Should a name be found inside an email address or a link?** The office manager was Priya Nair, with the spelling "Priya" as in the sample, and is now Sam Ortiz. One press turns "priya@example.com" into "Sam Ortiz@example.com", and "https://wiki.example.com/priya-nair/keys" into "https://wiki.example.com/Sam Ortiz/keys". Rule 8 says that a copy is never part of a longer email address, but the rules on matching only keep that for a value with an @.
2. **Should the button spare a right-for-now copy that an overlap hides?** The manager was Dana Whitfield, spelled "Ms Whitfield", and is now Dana Whitfield-Jones, spelled "Whitfield-Jones". One press turns "Ms Whitfield-Jones has the keys" into "Dana Whitfield-Jones-Jones has the keys". Rule 17 only holds for copies that are listed.
3. **Should it spare a coincidence that a longer copy hides?** Leave was 25 and is now 30, and the 25 in "The room seats 25 people" is a coincidence. Give 25 the spelling "25 people". The coincidence leaves its list, and one press makes the line "The room seats 30".
4. **Should a writer be told when a coincidence ends?** Correcting "Its" to "It's" later in the paragraph ends one. So does Undo on a repair, if the coincidence was marked in that line after the repair. The button then rewrites it.
5. **Should the button leave a copy that has more digits beside it?**

   | The fact | The page | After one press |
   |-|-|-|
   | Text, 25 to 30 | 2026-12-25, 25/12/2026 | 2026-12-30, 30/12/2026 |
   | Text, 555-0100 to 555-0142 | 212-555-0100 | 212-555-0142 |
   | Phone, 555-0100 to 555-0142 | 212 555 0100, 212/555-0100 | 212 555-0142, 212/555-0142 |
   | Price, 250 € to 300 € | 1 250 €, with an ordinary or a no-break space | 1 300 € |

6. **Should it leave a copy whose sign or code the new value repeats?** From 25 to $30, "$25" becomes "$$30". From 415 555 0100 to +1 415 555 0142, "+1 415 555 0100" becomes "+1 +1 415 555 0142".
7. **Should it leave a copy that differs in capitals?** From IT to Tech, "If it breaks" becomes "If Tech breaks".
8. **Should these old phone numbers be listed?** The finder misses 555-0100 in "Hours (9-17) 555-0100" and in "555-0100x12", so they stay wrong unnoticed.

## 2027-01-08, a second review, at a044ecb

### What was tried
This looked where the review above didn't, and leaves its findings as they are.

On the built server: invitations that were repeated, disabled or withdrawn, a reset link for someone who's disabled, two admins demoting each other at once, ADMIN_EMAIL set to a member's address, a mail relay that's down across a restart or refuses one address, an upgrade from the release before kinds, 100 versions of full pages, edits of up to 3,000 lines around a coincidence, searching, and about 90 ways of writing numbers and addresses.

In Chromium: the editor's caret, drafts and conflicts, saving offline or slowly, a page that's deleted or a writer who's demoted during an edit, dialogs while someone else changes the fact, Back after signing out, a page left open through a restart, 600 facts in the picker, Hebrew, and full pages in the editor and the history. Only what follows went wrong.

### Bugs
In the first two, Leave was 25 and is now 30, and another page says "Leave is 25 days." Both have the same effect as bug 2 above, but need no repeated line.

**1. Deleting a page's last line can end a coincidence on the line before, and the button then rewrites it.**
- Input: a page has the two lines "The room seats 25. " and "Book it a day ahead." The first ends with a space. Mark its 25 as a coincidence, and then delete the second line in the editor.
- Right answer: it's still a coincidence, and there's no button. By NOTES.md, one lasts until its line is reworded or moved, and the writer didn't touch that line. Without the space, it does last.
- What it did: the 25 is out of date again, with no warning, and "Repair 2 out of date" is offered. After the press, readers see "The room seats 30."

**2. Swapping the lines on either side of a coincidence ends it, and the button then rewrites it.**
- Input: mark the 25 below as a coincidence, and then swap the first bullet and the last.

      - Open on weekdays.
      - The room seats 25.
      - Book it a day ahead.

- Right answer: it's still a coincidence, by the same rule. Its line has the same words, and is still the second.
- What it did: as in bug 1. After the press, readers see "The room seats 30."

**3. A reader can take a name that's shown just as someone else's is.**
- Input: Wes is a writer. One reader changes her name to "Wes" followed by U+2800, a blank Braille cell. Another changes hers to U+202E, which reverses the text, followed by "seW".
- Right answer: both are refused, by rule 13, since a fact could be handed to the wrong Wes. NOTES.md says that invisible characters make no difference, and README.md only excepts the letters of other alphabets.
- What it did: both were saved, and the People screen shows three people called Wes. It takes intent, and gains no more than the Cyrillic е that README.md admits to.

### For the owner to decide
Each of these was seen.

1. **Should a coincidence outlast an edit that leaves its words alone?** Add a step above "2. It seats 25.", and renumber that to 3. The coincidence ends, and one press makes it "It seats 30." The same happens after adding a space to the end of its line, making the line a bullet, or moving a longer section from below it to above it.
2. **Should a draft keep the fact that was picked for it?** A writer picks Door code, which is 1111, for a new page. Before she saves, it's renamed Front door code, and a new fact called Door code is added, with 9999. Her page saves with no warning, and readers see "Front door: 9999".
3. **Should values be found in Chinese, Japanese and Korean sentences?** Nothing is listed for the old phone number 555-0100 in "電話は555-0100です", "请拨打555-0100" or "555-0100으로", or for the old name 田中 in "鍵は田中さんに聞いてください". That's how those languages are ordinarily written, so such copies stay wrong unnoticed.
4. **Should the button leave a copy that's only part of a name, an amount or a link?** These add to question 5 above.

   | The fact | The page | After one press |
   |-|-|-|
   | Text, Ann to Sam | Mary-Ann | Mary-Sam |
   | Price, $10 to $12 | $10 million | $12 million |
   | Phone, 020 7946 0958 to 020 7946 0111 | +44 (0)20 7946 0958 | +44 020 7946 0111, whose 0 mustn't be dialed |
   | Text, example.com/help to example.com/support | example.com/help-desk | example.com/support-desk |

5. **Should deleting a fact warn that earlier versions use it?** A writer blanks a page by mistake, and the owner of its fact, a reader, deletes that as unused. The page can't then be restored. Its history still has the text to copy, with "{{a deleted fact}}" in place of the name.
6. **Should Ctrl+Z take back an inserted fact?** It doesn't. If a paragraph is selected, "Insert a fact" replaces it, and Ctrl+Z doesn't bring it back.
7. **Should a click end an @ mention?** Type "@", click in another line and press Enter. The first fact in the list goes in at the @, and no line is broken at the caret.

### Seen, but not counted
Chromium stalled for over two minutes in about half of the runs that opened several full pages in quick succession. It was always on going from the history to the editor of a page that's "25, " 4,900 times. The time was spent in the browser's own code, that page alone didn't cause it, and prose never did.
