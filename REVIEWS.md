# Reviews

## 2027-01-08, at ade7dfa

### What was tried
On the built server: a stranger and a reader on the writers' calls, eight presses at once, a repeated and a stale press, a kill and a restart, a log cut short, 260 invitations, 130 versions of a page, odd characters in names and values, values inside dates, addresses and other numbers, 2,500 random texts saved, repaired and saved again, random edits around a coincidence, the longest lines that references allow, and presses on up to 1,900 full pages. In the page: a double click, a press while offline, a press after changing the value or restoring a version, Undo, and a press or a rename while someone else edits. Only what follows went wrong.

### Bugs
**1. A large handbook locks everyone out of its contents, its facts and its editor.**
- Input: add the fact Desk, and 1,300 pages that each have the line `- Ask {{Desk}} at desk` 270 times. That's 6 KB a page and 8 MB in all, with no copy to find. Sign in as a reader, and open the home screen.
- Right answer: the list of pages. Each page is within every limit. README.md only warned that the finder runs out, at about 2,000 full pages, and said that it handles 3,000 pages of 6 KB.
- What it did: the home screen says only "Something went wrong." So do the fact's screen, where its owner would change the value, and for a writer, New page, Edit and the finder. Searching fails too. The calls get a 507, "this needs more than a request's memory limit", and a restart doesn't help. A page still opens for someone who has its address. With 1,200 such pages, the calls all work.
- The same calls fail by 800 full pages of Japanese prose, 1,200 of English bullets, or 2,000 of English prose. The home screen's also fails by 120 pages that each have 19,999 blank lines and then "x".

**2. A coincidence ends though neither its line nor the one above has changed, and the button then rewrites it.**
- Input: Leave was 25 and is now 30. One page says "Leave is 25 days.", and another has the text below. Mark both of its 25s as coincidences, and then change "# London" to "# London office".

      # London
      Open on weekdays.
      The room seats 25.
      # Paris
      Open on weekdays.
      The room seats 25.

- Right answer: there are still two coincidences, and no button. By NOTES.md, one lasts until its line is reworded or moved, or, for a line that the page has twice, until the line above changes.
- What it did: London's 25 is out of date again, with no warning, and "Repair 2 out of date" is offered. After the press, readers see "The room seats 30."

### For the owner to decide
Each of these was seen, and follows a gap that README.md or NOTES.md names. Most were decided when a writer pressed each copy's own row. The button now makes them without that, and past 200 rows, without showing them.

1. **Should a name be found inside an email address or a link?** The office manager was Priya Nair, with the spelling "Priya" as in the sample, and is now Sam Ortiz. One press turns "priya@example.com" into "Sam Ortiz@example.com", and "https://wiki.example.com/priya-nair/keys" into "https://wiki.example.com/Sam Ortiz/keys". Rule 8 says that a copy is never part of a longer email address, but the rules on matching only keep that for a value with an @.
2. **Should the button spare a right-for-now copy that an overlap hides?** The manager was Dana Whitfield, spelled "Ms Whitfield", and is now Dana Whitfield-Jones, spelled "Whitfield-Jones". One press turns "Ms Whitfield-Jones has the keys" into "Dana Whitfield-Jones-Jones has the keys". Rule 17 only holds for copies that are listed.
3. **Should it spare a coincidence that a longer copy hides?** Leave was 25 and is now 30, and the 25 in "The room seats 25 people" is a coincidence. Give 25 the spelling "25 people". The coincidence leaves its list, and one press makes the line "The room seats 30".
4. **Should a writer be told when a coincidence ends?** Correcting "Its" to "It's" later in the paragraph ends one. So does Undo on a repair, if the coincidence was marked in that line after the repair. The button then rewrites it.
5. **Should the button leave a copy that has more digits beside it?**

   | The fact | The page | After one press |
   |-|-|-|
   | Text, 25 to 30 | 2026-12-25, 25/12/2026 | 2026-12-30, 30/12/2026 |
   | Text, 555-0100 to 555-0142 | 212-555-0100 | 212-555-0142 |
   | Phone, 555-0100 to 555-0142 | 212 555 0100, 212/555-0100 | 212 555-0142, 212/555-0142 |
   | Price, 250 € to 300 € | 1 250 €, with an ordinary or a no-break space | 1 300 € |

6. **Should it leave a copy whose sign or code the new value repeats?** From 25 to $30, "$25" becomes "$$30". From 415 555 0100 to +1 415 555 0142, "+1 415 555 0100" becomes "+1 +1 415 555 0142".
7. **Should it leave a copy that differs in capitals?** From IT to Tech, "If it breaks" becomes "If Tech breaks".
8. **Should these old phone numbers be listed?** The finder misses 555-0100 in "Hours (9-17) 555-0100" and in "555-0100x12", so they stay wrong unnoticed.
