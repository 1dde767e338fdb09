# Notes

## Rules that always hold
1. Nobody who isn't signed in sees a page or a fact. Only an admin from the server's settings, or someone whom an admin has invited, can sign in, since a handbook holds door codes.
2. Only a fact's owner or an admin can change it, rename it, hand it over or delete it. Its kind, its spellings and its earlier values are part of it.
3. Only a writer or an admin can add a fact, or add, change or delete a page. That includes repairing copies and marking a coincidence.
4. A fact can't be deleted while a page refers to it, and no page refers to a fact that doesn't exist. A hand-typed copy or an earlier version doesn't stop a deletion.
5. A reader always sees the present value of each fact that a page refers to.
6. A fact never forgets a value that it has had, including an earlier value that it was given. Changing its kind or a spelling, or adding an earlier value, changes no page.
7. The finder lists hand-typed copies of each fact's present and former values, and of their spellings, within the limits in README.md. No page is skipped silently. No one page keeps it from listing the others' copies, unless together they're too large to search.
8. A copy is whole words or numbers: 25 is never found in 250. Nor is it ever part of a longer number, or of an email address in either of these ways:
   - Text with an @ isn't a copy if it runs on at either end, by a dot, a plus sign or a hyphen with a letter or digit straight beyond that. So help@example.com isn't in it.help@example.com.
   - Text with no @ isn't a copy if nothing but letters, digits, dots, plus signs, hyphens or underscores lies between its end and an address's @. After the @ it can be one, since a domain can be a fact.
   - An address's @ has a letter or digit straight after it, and a hyphen here is only the keyboard's. So Dana isn't found in "Dana@reception", but is in "Dana@ noon" and "Dana—help@example.com".
9. A repair changes the copy that the writer saw, and nothing else on the page. Marking a coincidence changes no word or reference, and whatever does change those saves a version. A saved version is never rewritten.
10. No two facts have the same name, and every fact's owner has an account.
11. Only an admin can invite people, give roles or see email addresses.
12. Only a writer or an admin can see a page's earlier versions.
13. Nobody can take or be given a name that someone else has, whether that person is active, invited or disabled.
14. A phone number or a price is never matched to different digits, a different amount or another currency sign. Repairing a phone number never leaves half a pair of brackets.
15. A fact's button repairs only out-of-date rows that are listed under it, and never a coincidence. Each page that changes gets one version, under the writer's name.
    - It neither counts nor repairs a copy of these kinds, which stays listed for its row to repair:
      - One that overlaps a coincidence of its own fact, whether or not that's listed.
      - One that overlaps right-for-now words which reach beyond it, whether or not those are listed. They may be any fact's, and may run on into a reference. Words that are a coincidence for their fact aren't right for now.
      - One that shares any words with another fact's listed copy, unless that's a coincidence. So if "Mary Ann" and "Ann Lee" are both listed in "Mary Ann Lee", both are left.
      - One that no space parts from some other letter or digit, or that only spaces part from a digit, as a reader sees the line. A closing 's doesn't count.
    - It repairs all that it counted, or nothing. It's refused if the fact's value or those copies have changed since it was shown, or a page that has one has been edited. The writer can then press again.
    - It's above a fact's copies, on the finder and on the fact's own screen, if it would repair two or more. On the finder, where facts share the rows, it may count fewer than on the fact's screen.
    - It doesn't ask first and has no Undo. A message says how many copies it repaired, on how many pages, and it's then offered for the next.
16. A coincidence lasts while its line keeps its words, and never passes to other words. Rewording the line ends it, since the words may then mean the fact after all.
    - Moving the line, or changing the spaces at its ends, its step number or its style, isn't rewording it. Changing a space between its words is. The title is a line like any other.
    - If the page has that line twice, before the edit or after it, the nearest line above that isn't blank has to keep its words too. Where that can't tell two apart, each goes with the unchanged lines next to it, those above first, and any that are left are taken in order.
    - It outlasts changes of kind and spelling. While its words aren't a copy, it's neither listed nor counted. A copy of the same fact inside them is then a coincidence, and listing that again takes the mark back. A longer copy that such a change brings out is listed afresh.
    - Restoring a version brings back that version's coincidences, on the lines that this changes.
17. In any handbook that the server can hold, people can list, read, edit and delete pages, and change facts.

## Other rules
**Matching**
- Capitals, the amount of space, invisible characters such as a soft hyphen, and the kind of dash or quote make no difference. Accents do, and so do Turkish's own capitals: Işık doesn't find IŞIK.
- A dash between a value's words is optional, so 555-0142 finds 555 0142. Other signs have to match, so as text it doesn't find 555.0142, and $25 doesn't find $25.00.
- 25.50, 1,025, 10:25, -25, 25½ and 25th are each one word, in any script's digits, so 25 isn't in them. Nor is it in "25,26,27" or "25kg". It is in $25, 25%, 20-25, 25² and 1/25.
- A narrow space is inside a number if it has a digit before it and exactly three after it. No copy begins or ends there, but the whole number is found with any kind of space.
- A dash before a digit is a minus sign after a space, an opening bracket or quote, a currency or a sign such as =, but not in the range 20€-25€. So 25 isn't found in "fee —25", and nor is -18 in "-20/-18".
- Ann is in "Ann's" but not in "d'Ann", and Don isn't in "don't".
- Titles can use facts, and the finder searches them. Chapter names can't and it doesn't, and nor does it search the number of a step in a list.

**Phone numbers and prices**
- A fact is text unless someone chooses otherwise. Its kind applies to all its values and spellings, and its screen says which of those don't fit.
- Their digits may be of any script, and are compared by what they stand for.
- A + straight before a phone number is part of it, so 415 555 0142 isn't in "+415 555 0142". It is in "+1 415 555 0142".
- Brackets before a phone number only rule it out if they hold nothing but a number, so 555-0142 is in "(Room 12) 555-0142".
- Brackets around a whole phone number aren't part of a copy, unless the value has them too.
- A price isn't a copy if its sign touches other digits, or its amount another sign. So 25 € isn't in "25€50" or "$25 €30".
- A dash beside a price's sign, or an ordinary space between its thousands, is only accepted where text would find the value. Such a dash isn't if it makes a range, so €25 isn't in "20 €-25 €".

**The finder's list**
- Only writers see the finder and the marks in a page. Readers aren't warned of an out-of-date copy, since it may be a coincidence.
- It lists 200 copies at a time, with the out-of-date ones first. One page can fill it, and the others' copies are then still counted, and listed beside their own pages.
- Words that fit the present value or one of its spellings are right for now, even if they also fit a former one. But words typed exactly as a former value that's matched as text are out of date, unless they're exactly the present value too.
- A copy that's inside a longer one, as 25 is in "Room 25", is only listed if the longer is marked as a coincidence.
- Of two overlapping copies of one fact, only the first is listed. If that's marked as a coincidence, the second is listed too, unless it's all inside the first.
- Words that match two facts are listed under both, and each row says what it "also matches". A coincidence is marked for one fact at a time, and the other row then stops saying so.
- If a repair would change a copy's words, its row says what they'll become.
- A quotation is cut at a space, or failing that beside a sign. It's only cut inside a word if that's the only way to quote any.
- A repair or a mark is refused if its copy has moved or reads differently since it was shown. If another line of the page has the same words, any edit of the page since then refuses it.

**Spellings and earlier values**
- A value's spellings go out of date with it, and are right again if the fact returns to exactly that value. A new value starts with none.
- An earlier value is a former value from before the handbook. Those come last in the history, in the order that they were added, and can't be removed. Adding one leaves the present value and its date alone.
- A spelling or an earlier value is trimmed, and refused if it's exactly one of the fact's values. So once "Dana" has become "Dana Whitfield", it can't be made a spelling of that. A spelling that its value already has is refused too.

**Pages**
- Each line is a paragraph. A step is shown with the number that was typed, except that a run of steps which all begin with "1." counts up.
- A page has up to 20,000 characters and a title up to 200, as typed in the editor. A repair or a fact's new name can take it past that, and its next edit then has to shorten it.
- A page that names a fact which doesn't exist can't be saved, and an earlier version can't be restored once a fact that it uses has gone.
- A repair is an edit. It can be undone at once, or later from the history, which keeps 100 earlier versions. Deleting a page deletes its history.

**Facts and people**
- A person is a reader, a writer or an admin, and any of them can own a fact. The receptionist can keep the front desk number without writing pages.
- Everyone who is signed in can see a fact's kind, its former and earlier values, and their spellings.
- Names of facts or of people that differ only in capitals, spaces or invisible characters are the same. Pages follow a fact that's renamed.
- An invitation can be sent again under its name, and withdrawing it frees the name. It can't be withdrawn from someone who owns a fact.
- An admin from the server's settings gets the first free one of "Admin", "Admin 2" and so on.
- Namesakes whom an earlier release saved keep their name, and can change its capitals as anyone can. One who takes another name can't go back while the other still has it.
- Someone who is disabled keeps their facts until an admin hands them on, and can't be given more.
- The sample can only be loaded into a handbook with no pages or facts.
