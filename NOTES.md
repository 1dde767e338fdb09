# Notes

## Rules that always hold
1. Nobody who isn't signed in sees a page or a fact.
2. Only a fact's owner or an admin can change it, hand it over or delete it. Its kind, its spellings and its earlier values are part of it.
3. Only a writer or an admin can add a fact, or add, change or delete a page. That includes repairing a copy, repairing a fact's copies in one press, and marking a coincidence.
4. A fact can't be deleted while a page uses it, and no page refers to a fact that doesn't exist.
5. A reader always sees the present value of each fact that a page refers to.
6. A fact never forgets a value that it has had, including an earlier value that it was given.
7. The finder lists hand-typed copies of each fact's present and former values, and of their spellings, on each page that's within the limit in README.md, if the handbook is.
8. A copy is whole words or numbers: 25 is never found in 250. Nor is it ever part of a longer number, or of a longer email address if it has an @. Text with no @ isn't a copy if nothing but letters, digits, dots, plus signs, hyphens or underscores lies between its end and an email address's @. After the @ it can be one, since a domain can be a fact.
9. A repair changes the copy that the writer saw, and nothing else on the page. Marking a coincidence changes no word or reference, and whatever does change those saves a version. A saved version is never rewritten.
10. No two facts have the same name, and every fact's owner has an account.
11. Only an admin can invite people, give roles or see email addresses.
12. Only a writer or an admin can see a page's earlier versions.
13. Nobody can take or be given a name that someone else has, whether that person is active, invited or disabled.
14. No one page keeps the finder from listing the others' copies, unless together they're too large to search. No page is skipped silently.
15. A phone number or a price is never matched to different digits, a different amount or another currency sign. Repairing a phone number never leaves half a pair of brackets.
16. Changing a kind or a spelling, or adding an earlier value, changes no page and loses no value.
17. Repairing a fact's copies in one press never repairs a coincidence, or a copy that's right for now. Nor does it count or repair a copy that overlaps a coincidence of its own fact, or right-for-now words that reach beyond the copy, whether or not those are listed. That copy keeps its row.
18. One press repairs only rows that are listed under its button, and gives a page one new version at most.
19. A coincidence lasts while its line keeps its words, as described below, and never passes to other words.
20. The button never counts or repairs a copy if, as a reader sees the line, no space parts it from some other letter or digit, or only spaces part it from a digit. A closing 's doesn't count. The copy stays listed, and its row can repair it.
21. In any handbook that the server can hold, people can list, read, edit and delete pages, and change facts.

## Other rules
**Decided by the owner**
- A person is a reader, a writer or an admin, and any of them can own a fact. The receptionist can keep the front desk number without writing pages.
- Only people whom an admin has invited may read, since a handbook holds door codes.
- The people who may change a fact's value are also those who may rename it, hand it over or delete it.
- A page only uses a fact by a live reference, so a hand-typed copy doesn't stop a deletion.
- A coincidence ends when its line is reworded, since the words may then mean the fact after all. Moving the line, or changing the spaces at its ends, its step number or its style, isn't rewording it. If the page has that line twice, a change to the words of the line above ends it too, since that's what tells the two apart.
- Readers aren't warned of an out-of-date copy, since it may be a coincidence. Only writers see the marks and the finder.
- The finder doesn't list a value that's run together with something else, so it misses 25 in "25,26,27", "25kg" and "fee —25", Ann in "d'Ann", and -18 in "-20/-18". Listing those would also list 25 in the price 25,50.
- 25 is whole in "25 000" with an ordinary space, in "25²" and in "1/25", since those could be a phone number, a footnote or a list.
- There's no limit on how often a value changes, though tens of thousands of former values would slow the finder for as long as their fact exists.
- The finder's 200 rows aren't shared out among pages, so one page can fill the list until its copies are settled. The other pages' copies are still counted, and listed beside their own pages.
- On a handbook that's too large to search, the finder and a search say so. README.md gives that limit, and the one on each page.
- A spelling can't repeat one of its fact's values. So once "Dana" has become "Dana Whitfield", it can't be made a spelling of that. If a spelling becomes a former value later, words typed exactly so are out of date, where they're matched as text.
- $25 in "-$25" or "US$25" is the same price, and a repair leaves the dash or the letters in place.
- A copy no longer "also matches" another fact once it's marked as a coincidence for that one, so the button repairs it.

**Matching**
- Capitals, the amount of space, invisible characters such as a soft hyphen, and the kind of dash or quote make no difference. Accents do, and so do Turkish's own capitals: Işık doesn't find IŞIK.
- A dash between a value's words is optional, so 555-0142 finds 555 0142. Other signs have to match, so as text it doesn't find 555.0142, and $25 doesn't find $25.00.
- 25.50, 1,025, 10:25, -25, 25½ and 25th are each one word, in any script's digits, so 25 isn't in them. It is in $25, 25% and 20-25.
- A narrow no-break space (U+202F) or a thin space (U+2009) is inside a number if it has a digit before it and exactly three after it. No copy begins or ends there, but the whole number is found with any kind of space.
- A dash before a digit is a minus sign after a space, an opening bracket or quote, a currency or a sign such as =. It isn't in 20€-25€.
- Text isn't a copy of a value that has an @ if it runs on at either end, by a dot, a plus sign or a keyboard's hyphen with a letter or digit straight beyond that. So help@example.com isn't in it.help@example.com, though example.com is. No other kind of dash counts.
- An email address's @ has a letter or digit straight after it, so a domain needs no dot. Dana is found in "Dana@ noon", and not in "Dana@reception". Only a keyboard's hyphen leads up to one, so she's found in "Dana—help@example.com".
- Ann is in "Ann's", but Don isn't in "don't". In a language written without spaces, a run of letters is one word.
- A copy that's inside a longer one, as 25 is in "Room 25", is only listed if the longer is marked as a coincidence.
- Of two overlapping copies of one fact, only the first is listed. If that's marked as a coincidence, the second is listed too, unless it's all inside the first.
- Words that match two facts are listed under both, and a coincidence is marked for one fact at a time.
- Titles can use facts, and are searched. Chapter names can't and aren't, and nor is the number of a step in a list.
- The finder lists 200 copies at a time, with the out-of-date ones first.
- Words that fit the present value or one of its spellings are right for now, even if they also fit a former one. But words typed exactly as a former value that's matched as text are out of date, unless they're exactly the present value too.
- If a repair would change a copy's words, its row says what they'll become.
- A quotation is cut at a space, or failing that beside a sign. It's only cut inside a word if that's the only way to quote any.

**Kinds**
- A fact is text, a phone number or a price, and text unless someone chooses otherwise. README.md gives the forms of the last two.
- The kind applies to all of a fact's values and spellings. One that doesn't fit it is matched as text, and the fact's screen says so.
- Their digits may be of any script, and are compared by what they stand for.
- A + straight before a phone number is part of it, so 415 555 0142 isn't in "+415 555 0142". It is in "+1 415 555 0142".
- Brackets before a phone number only rule it out if they hold nothing but a number, so 555-0142 is in "(Room 12) 555-0142".
- Brackets around a whole phone number aren't part of a copy, unless the value has them too.
- A price isn't a copy if its sign touches other digits, or its amount another sign. So 25 € isn't in "25€50" or "$25 €30".
- A dash beside a price's sign, or an ordinary space between its thousands, is only accepted where text would find the value. Such a dash isn't if it makes a range, so €25 isn't in "20 €-25 €".

**Spellings and earlier values**
- A value, present or former, has up to 20 spellings, each limited as a value is. They go out of date with it, and are right again if the fact returns to exactly that value. A new value starts with none.
- An earlier value is a former value from before the handbook. Those come last in the history, in the order that they were added, and can't be removed. Adding one leaves the present value and its date alone.
- A spelling or an earlier value is trimmed, and refused if it's exactly one of the fact's values. So is a spelling that its value already has.
- A coincidence outlasts changes of kind and spelling. While its words aren't a copy, it's neither listed nor counted. A copy of the same fact inside them is then a coincidence, and listing that again takes the mark back. A longer copy that such a change brings out is listed afresh.

**Pages**
- For a coincidence, the title is a line like any other, and a blank line isn't a line above. A page has a line twice if it does before an edit or after it. Changing a space between a line's words is rewording it.
- Each line is a paragraph. A page that names a fact which doesn't exist can't be saved.
- A step is shown with the number that was typed, except that a run of steps which all begin with "1." counts up.
- A page has up to 20,000 characters and a title up to 200, as typed in the editor. A repair or a fact's new name can take it past that, and its next edit then has to shorten it.
- A repair is an edit. It can be undone at once, or later from the history, which keeps 100 earlier versions.
- A repair or a mark is refused if its copy has moved or reads differently since it was shown. If another line of the page has the same words, any edit of the page since then refuses it.
- Restoring a version brings back its coincidences, on the lines that this changes.
- An earlier version doesn't keep a fact from being deleted, and can't be restored once a fact that it uses has gone.
- Deleting a page deletes its history.
- In a handbook that's too large to search, a page's own copies are still listed beside it, and can be settled there.

**Repairing a fact's copies in one press**
- The button is above a fact's copies, on the finder and on the fact's own screen, if it would repair two or more. It doesn't ask first and has no Undo. A message then says how many copies it repaired, on how many pages.
- It counts and repairs only the out-of-date rows that are listed under it, and is then offered for the next. So on the finder, where facts share the 200 rows, it may count fewer than on the fact's screen. Each page that changes gets one version, under the writer's name.
- It neither counts nor repairs a copy that shares any of its words with another fact's listed copy. So if "Mary Ann" and "Ann Lee" are both listed in "Mary Ann Lee", they're left to their rows.
- The right-for-now words that it spares may be any fact's, and may run on into a reference. Words that are a coincidence for their fact aren't right for now.
- It repairs all that it counted, or nothing. It's refused if the fact's value or those copies have changed since it was shown, or a page that has one has been edited. The writer can then press again.

**Facts and people**
- Names of facts or of people that differ only in capitals, spaces or invisible characters are the same. Pages follow a fact that's renamed.
- An invitation can be sent again under its name, and withdrawing it frees the name. An admin from the server's settings gets the first free one of "Admin", "Admin 2" and so on.
- Namesakes whom an earlier release saved keep their name, and can change its capitals as anyone can. One who takes another name can't go back while the other still has it.
- Everyone who is signed in can see a fact's kind, its former and earlier values, and their spellings.
- Someone who is disabled keeps their facts until an admin hands them on, and can't be given more. An invitation can't be withdrawn from someone who owns a fact.
- The sample can only be loaded into a handbook with no pages or facts.
