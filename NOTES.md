# Notes

## Open questions about the spec
- **Is everyone a writer?** Taken as no. A person is a reader, a writer or an admin, and any of them can own a fact. The receptionist can keep the front desk number without writing pages.
- **Who may read?** Only people whom an admin has invited, since a handbook holds door codes.
- **Who may rename, hand over or delete a fact?** The spec only names who changes its value. The same people do these.
- **Does a page "use" a fact if it only has a hand-typed copy?** Taken as no. Only a live reference stops a deletion.
- **How long does a coincidence last?** Until its line of the page is reworded, since the words may then mean the fact after all.

## Rules that always hold
1. Nobody who isn't signed in sees a page or a fact.
2. Only a fact's owner or an admin can change it, hand it over or delete it.
3. Only a writer or an admin can add a fact, or add, change or delete a page. That includes repairing a copy and marking a coincidence.
4. A fact can't be deleted while a page uses it, and no page refers to a fact that doesn't exist.
5. A reader always sees the present value of each fact that a page refers to.
6. A fact never forgets a value that it has had.
7. The finder lists hand-typed copies of each fact's present and former values.
8. A copy is whole words or numbers: 25 is never found in 250.
9. A repair changes the copy that the writer saw, and nothing else on the page.
10. No two facts have the same name, and every fact's owner has an account.
11. Only an admin can invite people, give roles or see email addresses.
