# School Computer Rule Finder

Some classroom computers need a special display setting, and nobody knows exactly which. Give this
page a hardware inventory and mark the machines that you've checked. It proposes a short rule, shows
which untested machines that affects, and picks the one most worth checking next.

It runs in the browser with no server, and keeps your work there. It's written in Stet, whose pages
are experimental, and has only been tried in Chromium.

    stet run --watch    # serves it at http://127.0.0.1:8080
    stet release        # writes the site to site/dist

## Questions for the owner

1. **Should a mark survive when a hardware column is renamed or dropped?** It does, even if that part
   was replaced, and the review warns of it. The alternative loses every mark in that case.
2. **Should a file's mark overrule one that was made in the page?** It does, so a stale Mark column
   undoes a correction. The review names those machines, but can't keep their marks.
3. **What makes two rows the same machine?** A name that each file has once is enough, so another
   school's PC1 with the same hardware passes for one that has moved. A blank or shared name needs
   every cell to match, so an edited note loses that mark. A required asset number would settle both.
4. **Is a search that can overlook a rule good enough?** Of 60 faults of three clauses with three
   conditions each, planted in the fully marked sample, 4 left needy machines missed though the fault
   fits Length. They're listed as missed. A full search would be much slower.
5. **Should a locked bound follow its column from numbers to versions?** It doesn't, even when it's
   edited, and its words don't say which it uses. So "at most 1.5" can go on including 1.12.
6. **Are 4 and 4.0, or versions 1.4 and 1.4.0, identical hardware?** Only bounds treat them so, and
   opposite marks on them aren't a contradiction. Merging them at loading would also merge versions
   1.1 and 1.10 in a column that was wrongly guessed to be numbers.
7. **Should an export be a full backup?** It has the marks, but not the locked clauses, the columns'
   roles or Length. Those are only in the browser.

## Using it

The first visit opens an invented district. Press **Simulate check** a few times to watch the rule
close in on its fault.

1. **Load inventory** takes a CSV file or pasted cells, with English or Turkish headings, and shows
   how it read them. A column called Mark may already say yes or no (evet or hayır).
2. **Mark machines** from Check next, from the map, or several at once from a table.
3. **Edit or lock** a clause that you believe in, and the rest of the rule grows around it. Point at
   a clause or a rival rule, or tab to it, to see its machines on the map.
4. **Export** the rule, or the machines and their marks as a spreadsheet that can be loaded again.

## The rules that it keeps

A machine is *needy* if it's marked as needing the fix, and *fine* if it's marked as working without
it. These are proved for every inventory, of any call that returns:

- **No proposed rule includes a fine machine,** and nor does any rival.
- **A grown clause is short and useful.** It keeps to Length, asks only about hardware, and includes
  a needy machine that no clause before it does.
- **A rival is a real one.** It includes the same needy machines as the proposal, and disagrees with
  it about an untested machine.
- **The rule isn't left empty, or short, while a plain clause would help.** A needy machine is only
  missed if the rule has all the clauses that Length allows, or if every clause of "is" conditions
  on its hardware that's short enough includes a fine machine too.
- **The missed and affected lists are exact.** They have just the inventory's needy machines that
  the rule leaves out, and its untested ones that it includes, each once. The map and the tables
  draw a list that has every machine once, with its true standing and whether it's disputed, and
  which agrees with those two.
- **Identical machines with opposite marks are reported.** Each contradiction is reported once, with
  just the inventory's needy and fine machines that have its hardware. Identical means the same in
  every column that's set as hardware.
- **A locked clause is never rewritten.** It stays until you unlock it, edit it, undo it or start
  over. It's part of the rule unless it includes a fine machine, and is then set aside whole. No
  other clause is locked, or listed as locked or set aside.
- **A mark lands on just the machines named.** Nothing else changes a mark, apart from Undo and
  loading an inventory. A newer one gets the file's own marks, and where it has none, the earlier
  mark of the same machine. That's one with the same name, and the same values in each of the newer
  inventory's hardware columns that the earlier has too, of which there must be one. That no such
  mark is lost is proved if the earlier names all differ, as they're proved to in any file that's
  read. Matching up a newer inventory's names and headings first is only tested.
- **The marks that a newer inventory won't keep are all found.** They're just the checked machines
  whose name won't have the same mark afterward. That the review counts them, names up to a dozen
  each of the overruled and the lost, and tells those two apart is only tested.
- **A suggested machine is in the inventory, untested and not skipped.** If the listed rules
  disagree about any such machine, it's one of those, and no other splits them more evenly.
  Otherwise it's one whose hardware nobody has checked, and there's a suggestion for as long as one
  of those is left, whatever the rules are. Its count of untested twins is right.

The beam search isn't trusted. For the first three, what it suggests is checked on every call, and
that check is what's proved. For the fourth, a plain search that's proved to overlook nothing fills
any room that it leaves.

The proofs stop there, and these are only tested:

- That the rule is a good one, and that rivals are found. The proofs would allow a clause for each
  needy machine where one would do for all, no use of "is not" or of bounds, and no rivals. Tests
  compare the search with trying every clause on seven machines, and plant faults in the sample and
  follow the suggestions until each is found. It may still overlook a shorter rule, or
  one that would miss nobody.
- Reading a machine's cell, and what one condition means, such as how versions compare. The proofs
  take those as given.
- Which unchecked hardware is suggested: the least like any checked, and then the commonest.
- Reading and writing files, which includes the words for marks, matching up spellings, and the
  guess at which columns are hardware. A serial number that passes for hardware hides contradictions.
- Saving, and Undo, which puts back an earlier state, marks, locks and all.
- That each button asks for the right change, and that the page draws what was worked out. One test
  works through the page at random, and compares it with a plain model after each step.

## Where the brief was silent

- A mark can refute a locked clause, which may then be neither proposed nor rewritten. So it's shown
  as set aside, and comes back if the mark is corrected. An edited clause is locked when it's saved.
- In a contradiction the fine mark wins, and the needy twin is listed as missed, unless a locked
  clause tells them apart by a column that's no longer hardware.
- Up to three clauses of three conditions are grown, which **Length** changes. Of equally simple
  rules, the one that affects the fewest untested machines is proposed.
- A blank cell only meets "is blank". Values that differ only in case, in spaces or in a comma for a
  point are the same.
- Values in different units, such as MB and GB, aren't compared. Nor are 1.024 and 512, since the
  first may have thousands. A date is put in order only if its year comes first, and one with a
  two-digit year can't be told from a version.
- A column isn't guessed to be hardware if it's about a place or a note, has marks, or has a
  different value for each machine. That last takes 20 values, or a heading such as Hostname.
- A newer inventory keeps the locked clauses, and the marks of machines whose name and hardware
  haven't changed. A mark in the file wins over an earlier one. Its headings and values take the
  spellings that are already in use, but machines' names have to match exactly.
- A blank or shared name is numbered, as in "PC1 (2)". In a newer inventory that machine is known by
  all of its cells, and keeps its number wherever its row goes.
- A selection in a table holds only rows of the page that's showing.
- A mark in a file that's only a sign, such as ✓, or is in doubt, such as "yes?", isn't guessed at.
  The machine is left untested, and the page says how many there were.
- The page is in English. With 5,000 machines and 200 marks, a mark took about 0.3 s. With all of
  them marked and one mark in twenty wrong, finding the rule took 2.5 s. If they also nearly all
  differ and no short clause fits, the plain search adds about 0.5 s. With 40 hardware columns it took
  about 10 s, during which the page doesn't respond. A browser has room to save some 20,000
  machines, and the page says so if a save fails.

## The code

| In site/src | |
|-|-|
| rules/ | Machines, clauses and the claims above, with no vars or views. Start at findings.stet |
| search/ | The beam search, which grows clauses and combines them into rival rules |
| files/ | Spreadsheets in and out, fitting a newer one to the one in use, and the sample |
| workbench.stet | The saved state, and Undo |
| views/ | The page, with a style sheet and page tests beside each part |

It uses Stet's look, data table, dialogs, menus, tabs, toasts, tooltips, shortcuts, combobox,
uploads and icons. The map isn't a data table, since it has no columns. Conditions are picked from
fields and not typed for `filters` to parse, since that can't compare versions. Each has one value,
so there's no MultiSelect.
