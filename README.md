# School Computer Rule Finder

Some classroom computers need a special display setting, and nobody knows exactly which. Give this
page a hardware inventory and mark the machines that you've checked. It proposes a short rule, shows
which untested machines that affects, and picks the one most worth checking next.

It runs in the browser with no server, and keeps your work there. It's written in Stet, whose pages
are experimental, and has only been tried in Chromium.

    stet run --watch    # serves it at http://127.0.0.1:8080
    stet release        # writes the site to site/dist

## Using it

The first visit opens an invented district. Press **Simulate check** a few times to watch the rule
close in on its fault.

1. **Load inventory** takes a CSV file or pasted cells, with English or Turkish headings, and shows
   how it read them. A column called Mark may already say yes or no (evet or hayır).
2. **Mark machines** from Check next, from the map, or several at once from a table.
3. **Edit or lock** a clause that you believe in, and the rest of the rule grows around it. Point at
   a clause or a rival rule to see its machines on the map.
4. **Export** the rule, or the machines and their marks as a spreadsheet that can be loaded again.

## The rules that it keeps

A machine is *needy* if it's marked as needing the fix, and *fine* if it's marked as working without
it. These are proved for every inventory:

- **No proposed rule includes a fine machine,** and nor does any rival. The search isn't trusted:
  each clause that it suggests is checked on every call, and that check is what's proved.
- **Every needy machine that the rule misses is listed,** and no other. The same goes for the
  untested machines that it includes.
- **Identical machines with opposite marks are reported,** and each contradiction that's reported is
  real. Identical means the same in every column that's set as hardware.
- **A locked clause is never rewritten.** It stays until you unlock it, edit it or start over. It's
  part of the rule unless it includes a fine machine, and is then set aside whole. (Undo is outside
  the proof. It puts back an earlier state, locks and all.)
- **If the listed rules disagree about an untested machine that you haven't skipped, such a machine
  is suggested,** and no other splits them more evenly.

These are only tested:

- That the search finds a good rule and good rivals. It's a beam search, which may overlook a
  shorter rule, and the proofs would allow an empty one. Tests plant faults in the sample and follow
  the suggestions until each is found.
- What one condition means, such as how versions compare. The proofs take that as given.
- Which machine is suggested when the rules agree: one whose hardware is least like any checked.
- Reading and writing files, saving, Undo, and all that the page draws.

## Where the brief was silent

- A mark can refute a locked clause, which may then be neither proposed nor rewritten. So it's shown
  as set aside, and comes back if the mark is corrected. An edited clause is locked when it's saved.
- In a contradiction the fine mark wins, and the needy twin is listed as missed.
- Up to three clauses of three conditions are grown, which **Length** changes. Of equally simple
  rules, the one that affects the fewest untested machines is proposed.
- A blank cell only meets "is blank". Values in different units, such as MB and GB, aren't compared.
  Values that differ only in case or spaces are the same.
- A newer inventory keeps the locked clauses, and the marks of machines whose name and hardware
  haven't changed. A mark in the file wins over an earlier one.
- The page is in English. With 5,000 machines and 200 marks, a mark took about 0.3 s. With all of
  them marked and one mark in twenty wrong, finding the rule took 2.5 s. A browser has room to save
  some 20,000 machines, and the page says so if a save fails.

## The code

| In site/src | |
|-|-|
| rules/ | Machines, clauses and the claims above, with no vars or views. Start at findings.stet |
| search/ | Grows clauses, and combines them into rival rules |
| files/ | Spreadsheets in and out, and the sample |
| workbench.stet | The saved state, and Undo |
| views/ | The page, with a style sheet and page tests beside each part |

It uses Stet's look, data table, dialogs, menus, tabs, toasts, tooltips, shortcuts, combobox,
uploads and icons. The map isn't a data table, since it has no columns. Conditions are picked from
fields and not typed for `filters` to parse, since that can't compare versions. Each has one value,
so there's no MultiSelect.
