# School Computer Rule Finder

Some classroom computers need a special display setting, and nobody knows exactly which. Give this
page a hardware inventory and mark the machines that you've checked. It proposes a short rule, shows
which untested machines that affects, and picks the one most worth checking next.

It runs in the browser with no server, and keeps your work there. It's written in Stet, whose pages
are experimental, and has only been tried in Chromium.

    stet run --watch    # serves it at http://127.0.0.1:8080
    stet release        # writes the site to site/dist

## Using it

The first visit opens an invented district. Press **Simulate check** a few times to watch the rule
close in on its fault.

1. **Load inventory** takes a CSV file or pasted cells, with English or Turkish headings, and shows
   how it read them. A column called Mark may already say yes or no (evet or hayır). If it disagrees
   with your marks on unchanged machines, you keep yours unless you choose to take the file's.
2. **Mark machines** from Check next, from the map, or several at once from a table. Or send a teacher
   a **Check sheet**, and then **Load answers**.
3. **Edit or lock** a clause that you believe in, and the rest of the rule grows around it. Point at
   a clause or a rival rule, or tab to it, to see its machines on the map.
4. **Export** the rule, or the machines and their marks as a spreadsheet that can be loaded again.
   That isn't a full backup: the locked clauses, the columns' uses and Length are only in the browser.

**Undo keeps only the last 50 changes,** and forgets them when you leave the page or another tab
changes the work. So export before you replace your inventory.

## Which column has the names

The first column with one of these headings names the machines, whatever its case, accents and
punctuation: Name, Machine, Machine name, Computer, Computer name, PC Name, Hostname, Asset, Asset tag,
Ad, Bilgisayar, Bilgisayar Adı, PC Adı, Cihaz, Cihaz Adı, Makine, Demirbaş or Demirbaş No. ID does if
there's none of those. Failing that, the first column does if it has 20 or more values and none
repeats. Otherwise the machines are named by number. The review says which it was.

- A column headed Sıra No, Sıra, S.No, No or Row never names machines. Neither it nor ID is guessed to
  be hardware.
- **Row numbers under another heading can still pass for names,** and a new row then moves your marks
  to other machines. So check which column the review gives.
- If your saved work is named by another column than these rules now pick, such as Sıra No, loading
  that file again loses your marks, as the review warns. To carry them over, export the machines,
  delete the first column, and load that first.

## When two machines could be yours

If a machine's name is blank, or shared within its school, it's known by its cells. Unless both
inventories have a school column, that goes for any shared name. A newer inventory's row *fits* it if
they have the same values in every column that both inventories have, so an edited note loses its mark.

- **Its mark is lost if the rows that fit it differ from each other in any column but Mark, or are
  fewer than the machines that they fit.** The review lists it with the other lost marks, and no row
  takes it.
- Row numbers, such as Sıra No, are among its cells, but never settle a doubt. If machines differ in
  nothing else, their marks are lost unless the newer inventory has just the same numbers for them. So
  one more such machine costs those marks, even at the bottom of the list.
- Otherwise, **rows that are wholly alike keep their marks in order.** The page can't see that such rows
  have changed places, or that a new one was put above yours, so give those machines names.

## School by school

- **Where I am.** If the inventory has a school column, the button at the top of Check next holds it
  to one school, and blank cells count as one. The rule, the rivals, the twins and the map still
  cover every school. The choice is saved and isn't an Undo step. It returns to Anywhere when its
  school is gone, and stays there if the school comes back.
- **Where to go.** Each school shows how many kinds of hardware the rules dispute among its untested,
  unskipped machines, and how many other kinds nobody has checked anywhere. They're listed by the
  first count, then the second, then in the inventory's order. The top one is recommended, unless
  both are 0. If yours has nothing disputed and another has, Check next offers to switch.
- **Check sheet** lists what Check next would offer if you skipped each machine and its twins: five
  machines, or from 1 to 20 if you say so. Its spreadsheet has each machine's own name, the
  inventory's columns and an empty Mark column, under a title in Turkish and English. It never says
  what the rules expect, and making it changes nothing.
- **Load answers** takes a file or pasted cells with a name column and a mark column, and changes
  only marks, in one Undo step. First it counts the machines that will become needy and fine, and
  gives each unused row's line, name and reason.
  - A row finds its machine by its own name or the page's, and by school if both sides have that
    column, whatever their case and spaces. If several fit, its other filled cells must single one
    out. **The chosen school plays no part,** so without a school column, a row for PC1 isn't used if
    several schools have one and nothing else tells them apart. If just one school has a PC1, the row
    goes to that one, wherever you are.
  - A row fits a machine only if they agree, whatever their case and spaces, in every column that both
    have filled and whose heading has the word School, Okul, Okulu or Kurum. A row that's left with no
    machine is listed as "No such machine".
  - A row with a blank School cell only finds a machine whose school is blank. That's just the
    inventory's first such column, and a blank in any other fits anything.
  - A row with a blank or untested mark is passed over. One isn't used if its mark isn't understood,
    no machine fits, several do, or a hardware cell differs by its column's present use. Blank cells
    and missing columns aren't compared.
  - If usable rows give a machine opposite answers, none of them is used. Repeated answers count
    once. Where an answer disagrees with your mark, you keep yours unless you take the file's.

## Renaming a value

If the inventory has two names for one part, such as Radeon and ATI Radeon, open **Hardware**, press
**Rename** beside the column, pick a value and type its new name. Before you confirm, the page says
how many machines have the value, and whether it will join another.

- Only a hardware column's values can be renamed. Only that column changes, and it keeps its use.
  Every cell that has the value by that use is renamed, so 4.0 goes with 4 in a column of numbers.
- If the new name matches another of the column's values, whatever its case and spaces or by the
  column's use, the two become one, with the spelling that's already there. You may also change just
  a value's own case or spaces.
- Blank cells can't be renamed, and a blank name is refused.
- A rename keeps your marks and skips. It's saved, and is one Undo step, unless it changes nothing.
- **A rename never reaches into a locked clause.** A locked "GPU is Radeon" keeps those words after
  Radeon is renamed, and no longer includes its machines until you edit it. The page first lists the
  locked clauses that the rename bears on, and how many machines each will include. A new name takes
  the spelling that a locked "is" or "is not" has for it, so changing just that value's case or spaces
  is refused.
- **It happens once. A file that's loaded later is read as it's written,** apart from case and spaces.
  So correct your own file too. If a newer inventory has the old name, it comes back and those
  machines lose your marks, as the review warns. An answer that has it isn't used, for different
  hardware, even on a check sheet that was made before the rename. But it can go to a machine with the
  same name whose cell there is blank, since that fits anything.

## The rules that it keeps

A machine is *needy* if it's marked as needing the fix, and *fine* if it's marked as working without
it. Two machines are *identical* if they have the same value in every hardware column. As numbers or
versions, 4 and 4.0 are the same value.

These rules are proved for every inventory, apart from what's called only tested, here or in the list
at the end. The proofs say that an answer is right, and not that one always comes.

### The rule

- **No proposed rule includes a fine machine,** and nor does any rival.
- **A grown clause is short and useful.** It keeps to Length, asks only about hardware, and includes
  a needy machine that no clause before it does.
- **A rival is a real one.** It includes the same needy machines as the proposal, and disagrees with
  it about an untested machine.
- **The rule doesn't stop while a plain clause would help.** A needy machine is only missed if the
  rule has all the clauses that Length allows, or if no short enough clause of "is" conditions on its
  hardware leaves out every fine machine.
- **The missed and affected lists are exact.** Missed has just the needy machines that the rule leaves
  out, and affected just the untested ones that it includes. The map and the tables are given every
  machine once, with its true standing and whether the rules dispute it.
- **Identical machines with opposite marks are reported.** Each contradiction is reported once, with
  just the needy and fine machines that have its hardware.
- **A locked clause is never rewritten.** It stays until you unlock it, edit it, undo it or start
  over. It's part of the rule unless it includes a fine machine, and is then set aside whole. No
  other clause passes for locked. Which machines its words include can still change, as after a rename.

The search for clauses isn't proved. For the first three rules, what it suggests is checked on every
call, and that check is proved. For the fourth, a plain search that's proved to overlook nothing fills
any room that's left.

### Marks

These proofs know a machine by its name on the page. **That a file's row is matched to the real machine
that it's about isn't proved.** It's only tested that no row takes your mark when a newer inventory
leaves doubt about which of several different rows is your machine. The limits on that are given
above, and REVIEWS.md has a few more, such as two districts' schools with one name.

- **A mark lands on just the machines named.** Nothing else changes a mark, apart from Undo, starting
  over, and loading answers or an inventory.
- **Answers change only marks, and just as the review's lists say.** Your mark is only reversed if
  it's listed as disagreeing and you take the file's.
- **A machine takes an answer only from a row that fits it.** The row has its own name or the page's,
  and no different hardware, where a blank cell on either side fits anything. **An answer that names
  one school never marks a machine in another:** the two agree in every column about schools that both
  have filled. Each row with a mark gives such an answer or is listed as unused. Only tested: which
  headings are about schools and which stand for the same column, that a good row is used, which
  machine it gets if several fit, that opposite answers are left out, and the reasons given.
- **In a newer inventory, your mark stays on the same, unchanged machine,** unless you take the
  file's or choose not to keep your marks. Every other machine has the file's mark. *The same* means
  the same name on the page, and the same school if both inventories give one. *Unchanged* means the
  same values in the newer inventory's hardware columns that the earlier has too, of which there must
  be one.
- **If you keep your marks, each that would still go is found,** once, and no other. It's listed as
  overruled if the same, unchanged machine is there, and otherwise as lost.

### Renaming

- **A rename changes no mark, and no cell but those that had the value.** Those all take the new name,
  and are as many as were counted beforehand. Every column keeps its use. No cell is erased, no blank
  is filled in, and filled cells that had the same value still do.
- **It joins another value just when the name matches one,** and then takes a spelling that's there.
  Which spelling it takes otherwise, such as a locked clause's, is only tested.
- **A rename that's refused changes nothing,** and it's only refused for a reason under "Renaming a
  value". That Cancel changes nothing is only tested.
- **Each locked clause that would gain or lose a machine is listed first.** Its counts, and whether it
  will be set aside, are only tested.

### What to check next

- **A suggested machine is in the inventory, untested, not skipped, and in the chosen school.** If
  the listed rules disagree about any such machine, it's one that splits them most evenly. Otherwise
  it's one whose hardware nobody has checked, for as long as one of those is left. Its count of
  untested twins is right.
- **A check sheet has only such machines, and no two that are identical.** It's never too long, and
  it's only short if it has every kind of hardware that could be suggested there. Its order, and what
  the spreadsheet says, are only tested.
- **Schools are listed in the order of their counts,** and one shows 0 disputed just when none of
  its untested, unskipped machines is disputed. The counts themselves, ties, that every school is
  listed, and which is recommended or offered are only tested.

### Only tested

- That the rule is a good one, and that rivals are found. The proofs would allow a clause for each
  needy machine where one would do for all, no use of "is not" or of bounds, and no rivals. Tests
  compare the search with trying every clause on seven machines, and plant faults in the sample and
  follow the suggestions until each is found. It may still overlook a shorter rule, or
  one that would miss nobody. Of 60 planted faults of three clauses with three conditions each, 4
  left needy machines missed though the fault fits Length. They're listed as missed.
- Reading a machine's cell, and what one condition means, such as how versions compare. The proofs
  take those as given. They don't cover a condition's words, or what the editor saves.
- Which unchecked hardware is suggested: the least like any checked, and then the commonest.
- Reading and writing files, which includes titles, the words for marks, and the guesses at which
  column has the names and which are hardware. A serial number that passes for hardware hides
  contradictions.
- Which names, schools, headings and values match whatever their case and spaces, what a machine's
  own name is, and which name on the page each row of a newer inventory gets.
- Saving, and Undo, which puts back an earlier state, marks, locks and all.
- Keeping the chosen school, and finding it again in a newer inventory.
- That each button asks for the right change, and that the page and its reviews show what was worked
  out. One test works through the page at random, and compares it with a plain model after each step.

## Where the brief was silent

- A mark can refute a locked clause, which may then be neither proposed nor rewritten. So it's shown
  as set aside, and comes back if the mark is corrected. An edited clause is locked when it's saved.
- In a contradiction the fine mark wins, and the needy twin is listed as missed, unless a locked
  clause tells them apart by a column that's no longer hardware, or by another order.
- A locked bound keeps its order. If that isn't its column's present use, its words end with "(as
  numbers)" or "(as versions)". Saving it from the editor gives it the column's order, if there's one.
- Up to three clauses of three conditions are grown, which **Length** changes. Of equally simple
  rules, the one that affects the fewest untested machines is proposed.
- A value that's the word blank, in any case, has quotation marks wherever a rule is shown or exported,
  as in `GPU is "blank"`. The map, a machine's hardware and a contradiction show it in the same way.
- A blank cell only meets "is blank". Values that differ only in case, in spaces or in a comma for a
  point are the same. Whether 1.1 and 1.10 are follows the column's present use, even in a locked "is"
  or "is not". Cells keep their text, and the map has a row for each way that a value is written.
- Values in different units, such as MB and GB, aren't compared. Nor are 1.024 and 512, since the
  first may have thousands. A date with a day is put in order only if its year comes first, and one
  with a two-digit year can't be told from a version.
- A column isn't guessed to be numbers or versions if any of its values is just a month from 1 to 12,
  then a point, comma or hyphen, then a year from 1970 to 2099, as 03.2016 is. That goes for a real
  version such as 1.2000 too. You can still choose its use, but **such dates are then put in order by
  their month.** That also happens if the column had an order before, since a newer inventory keeps it.
- A column isn't guessed to be hardware if it's about a place or a note, has marks, or has a
  different value for each machine. That last takes 20 values, or a heading such as Hostname.
- Rows at the top with just one filled cell are skipped as titles, but only if the next row has
  several, among them a known heading for names or marks, such as Name, Bilgisayar or İşaret. In any
  other file the first row is taken for the headings.
- A newer inventory keeps the locked clauses. Its headings and values take the spellings that are
  already in use. Marks survive a renamed or dropped hardware column, even if that part was replaced,
  and the review warns of it.
- Where both inventories have a school column, a machine is known by its name and school. That's the
  first column whose heading has the word School, Okul, Okulu or Kurum. **A machine that moves to
  another school loses its mark,** as do those of a school that the file renames, and the review
  names them. Without such a column, a name that each file has once is enough, so another school's
  PC1 with the same hardware passes for yours. Either way, names match whatever their case and spaces.
- A blank or repeated name is numbered, as in "PC1 (2)", and the machine keeps that name wherever its
  row goes. If its mark is lost to doubt, the row gets another number.
- A file may call a machine by its numbered name, as an export does. In an export, and in work that
  was saved before schools were matched, a name such as "Lab (2)" may be taken for a numbered "Lab".
- A sheet calls such a "PC1 (2)" PC1 if the page has a PC1 too. Its Mark column is last, unless the
  inventory has a column with a heading like Mark, which it then comes before. Its size lasts until
  the page is reloaded.
- If answers lack the inventory's first school column, their first new one stands for it. After that,
  the same goes for a column of the school's name, such as Okul Adı for Kurum Adı. Any other school
  column that only one side has isn't compared.
- An answer with a blank name finds no machine. A cell that's blank in the inventory isn't compared
  either, but if that leaves several machines, one that has all of the row's values is taken. If two
  machines in a school share a name and every cell, a sheet's row fits both, and isn't used. A row
  number is one of those cells, so an answer that has the inventory's Sıra No must keep its numbers.
- The review of answers counts only the marks that will change. Loading them keeps your skips.
- A school column's values can be renamed if it's used as hardware. If that school was the chosen
  one, the choice returns to Anywhere.
- Renaming a value in the sample doesn't change what Simulate check finds on any machine.
- A selection in a table holds only rows of the page that's showing.
- A mark in a file isn't guessed at if it's only a sign, such as ✓, has one before or after its word,
  such as "<1" or "≠ yes", or is in doubt, such as "yes?". The machine is left untested, and the page
  says how many there were. Brackets, quotes and one closing full stop or exclamation mark are
  allowed, but < and > always count as signs.
- The page is in English. With 5,000 machines and 200 marks, working out the rule and the next check
  took about 0.3 s. With all of them marked and one mark in twenty wrong it took 2 s, and with 40
  hardware columns 17 s, during which the page doesn't respond. Those were timed as JavaScript, and
  not in a browser. A browser has room to save some 20,000 machines, and the page says so if a save
  fails.
- In Chromium on a desktop, with 5,000 machines in 200 schools and up to 200 marks, recording a check
  took 0.1 to 0.2 s, with or without a school chosen. A sheet of 20 took up to 0.6 s, and the review
  of 5,000 answers up to 0.8 s. With 20,000 machines, a rename took 0.4 s, each change to the typed
  name up to 0.1 s, and the review of a newer inventory up to 0.6 s.

## The code

| In site/src | |
|-|-|
| rules/ | Machines, clauses and the claims above, with no vars or views. Start at findings.stet |
| search/ | The beam search, which grows clauses and combines them into rival rules |
| files/ | Spreadsheets in and out, fitting a newer one or answers to the one in use, and the sample |
| workbench.stet | The saved state, and Undo |
| views/ | The page, with a style sheet and page tests beside each part |

It uses Stet's look, data table, dialogs, menus, tabs, toasts, tooltips, shortcuts, combobox,
uploads and icons. The map isn't a data table, since it has no columns. Conditions are picked from
fields and not typed for `filters` to parse, since that can't compare versions. Each has one value,
so there's no MultiSelect. A school is chosen from a data table and not a combobox, since its counts
need columns, and a field to type in would bring up a phone's keyboard. For that last reason, the value
to rename is picked from a plain select.
