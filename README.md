# School Computer Rule Finder

Some classroom computers need a special display setting, and nobody knows exactly which. Give this
page a hardware inventory and mark the machines that you've checked. It proposes a short rule, shows
which untested machines that affects, and picks the one most worth checking next.

The page is in English. It runs in the browser with no server, and keeps your work there. It's written
in Stet, whose pages are experimental, and has only been tried in Chromium.

Start with the example below. After it come [what is proved](#what-is-proved),
[what is only tested](#what-is-only-tested), [the rules by subject](#the-rules-by-subject),
[the limits](#limits) and [the code](#the-code).

## Try it

    stet run --watch    # serves it at http://127.0.0.1:8080
    stet release        # writes the site to site/dist

The first visit opens an invented district. Press **Simulate check** a few times to watch the rule
close in on its fault.

To try an inventory of your own, press **Load inventory**, paste these lines, and press **Continue**.

    Name,School,GPU,RAM,Mark
    PC1,Gazi,Intel,4 GB,yes
    PC2,Gazi,AMD,8 GB,no
    PC3,Gazi,Intel,8 GB,
    PC4,Ulus,AMD,4 GB,
    PC5,Ulus,Intel,4 GB,

PC1 is *needy*, which means that it's marked as needing the fix. PC2 is *fine*, which means that it's
marked as working without it. The rest are *untested*.

1. The review shows how the lines were read, with GPU and RAM as the hardware. Press **Load**.
2. The page proposes the rule **GPU is Intel**, which affects PC3 and PC5. A rival rule, "RAM is at
   most 4 GB", fits the marks just as well. Check next offers **PC3**, since the two disagree about it.
3. Suppose that PC3 is fine, and press **Works without it**. The rule becomes **RAM is at most 4 GB**,
   and Check next offers **PC4**, whose hardware nobody has checked.
4. Press **Works without it** again. The rule becomes **GPU is Intel and RAM is at most 4 GB**, which
   affects just PC5, and there's nothing left to check.

Real work goes the same way, and you can also do these things.

- You can mark a machine from the map, or several at once from a table. Or send a teacher a **Check
  sheet**, and then use **Load answers**.
- A rule is made of *clauses*, and includes a machine that meets all the conditions of any one. You
  can **Edit** or **Lock** a clause that you believe in, and the rest of the rule grows around it.
- Point at a clause or a rival rule, or tab to it, to see its machines on the map.
- **Export** gives you the rule, or the machines and their marks.

## What is proved

These hold for every inventory, apart from what's called only tested, here or in the next section. The
proofs say that an answer is right, and not that one always comes. Two machines are *identical* if they
have the same value in every hardware column.

### The proposed rule

- **No proposed rule includes a fine machine,** and nor does any rival.
- **A grown clause is short and useful.** It keeps to Length, asks only about hardware, and includes
  a needy machine that no clause before it does.
- **A rival is a real one.** It includes the same needy machines as the proposal, and disagrees with
  it about an untested machine.
- **The rule doesn't stop while a plain clause would help.** A needy machine is only missed if the
  rule has all the clauses that Length allows, or if no short enough clause of "is" conditions on its
  hardware leaves out every fine machine.
- **The missed and affected lists are exact.** Missed has just the needy machines that the rule leaves
  out, and affected just the untested ones that it includes. The map and the tables are given every
  machine once, with its true standing and whether the rules dispute it.
- **Identical machines with opposite marks are reported.** Each contradiction is reported once, with
  just the needy and fine machines that have its hardware.
- **A locked clause is never rewritten.** It stays until you unlock it, edit it, undo it or start
  over. It's part of the rule unless it includes a fine machine, and is then set aside whole. No
  other clause passes for locked. Which machines its words include can still change, as after a rename.

The search for clauses isn't proved. For the first three rules, what it suggests is checked on every
call, and that check is proved. For the fourth, a plain search that's proved to overlook nothing fills
any room that's left.

### Marks

These proofs know a machine by its name on the page. **That a file's row is matched to the real machine
that it's about isn't proved.**

- **A mark lands on just the machines named.** Nothing else changes a mark, apart from Undo, starting
  over, and loading answers or an inventory.
- **Answers change only marks, and just as the review's lists say.** Your mark is only reversed if
  it's listed as disagreeing and you take the file's.
- **A machine takes an answer only from a row that fits it.** The row has its own name or the page's,
  and no different hardware, where a blank cell on either side fits anything. Each row with a mark
  gives such an answer or is listed as unused.
- **An answer that names one school never marks a machine in another.** The two agree in every column
  about schools that both have filled.
- **In a newer inventory, your mark stays on the same, unchanged machine,** unless you take the
  file's or choose not to keep your marks. Every other machine has the file's mark. *The same* means
  the same name on the page, and the same school if both inventories give one. *Unchanged* means the
  same values in the newer inventory's hardware columns that the earlier has too, of which there must
  be one.
- **If you keep your marks, each that would still go is found,** once, and no other. It's listed as
  overruled if the same, unchanged machine is there, and otherwise as lost.

### Renames

- **A rename changes no mark, and no cell but those that had the value.** Those all take the new name,
  and are as many as were counted beforehand. Every column keeps its use. No cell is erased, no blank
  is filled in, and filled cells that had the same value still do.
- **It joins another value just when the name matches one,** and then takes a spelling that's there.
- **A rename that's refused changes nothing,** and it's only refused for a reason under
  [Renaming a value](#renaming-a-value).
- **Each locked clause that would gain or lose a machine is listed first.**

### What to check next

- **A suggested machine is in the inventory, untested, not skipped, and in the chosen school.** If
  the listed rules disagree about any such machine, it's one that splits them most evenly. Otherwise
  it's one whose hardware nobody has checked, for as long as one of those is left. Its count of
  untested twins is right.
- **A check sheet has only such machines, and no two that are identical.** It's never too long, and
  it's only short if it has every kind of hardware that could be suggested there.
- **Schools are listed in the order of their counts,** and one shows 0 disputed just when none of
  its untested, unskipped machines is disputed.

## What is only tested

- **That the rule is a good one, and that rivals are found,** is only tested. The proofs would allow a
  clause for each needy machine where one would do for all, no use of "is not" or of bounds, and no
  rivals. Tests compare the search with trying every clause on seven machines, and plant faults in the
  sample and follow the suggestions until each is found.
- **The proofs take as given** how a machine's cell is read and what one condition means, such as how
  versions compare. They don't cover a condition's words, or what the editor saves.
- **Reading and writing files** is only tested. That includes titles, the words for marks, the guesses
  at which column has the names and which are hardware, and which names, schools, headings and values
  match whatever their case and spaces.
- **For a newer inventory,** tests cover what a machine's own name is and which name on the page each
  row gets. It's only tested that no row takes your mark when there's doubt about which of several
  different rows is your machine.
- **For answers,** tests cover which headings are about schools and which stand for the same column,
  that a good row is used, which machine it gets if several fit, that opposite answers are left out,
  and the reasons given.
- **For a rename,** tests cover the spelling that it takes when it joins nothing, such as a locked
  clause's, and that Cancel changes nothing. They also cover a listed clause's counts, and whether it
  will be set aside.
- **For the next check,** tests cover which unchecked hardware is suggested, a sheet's order, and what
  its spreadsheet says.
- **For schools,** tests cover the counts themselves, ties, that every school is listed, and which is
  recommended or offered. They also cover keeping the chosen school, and finding it again in a newer
  inventory.
- **Saving and Undo** are only tested.
- **The page itself** is only tested, for whether each button asks for the right change and whether
  the page and its reviews show what was worked out. One test works through the page at random, and
  compares it with a plain model after each step.

## The rules by subject

This is the only record of the page's rules. Those under "What is proved" aren't given again.

### The rule and its clauses

- Up to three clauses of three conditions are grown, which **Length** changes. Of equally simple
  rules, the one that affects the fewest untested machines is proposed.
- An edited clause is locked when it's saved. A locked clause that's been set aside is still shown,
  and comes back if the mark that refuted it is corrected.
- In a contradiction the fine mark wins, and the needy twin is listed as missed, unless a locked
  clause tells them apart by a column that's no longer hardware, or by another order.
- A locked bound keeps its order. If that isn't its column's present use, its words end with "(as
  numbers)" or "(as versions)". Saving it from the editor gives it the column's order, if there's one.

### Values and their order

- Values that differ only in case, in spaces or in a comma for a point are the same.
- As numbers or versions, 4 and 4.0 are the same. Whether 1.1 and 1.10 are follows the column's present
  use, even in a locked "is" or "is not". Cells keep their text, and the map has a row for each way
  that a value is written.
- A blank cell only meets "is blank". A value that's the word blank, in any case, has quotation marks
  wherever a rule is shown or exported, as in `GPU is "blank"`. The map, a machine's hardware and a
  contradiction show it in the same way.
- Values in different units aren't compared, so "RAM is at most 4 GB" leaves out 512 MB, and doesn't
  say so. Nor are 1.024 and 512 compared, since the first may have thousands.
- A date with a day is put in order only if its year comes first, and one with a two-digit year can't
  be told from a version.
- A column isn't guessed to be numbers or versions if any of its values is just a month from 1 to 12,
  then a point, comma or hyphen, then a year from 1970 to 2099, as 03.2016 is. That goes for a real
  version such as 1.2000 too. You can still choose its use, but **such dates are then put in order by
  their month.** That also happens if the column had an order before, since a newer inventory keeps it.

### Reading a file

**Load inventory** takes a CSV file or pasted cells, with English or Turkish headings.

- Rows at the top with just one filled cell are skipped as titles, but only if the next row has
  several, among them a known heading for names or marks, such as Name, Bilgisayar or İşaret. In any
  other file the first row is taken for the headings.
- The first column with one of these headings names the machines, whatever its case, accents and
  punctuation: Name, Machine, Machine name, Computer, Computer name, PC Name, Hostname, Asset, Asset
  tag, Ad, Bilgisayar, Bilgisayar Adı, PC Adı, Cihaz, Cihaz Adı, Makine, Demirbaş or Demirbaş No. ID
  does if there's none of those. Failing that, the first column does if it has 20 or more values and
  none repeats. Otherwise the machines are named by number. The review says which it was.
- A column headed Sıra No, Sıra, S.No, No or Row has row numbers, and never names machines.
- A machine's *own name* is the one in its file. If that's blank or repeated, its *name on the page*
  is numbered, as in "PC1 (2)".
- A column called Mark may already say yes or no (evet or hayır). A mark isn't guessed at if it's only
  a sign, such as ✓, has one before or after its word, such as "<1" or "≠ yes", or is in doubt, such as
  "yes?". The machine is left untested, and the page says how many there were. Brackets, quotes and
  one closing full stop or exclamation mark are allowed, but < and > always count as signs.
- A column is *about schools* if its heading has the word School, Okul, Okulu or Kurum. The first such
  column is the *school column*, and its blank cells count as one school.
- A column isn't guessed to be hardware if it's about schools, has row numbers or marks, is headed ID,
  or has a different value for each machine. That last takes 20 values, or a heading such as Hostname.
- Nor is it if its heading has one of these words for a place, a note or a tag: Room, Classroom,
  District, City, Building, Floor, Location, Note, Notes, Comment, Serial, MAC, IP, Sınıf, Sınıfı,
  Derslik, İl, İlçe, Bina, Kat, Not, Notlar, Açıklama, Seri or Demirbaş. You can change any column's
  use in the review, or under **Hardware**.

### Loading a newer inventory

- A newer inventory keeps the locked clauses. Its headings and values take the spellings that are
  already in use.
- If its Mark column disagrees with your marks on unchanged machines, you keep yours unless you choose
  to take the file's.
- Marks survive a renamed or dropped hardware column, even if that part was replaced, and the review
  warns of it.
- Where both inventories have a school column, a machine is known by its name and school. **A machine
  that moves to another school loses its mark,** as do those of a school that the file renames, and
  the review names them. Without such a column, a name that each file has once is enough, so another
  school's PC1 with the same hardware passes for yours. Either way, names match whatever their case
  and spaces.
- A machine keeps its numbered name wherever its row goes, and a file may call it by that name, as an
  export does. In an export, and in work that was saved before schools were matched, a name such as
  "Lab (2)" may be taken for a numbered "Lab".

If a machine's name is blank, or shared within its school, it's known by its cells. Unless both
inventories have a school column, that goes for any shared name. A newer inventory's row *fits* it if
they have the same values in every column that both inventories have, so an edited note loses its mark.

- **Its mark is lost if the rows that fit it differ from each other in any column but Mark, or are
  fewer than the machines that they fit.** The review lists it with the other lost marks. No row takes
  the mark, and the row that would have had its name gets another number.
- Row numbers are among its cells, but never settle a doubt. If machines differ in nothing else, their
  marks are lost unless the newer inventory has just the same numbers for them. So one more such
  machine costs those marks, even at the bottom of the list.
- Otherwise, **rows that are wholly alike keep their marks in order.** The page can't see that such rows
  have changed places, or that a new one was put above yours, so give those machines names.

### Schools and the next check

- If the inventory has a school column, **Where I am**, at the top of Check next, holds that to one
  school. The rule, the rivals, the twins and the map still cover every school.
- The choice is saved and isn't an Undo step. It returns to Anywhere when its school is gone, and stays
  there if the school comes back.
- In **Where to go**, each school shows how many kinds of hardware the rules dispute among its untested,
  unskipped machines, and how many other kinds nobody has checked anywhere. They're listed by the
  first count, then the second, then in the inventory's order. The top one is recommended, unless
  both are 0. If yours has nothing disputed and another has, Check next offers to switch.
- Of the hardware that nobody has checked, Check next prefers the least like any that's been checked,
  and then the commonest.

### Check sheets

- A sheet lists what Check next would offer if you skipped each machine and its twins. It has five
  machines, or from 1 to 20 if you say so, and that size lasts until the page is reloaded.
- Its spreadsheet has each machine's own name, the inventory's columns and an empty Mark column, under
  a title in Turkish and English. It never says what the rules expect, and making it changes nothing.
- If it isn't known what the own name of "PC1 (2)" is, as after an export, a sheet calls it PC1 so long
  as the page has a PC1 too.
- The Mark column is last, unless the inventory has a column with a heading like Mark, which it then
  comes before.

### Loading answers

**Load answers** takes a file or pasted cells with a name column and a mark column. It's one Undo step,
and keeps your skips. First it counts the machines whose marks will change to needy and to fine, and
gives each unused row's line, name and reason.

- A row finds its machine by its own name or the page's, and by the columns about schools, whatever
  their case and spaces. A row that has a blank name, or is left with no machine, is listed as "No such
  machine".
- A row that's blank in the school column only finds a machine whose school is blank. A blank in any
  other column about schools fits anything.
- If answers lack the inventory's school column, their first new column about schools stands for it.
  After that, the same goes for a column of the school's name, such as Okul Adı for Kurum Adı. Any
  other column that only one side has isn't compared.
- If several machines fit, the row's other filled cells must single one out. A cell that's blank in the
  inventory isn't compared, but if that leaves several machines, one that has all of the row's values
  is taken.
- If two machines in a school share a name and every cell, a sheet's row fits both. A row number is one
  of those cells, so an answer that has the inventory's Sıra No must keep its numbers.
- **The chosen school plays no part.** So in answers without a school column, a row for PC1 isn't used
  if several schools have one and nothing else tells them apart. If just one school has a PC1, the row
  goes to that one, wherever you are, and the review doesn't say which school that is.
- A row with a blank or untested mark is passed over. One isn't used if its mark isn't understood, no
  machine fits, several do, or a hardware cell differs by its column's present use.
- If usable rows give a machine opposite answers, none of them is used. Repeated answers count once.

### Renaming a value

If the inventory has two names for one part, such as Radeon and ATI Radeon, open **Hardware**, press
**Rename** beside the column, pick a value and type its new name. Before you confirm, the page says
how many machines have the value, and whether it will join another.

- Only a hardware column's values can be renamed, which includes a school column that's used as
  hardware. If you rename the chosen school, the choice returns to Anywhere.
- Every cell that has the value by its column's use is renamed, so 4.0 goes with 4 in a column of
  numbers. Blank cells can't be renamed, and a blank name is refused.
- The new name matches another of the column's values whatever its case and spaces, or by the column's
  use, and the two then become one. You may also change just a value's own case or spaces.
- A rename keeps your skips. It's saved, and is one Undo step, unless it changes nothing. In the sample,
  it doesn't change what Simulate check finds on any machine.
- **A rename never reaches into a locked clause.** A locked "GPU is Radeon" keeps those words after
  Radeon is renamed, and no longer includes its machines until you edit it. The page first lists the
  locked clauses that the rename bears on, and how many machines each will include. A new name takes
  the spelling that a locked "is" or "is not" has for it, so changing just that value's case or spaces
  is refused.
- **A rename happens once, and a file that's loaded later is read as it's written,** apart from case and
  spaces. So correct your own file too. If a newer inventory has the old name, it comes back and those
  machines lose your marks, as the review warns. An answer that has it isn't used, for different
  hardware, even on a check sheet that was made before the rename. But it can go to a machine with the
  same name whose cell there is blank, since that fits anything.

### Saving, Undo, exports and tables

- Undo puts back an earlier state, marks, locks and all. **It keeps only the last 50 changes,** and
  forgets them when you leave the page or another tab changes the work. So export before you replace
  your inventory.
- The exported spreadsheet of machines and marks can be loaded again. It isn't a full backup, since the
  locked clauses, the columns' uses and Length are only in the browser.
- A browser has room to save some 20,000 machines, and the page says so if a save fails.
- A selection in a table holds only rows of the page that's showing.

## Limits

### The search

The search may overlook a shorter rule, or one that would miss nobody. Of 60 planted faults of three
clauses with three conditions each, 4 left needy machines missed though the fault fits Length. Such
machines are listed as missed.

### Wrong guesses about columns

- Oda, Konum, İlçesi and Comments are guessed to be hardware, as is S/N in a short file. A place, a
  note or a serial number that passes for hardware hides contradictions, so change its use.
- **Row numbers under a heading that the page doesn't know can pass for names,** and a new row then
  moves your marks to other machines. So check which column the review gives.
- You can't choose which column has the names. If the first column has them under an unknown heading,
  one repeated name in a newer inventory costs every mark, as the review warns.
- If your saved work is named by another column than the rules now pick, such as Sıra No, loading that
  file again loses your marks, as the review warns. To carry them over, export the machines, delete
  the first column, and load that first.
- The wrong column, such as Kurum Türü, can be taken for the school, and you can't choose another. Two
  districts' schools with one name count as one. Either way, a mark can pass to another school's PC1
  without a warning. If a newer inventory swaps Kurum Kodu and Okul Adı, the marks are lost, with one.
- Versiyon, Ekran Sürücüsü and Çekirdek are guessed to be numbers, so "at most 5.4" includes 5.15 until
  you change their use. As versions, 1.02 and 1.2 are the same, and kernels such as 5.10.0-21-amd64
  have no order.

### Odd files

- A ditto mark (") is read as an opening quote, so two of them swallow the rows between, and one
  machine can get another's mark.
- Repeated headings, as when two lists are pasted end to end, become a machine.
- A UTF-8 file that's cut inside a letter is all read as Windows-1254, which garbles its Turkish letters.
- A check sheet always has commas, though Turkish spreadsheets split at semicolons.

### Tabs and tables

- A review that was opened on the sample replaces what another tab has done since, and lists no lost
  marks. Undo brings them back.
- A table's selection outlasts a new inventory with the same title and columns, as pasted ones may have.

### Speed

The page doesn't respond while it works out the rule.

- **A column of many different numbers, such as free disk space, is slow unless it's used by name.** With
  20,000 machines and 2,000 marks, one mark took two minutes.
- With 5,000 machines and 200 marks, working out the rule and the next check took about 0.3 s. With all
  of them marked and one mark in twenty wrong it took 2 s, and with 40 hardware columns 17 s. Those
  were timed as JavaScript, and not in a browser.
- In Chromium on a desktop, with 5,000 machines in 200 schools and up to 200 marks, recording a check
  took 0.1 to 0.2 s, with or without a school chosen. A sheet of 20 took up to 0.6 s, and the review
  of 5,000 answers up to 0.8 s.
- With 20,000 machines, a rename there took 0.4 s, each change to the typed name up to 0.1 s, and the
  review of a newer inventory up to 0.6 s.

## The code

`stet prove` proves the claims, and `stet test` runs the tests, which are in the .tests files beside the
code.

| In site/src | What's there |
|-|-|
| rules/ | Machines, clauses and the claims above, with no vars or views. Start at findings.stet |
| search/ | The beam search, which grows clauses and combines them into rival rules |
| files/ | Spreadsheets in and out, fitting a newer one or answers to the one in use, and the sample |
| workbench.stet | The saved state, and Undo |
| views/ | The page's parts, with their style sheets and page tests |

Apart from Undo, every change to the work goes through `Project.apply`, in rules/project.stet. The code
in files/ uses rules/, and only tests go the other way.

- A newer inventory is read by files/reading.stet, and takes the spellings in use in
  files/respelling.stet. Then files/newer.stet names its rows, with the help of files/namesakes.stet,
  and rules/carry_over.stet carries the marks over by those names. Read rules/names.stet first, since
  it explains a machine's two names.
- Answers are put in the inventory's terms by files/answer_rows.stet. Then rules/answers.stet finds
  their machines, and rules/answered_marks.stet marks them.

The page uses Stet's look, data table, dialogs, menus, tabs, toasts, tooltips, shortcuts, combobox,
uploads and icons. The map isn't a data table, since it has no columns. Conditions are picked from
fields and not typed for `filters` to parse, since that can't compare versions. Each has one value,
so there's no MultiSelect. A school is chosen from a data table and not a combobox, since its counts
need columns, and a field to type in would bring up a phone's keyboard. For that last reason, the value
to rename is picked from a plain select.
