# Reviews

## 2027-01-09, of commit 1074fe8

I drove the page in page tests and in Chromium. I tried renames with odd names, locked clauses, Undo,
a full store and a 360 px screen; exports and older files loaded after a rename; Turkish, repeated
and oddly quoted files; and up to 20,000 machines or 40 columns at the longest Length, where no step
took over 4 s. No rule included a fine machine, and no rename itself changed a mark or a wrong cell.

A slash separates a file's lines.

### Bugs, worst first

1. **After a rename, loading the same inventory again moves a mark to another machine.**
   - Input: load `School,GPU / Gazi,ATI Radeon / Gazi,Radeon`, and mark the first machine as needy.
     Rename ATI Radeon to Radeon, and load the same file again.
   - Right: the first machine loses its mark, the review warns of it, and the second stays untested.
     README.md says that the old name comes back "and those machines lose your marks, as the review
     warns".
   - Seen: no warning. The ATI Radeon machine is untested, and the Radeon one, which nobody checked,
     is needy. If that one was marked as fine first, it still ends up needy, and the rule includes it.
     The review then says only that its mark will be lost. The same happens with a shared name, as in
     `Name,School,GPU / PC1,Gazi,ATI Radeon / PC1,Gazi,Radeon`.
2. **A column of row numbers is taken for the names, so a new row moves marks to other machines.**
   - Input: load `Sıra No;Okul;PC Adı;Ekran Kartı;İşaret` with 20 rows, from `1;Gazi;T1;Intel;` to
     `20;Gazi;T20;AMD;`, the first ten Intel. Mark T3 as needy and T15 as fine. Load it again with
     `1;Gazi;YENI;Intel;` at the top and the rest numbered from 2.
   - Right: T3 and T15 keep their marks, or the review says that they're lost. A mark is to carry
     over only to the same machine, and both files say which that is.
   - Seen: T2 is needy, T14 is fine, and T3 and T15 are untested. The review says "named by the column
     Sıra No", gives no warning, and offers no other column. Likewise, mark PC2 in
     `ID,Name,GPU / 1,PC1,Intel / 2,PC2,Intel` and load
     `ID,Name,GPU / 1,NEW,Intel / 2,PC1,Intel / 3,PC2,Intel`, and PC1 has the mark.
3. **After a rename, an answer with the old name marks another machine.**
   - Input: load `Name,School,GPU,RAM,Mark / a,Gazi,Radeon,4 GB,yes / b,Gazi,Intel,4 GB,no /
     PC1,Ulus,ATI Radeon,8 GB, / PC1,Ulus,,8 GB,`. Download a check sheet, and write evet for the ATI
     Radeon PC1 and hayır for the other. Rename ATI Radeon to Radeon, and load the sheet as answers.
   - Right: the evet row isn't used. README.md says so of an answer with the old name, "even on a
     check sheet that was made before the rename". Without the rename, it goes to the right PC1.
   - Seen: the PC1 with the blank GPU, for which the teacher wrote hayır, becomes needy, and the rule
     gains "RAM is at least 8 GB". The review names it only as "PC1 (2)". Answers without a school
     cross schools so: with `Name,School,GPU / PC1,Gazi,ATI Radeon / PC1,Ulus,` and the same rename,
     `Name,GPU,Mark / PC1,ATI Radeon,evet` marks Ulus's PC1.
4. **Dates written as month and year are put in order by the month.**
   - Input: `Name,BIOS date,Mark / a,02.2015,yes / b,03.2016,yes / c,09.2021,no / d,01.2023, /
     e,11.2014,`.
   - Right: no order, since README.md says "A date is put in order only if its year comes first".
   - Seen: the review shows "01.2023 < 02.2015". The rule is "BIOS date is at most 03.2016", which
     affects d, of 2023, and not e, of 2014. The same happens with 03-2016 or 3.2016, and under the
     heading Bought.

### For the owner to decide

I saw each of these. README.md gives the first five, and they look deliberate.

- **A rename leaves a locked clause behind,** though the ticket has the new name in the rule. Lock "GPU
  is Radeon" and join Radeon to ATI Radeon, and the exported rule is "GPU is Radeon or GPU is ATI
  Radeon". The page warns first. Changing Radeon to RADEON is refused. This is README.md's open question.
- **A column of names or serial numbers can pass for hardware, and hide a contradiction.**
  `Okul,PC Adı,GPU,İşaret / Gazi,PC1,Intel,evet / Gazi,PC2,Intel,hayır / Ulus,PC1,AMD, / Ulus,PC2,Intel,`
  gives the rule "PC Adı is PC1", which affects Ulus's AMD machine. A short file's S/N does the same.
- **An answer without a school ignores the chosen one.** With Ulus chosen, `Name,Mark / PC1,evet` marks
  Gazi's PC1 if that's the only one, and the review doesn't say which school it's in.
- **A mark survives a replaced part if its heading changes too,** as from GPU Intel to Graphics Nvidia.
  The review warns of it.
- **A bound passes over other units.** With RAM as numbers, "RAM is at most 4 GB" leaves out 512 MB, and
  the rule doesn't say so.
- **Two districts' schools with one name count as one.** A mark on PC1 of Çankaya's Atatürk İlkokulu
  passed without a warning to PC1 of Mamak's, in a newer file that had only that one.
- **Ditto marks swallow rows.** In pasted cells, `b,",4,no / c,",8,yes` (with tabs for the commas) is
  read as one quoted cell, as CSV has it. So c is gone, and b, which was fine, is needy. The only signs
  are the review's counts and a GPU called "4 no c".
- **As versions, 1.02 and 1.2 are the same,** so two such BIOSes can be reported as a contradiction.

## 2027-01-09, second review, of commit bf4c884

I drove the released page in Chromium, and looked where the review above didn't: replacing work and
getting it back, two tabs, newer files and answers whose columns differ, Turkish headings, and a
column with thousands of numbers. I didn't try its four bugs again, and the code hasn't changed since.

I saw nothing wrong with double clicks, a held Enter, Ctrl+Z behind a dialog, the clause editor,
Turkish searches, a map of 60 schools, a load too large to save, lines that end in CR, or formulas and
odd signs through an export and a sheet. In 71 random rules of "is" conditions, trying every other of
the same shape found none that affects fewer machines.

### Bugs, worst first

1. **Replaced work is lost for good, though the page promises that Undo brings it back.**
   - Input: load `Name,GPU / a,Intel / b,AMD` and mark a as needy. Choose Start over with the sample,
     and Replace. Make 50 changes: I pressed Simulate check 25 times, and moved a Length slider by 25
     notches. Then press Undo until it's disabled.
   - Right: the inventory and its mark come back. The question before Replace says "Undo can bring
     them back until you leave the page", and neither it nor README.md gives a limit.
   - Seen: Undo stops at the sample, and the inventory and its mark are gone, with no warning. After 49
     changes they do come back. One Simulate check in a second tab loses them too: Undo is disabled in
     the first tab, and only reaches the sample in the second.
2. **If a newer inventory has two machines that could be yours, the first silently gets the mark.**
   - Input: load Ulus's own list, `Name,GPU / PC1,Intel / PC2,Intel`, and mark PC1 as needy and PC2 as
     fine. Then load the district's, `Name,School,GPU,RAM / PC1,Gazi,Intel,8 / PC2,Gazi,Intel,4 /
     PC1,Ulus,Intel,4 / PC2,Ulus,Intel,8`.
   - Right: nothing says which school was checked, so the review lists the marks as lost, or warns.
     README.md lets a name be enough without schools if "each file has [it] once", and here it's twice.
   - Seen: no warning. Gazi's machines have both marks, and the rule is "RAM is at least 8". That
     includes Ulus's PC2, which was found to be fine, and leaves out the needy PC1. Likewise, mark Lab
     A's PC1 in `Name,School,Room,GPU / PC1,Gazi,Lab A,Intel / PC1,Gazi,Lab B,Intel`, and load it with
     the rows swapped and Room headed Sınıf. Lab B's PC1 then has the mark.
3. **An answer that names one school marks a machine in another.**
   - Input: load `Bilgisayar;Kurum Kodu;Kurum Adı;GPU / PC1;701;Gazi;Intel / PC2;702;Ulus;AMD`, and then
     the answers `Bilgisayar;Kurum Adı;İşaret / PC1;Ulus;evet`.
   - Right: the row isn't used. Both sides give the school under the same heading, and README.md says
     that a row must have the machine's "school if both give one". Without the inventory's Kurum Kodu
     column, it's refused as "No such machine".
   - Seen: the review says "1 will become needy", naming just PC1, and Gazi's PC1 becomes needy.
4. **One column with many different numbers freezes the page for up to two minutes at each mark.**
   - Input: `Name,School,GPU,Free disk,Mark` with 20,000 machines, 25 to a school. GPU goes round Intel,
     AMD, Nvidia and VIA, and Free disk is random, from "20000 MB" to "480000 MB". The first 2,000 are
     marked, yes for Intel and no for the rest. Accept the page's guess, which is "as numbers".
   - Right: a few seconds. With Free disk used by name, a mark takes 1.4 s, and the rule is the same,
     "GPU is Intel". README.md's slowest case is 17 s, with 40 hardware columns, and this has two.
   - Seen: loading took 112 s, changing one mark 112 s, and opening the page again 124 s. With just 200
     marks, a mark took 13 s. With 5,000 machines, it took 1.5 s with 200 marks and 15 s with 2,000.
5. **Common headings for a place or a note are taken for hardware, which hides contradictions.**
   - Input: `Name;Oda;GPU;Mark / a;101;Intel;evet / b;102;Intel;hayır / c;101;AMD;`. Oda means room.
   - Right: a and b are a contradiction, as they are under the heading Room. README.md takes Turkish
     headings, and says "A column isn't guessed to be hardware if it's about a place or a note".
   - Seen: no contradiction, and the rule "Oda is at most 101" affects the AMD machine. The same goes
     for Konum, İlçesi and Comments. The review does show the guess, and it can be changed.

### For the owner to decide

I saw each of these. README.md gives the rules behind the first two.

- **The wrong column can be taken for the school, and no other can be chosen.** With
  `Bilgisayar;Kurum Türü;Kurum Adı;GPU`, Where to go lists one school, İlkokul, and a mark on Gazi's PC1
  passed without a warning to Ulus's in a newer file. If a newer file only swaps the columns Kurum Kodu
  and Okul Adı, the marks are lost, with a warning.
- **One more row can cost every mark.** Twenty machines under `PC Adı;Okul;Ekran Kartı` are named by PC
  Adı. Add another school's T1, and they're named by number. The review warns that the marks will go, but
  has no way to say which column has the names.
- **Versions under Versiyon, Ekran Sürücüsü or Çekirdek are guessed to be numbers.** So "at most 5.4"
  affects 5.15, unless the use is changed. Under Kernel it doesn't.
- **Kernels as Debian and Pardus write them can't be put in order.** For 5.10.0-21-amd64 and
  6.1.0-9-amd64, "as versions" isn't offered.
- **A check sheet always has commas, though Turkish spreadsheets split at semicolons.** I had no
  spreadsheet to try, so I wrote what one should save if each row stayed in one cell, with the answer in
  the next: `a,Gazi,Intel,;evet`. Every row was listed as "Its mark isn't understood".
- **Two lists pasted end to end give a machine called Name.** The repeated headings are read as a row,
  RAM loses its order, and Check next suggests that machine. The only warning is of one unread mark.
- **A UTF-8 file that's cut inside a letter is all read as Windows-1254.** İşaret becomes a hardware
  column with a garbled heading, and no marks are read. The review shows that, but doesn't warn.
- **A review that was opened on the sample replaces what another tab has done since.** The box for
  keeping marks appears unticked, and no lost marks are listed. Undo brings them back.
- **A table's selection outlasts a new inventory with the same title and columns,** as pasted ones may
  have. Gazi's PC1 was ticked, and after the load Ulus's PC1 was.
