# Reviews

## 2027-01-09, of commit 1074fe8

I drove the page in page tests and in Chromium. I tried renames with odd names, locked clauses, Undo,
a full store and a 360 px screen; exports and older files loaded after a rename; Turkish, repeated
and oddly quoted files; and up to 20,000 machines or 40 columns at the longest Length, where no step
took over 4 s. No rule included a fine machine, and no rename itself changed a mark or a wrong cell.

A slash separates a file's lines.

### Bugs, worst first

1. **After a rename, loading the same inventory again moves a mark to another machine.**
   - Input: load `School,GPU / Gazi,ATI Radeon / Gazi,Radeon`, and mark the first machine as needy.
     Rename ATI Radeon to Radeon, and load the same file again.
   - Right: the first machine loses its mark, the review warns of it, and the second stays untested.
     README.md says that the old name comes back "and those machines lose your marks, as the review
     warns".
   - Seen: no warning. The ATI Radeon machine is untested, and the Radeon one, which nobody checked,
     is needy. If that one was marked as fine first, it still ends up needy, and the rule includes it.
     The review then says only that its mark will be lost. The same happens with a shared name, as in
     `Name,School,GPU / PC1,Gazi,ATI Radeon / PC1,Gazi,Radeon`.
2. **A column of row numbers is taken for the names, so a new row moves marks to other machines.**
   - Input: load `Sıra No;Okul;PC Adı;Ekran Kartı;İşaret` with 20 rows, from `1;Gazi;T1;Intel;` to
     `20;Gazi;T20;AMD;`, the first ten Intel. Mark T3 as needy and T15 as fine. Load it again with
     `1;Gazi;YENI;Intel;` at the top and the rest numbered from 2.
   - Right: T3 and T15 keep their marks, or the review says that they're lost. A mark is to carry
     over only to the same machine, and both files say which that is.
   - Seen: T2 is needy, T14 is fine, and T3 and T15 are untested. The review says "named by the column
     Sıra No", gives no warning, and offers no other column. Likewise, mark PC2 in
     `ID,Name,GPU / 1,PC1,Intel / 2,PC2,Intel` and load
     `ID,Name,GPU / 1,NEW,Intel / 2,PC1,Intel / 3,PC2,Intel`, and PC1 has the mark.
3. **After a rename, an answer with the old name marks another machine.**
   - Input: load `Name,School,GPU,RAM,Mark / a,Gazi,Radeon,4 GB,yes / b,Gazi,Intel,4 GB,no /
     PC1,Ulus,ATI Radeon,8 GB, / PC1,Ulus,,8 GB,`. Download a check sheet, and write evet for the ATI
     Radeon PC1 and hayır for the other. Rename ATI Radeon to Radeon, and load the sheet as answers.
   - Right: the evet row isn't used. README.md says so of an answer with the old name, "even on a
     check sheet that was made before the rename". Without the rename, it goes to the right PC1.
   - Seen: the PC1 with the blank GPU, for which the teacher wrote hayır, becomes needy, and the rule
     gains "RAM is at least 8 GB". The review names it only as "PC1 (2)". Answers without a school
     cross schools so: with `Name,School,GPU / PC1,Gazi,ATI Radeon / PC1,Ulus,` and the same rename,
     `Name,GPU,Mark / PC1,ATI Radeon,evet` marks Ulus's PC1.
4. **Dates written as month and year are put in order by the month.**
   - Input: `Name,BIOS date,Mark / a,02.2015,yes / b,03.2016,yes / c,09.2021,no / d,01.2023, /
     e,11.2014,`.
   - Right: no order, since README.md says "A date is put in order only if its year comes first".
   - Seen: the review shows "01.2023 < 02.2015". The rule is "BIOS date is at most 03.2016", which
     affects d, of 2023, and not e, of 2014. The same happens with 03-2016 or 3.2016, and under the
     heading Bought.

### For the owner to decide

I saw each of these. README.md gives the first five, and they look deliberate.

- **A rename leaves a locked clause behind,** though the ticket has the new name in the rule. Lock "GPU
  is Radeon" and join Radeon to ATI Radeon, and the exported rule is "GPU is Radeon or GPU is ATI
  Radeon". The page warns first. Changing Radeon to RADEON is refused. This is README.md's open question.
- **A column of names or serial numbers can pass for hardware, and hide a contradiction.**
  `Okul,PC Adı,GPU,İşaret / Gazi,PC1,Intel,evet / Gazi,PC2,Intel,hayır / Ulus,PC1,AMD, / Ulus,PC2,Intel,`
  gives the rule "PC Adı is PC1", which affects Ulus's AMD machine. A short file's S/N does the same.
- **An answer without a school ignores the chosen one.** With Ulus chosen, `Name,Mark / PC1,evet` marks
  Gazi's PC1 if that's the only one, and the review doesn't say which school it's in.
- **A mark survives a replaced part if its heading changes too,** as from GPU Intel to Graphics Nvidia.
  The review warns of it.
- **A bound passes over other units.** With RAM as numbers, "RAM is at most 4 GB" leaves out 512 MB, and
  the rule doesn't say so.
- **Two districts' schools with one name count as one.** A mark on PC1 of Çankaya's Atatürk İlkokulu
  passed without a warning to PC1 of Mamak's, in a newer file that had only that one.
- **Ditto marks swallow rows.** In pasted cells, `b,",4,no / c,",8,yes` (with tabs for the commas) is
  read as one quoted cell, as CSV has it. So c is gone, and b, which was fine, is needy. The only signs
  are the review's counts and a GPU called "4 no c".
- **As versions, 1.02 and 1.2 are the same,** so two such BIOSes can be reported as a contradiction.
