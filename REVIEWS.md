# Reviews

## 2027-01-08, at 8f335a1

The built site was driven in headless Chromium, by pointer and keyboard events. Printouts are Chromium's
PDFs, on Letter paper with its default margins. No other browser, print dialog or screen reader was tried.

**No wrong count, suggestion, split or join was found.** On 337 random appeals, of 1 to 9 judges and most
with settled views, the winners, each Apply, each split, a join and its Undo agreed with a separate model.
On 202 of them, the fewest changes and the number of ways also agreed with trying every set of views.

Also tried: double clicks, Ctrl+Z after each kind of change, 40 drags in the outline, odd text, a link, a
file and saved text cut short, the same file twice, full storage, an appeal deleted in another tab, and
the focus in narrow windows. With 9 judges and 99 points, a click or a split took under 0.4 s.

### Bugs, worst first

1. **Opening two links at once loses one appeal, and its tab shows the other.**
   - Input: make links to two appeals that the browser doesn't have, Ames v. Harbor Ferries and Boyd v.
     Harbor Ferries. Open both in new tabs at the same moment, as opening a folder of bookmarks would.
   - Right: both are added, and each tab shows its own. README.md says that adding an appeal leaves the
     others as they were.
   - Seen: only Ames is saved. Boyd's tab says "Added Boyd v. Harbor Ferries to your appeals.", but shows
     Ames, with no warning, and its address no longer has the link. An appeal was lost in 8 of 8 tries
     with two links, and 8 of 8 with four. None was lost in 8 tries with two links 0.1 s apart.

2. **A printed table that just runs onto another sheet covers the suggestions.**
   - Input: an appeal with no facts, five judges, and ten points that are all needed. Every view is Yes,
     and each title fits one line. Print it.
   - Right: each card begins as on screen, "3 views would give Harbor Ferries the count by judge" or "by
     issue". The printout is one of the three ways to share an appeal.
   - Seen: on sheet 2, the table's last row is printed over both headlines, so neither card says which
     count it turns, or for whom. The line on how votes read and "The fewest changed views" are hidden
     too. Okafor with two or three points added after 3.3 also loses those two lines.

3. **With many parts under the whole appeal, the pillars cover the winner's name.**
   - Input: 26 points directly under the whole appeal, all needed, with every view Yes, in a window 1280 wide.
   - Right: the verdict says who wins by issue, for any outline within the limit of 100 issues.
   - Seen: the courthouse runs under the words in their own color, and only "wins" can be read. It
     reaches the words at 20 parts. At 50 the page scrolls sideways, and at 40 the whole printout shrinks.

4. **Highlighted views are upside down when the page prints itself.**
   - Input: in Okafor, have Dunne join Abara. Go to **Parties and judges**, then **Share** and **Print**.
   - Right: Dunne's views of 2.1 and 3.1 read "Yes", like any other.
   - Seen: both are upside down when the page asks the browser to print, and in a PDF of the page held at
     that moment. A real print dialog might draw them later, and wasn't tried.

5. **Ctrl+Z in one text field undoes the typing in another.**
   - Input: in Okafor's **Parties and judges**, type " Jr" after the appellant. Click Brandt's name, and
     press Ctrl+Z.
   - Right: nothing changes. README.md says that in a text field it undoes "only the typing there".
   - Seen: the appellant becomes "Okafor J", and the focus jumps there. That's usual in Chromium, so it
     may be the sentence that should change.

### For the owner to decide

- **Should a tab be able to save again once there's room?** Fill the storage, and make a change in one
  tab. In a second tab, delete an appeal and add one. The first tab then went on failing to save, even
  with the storage freed, and didn't show the second's changes. Its warning stays up, but doesn't say
  that making room won't help. Nothing of the second tab's was lost.
- **Should a user be able to get back saved appeals that can't be read?** With the last 9 characters of
  the saved text cut off, every appeal gives way to the examples. After one change and a reload the
  warning is gone too, and only a developer's tools reach the text. README.md gives this as a limit.

README.md also says that **Split the counts** can miss a split on a larger appeal with settled views. It
missed none in 120 tries with seven judges and two or three points, where trying every set found one.

## 2027-01-09, at e8dc06b

A second review of the same code, looking where the first didn't. The released site was driven in headless
Chromium. Touch, high contrast and input methods were Chromium's emulations, and not real devices. The
five bugs above weren't tried again.

**No wrong opinion or lost appeal was found.** On 1,200 random appeals, the headline, each opinion's judges,
that its grounds suffice, and which is a plurality or a concurrence agreed with trying every set of points.
With nothing settled, **Split the counts** found a split on all of 800 larger appeals that have one.

Also tried: the rule picker through deletes and Undo, a closed heading, moving issues and judges by
keyboard, Undo during a move, 8 levels and a reload, the 101st issue, 60 appeals, Back and Forward, a frozen
tab, blocked storage, a file saved again with Windows line ends, Hebrew names, and taps on a phone.

### Bugs, worst first

Both are small.

1. **Typing through an input method makes each word a step for Undo, which brings back half-typed text.**
   - Input: in a new appeal, type the appellant 山田太郎 as a Japanese keyboard does: やまだ, converted to
     山田, and then たろう, converted to 太郎. Press the **Undo** button.
   - Right: the name is empty again. README.md says that a run of typing is one step, and the user has
     neither moved the focus nor typed over anything.
   - Seen: the name becomes 山田たろう, then やまだ, and is empty only at the third Undo. Long text uses up
     the steps. In Okafor, remove Eze, and type 200 words into the facts by pinyin, as "hetong" for 合同.
     Undo then runs out before it brings Eze back.

2. **In high contrast, pointing at a suggestion shows nothing, and every opinion's seats are empty.**
   - Input: turn on forced colors, as a Windows contrast theme does. In Okafor, point at the first suggestion.
   - Right: Castillo's view of 2.1 is marked. README.md says "Point at a suggestion to see its views". An
     opinion's row of seats has one filled for each judge who joins it.
   - Seen: the table is the same to the pixel, in a light theme and a dark one. In the dark one, an opinion
     by two judges shows five empty seats. The cards' words are still right.

### For the owner to decide

- **Is it acceptable that Split the counts misses a split with only three views free?** README.md allows
  a miss, and here is one. Have seven judges, and three points of which two are needed. Give the first six
  NYN, YNY, YNY, NYN, YYN and NNN, settle them, and leave the seventh undecided. The page says "No split was
  found.", yet typing N, Y, Y for the seventh splits the counts. An instructor could give up on a good problem.
  It missed 20 of 3,536 tries with seven judges, four to six of them settled, and 1 of 1,600 of other shapes.
- **Should Enter leave the heading that's being filled in?** In a new appeal, word point 1 "Negligence",
  and press **Add a part**. Type "Duty", Enter, "Breach", Enter, "Harm". Only Duty is under Negligence. Breach
  and Harm become points 2 and 3, because point 2 was still untitled. Under a heading that needs any of its
  parts, that changes who wins.
- **Should two versions of an appeal be told apart?** Copy Okafor twice, and **Appeals** lists two alike.
  Each copy also renames the party, so its verdict reads "Harbor Ferries (copy) wins".
- **Should the site work in a folder?** Served at /moot/, as on a course's site, it doesn't start. Opened
  from disk, it asks for a web server. README.md doesn't say that it has to be at the top of a site.
