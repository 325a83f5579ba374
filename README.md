# How the Bench Splits

A page for writing moot court problems that could go either way. It counts one panel in two ways:

- **Judge by judge.** Each judge reasons from their own views to a conclusion, and then they vote.
- **Issue by issue.** The judges vote on each point, and the conclusion follows from those votes.

The same views can give the two counts different winners. The page shows when they do, which
reasoning has a majority, and the fewest changed views that would reverse each count.

It's written in Stet, whose pages are experimental. It has been tried only in Chromium.

## Using it

    stet run --watch    # serves it at http://127.0.0.1:8080, and needs Node 22.15 or later
    stet release        # writes the site to site/dist

It opens on three examples. For your own, choose **Appeals**, then **New appeal**.

1. Under **Parties and judges**, name the sides and seat the bench.
2. Under **Edit the outline**, word each issue so that "yes" helps the appellant. A heading needs all,
   any or some number of its parts. **Enter never leaves the heading that you're in.** It goes on to the
   next line if that's untitled, and is the issue's first part or directly under the same heading.
   Otherwise it does what the form's first button does.
3. Under **Views and counts**, click a view to change it, or type Y, N and U down a column. Point at a
   suggestion to see its views, and press **Apply** to make them so, or **Another way** to see others.
   **Split the counts** looks for views on which the counts disagree. **Join** gives a judge a
   colleague's views.

Ctrl+Z undoes a change, and in a text field it undoes typing. Appeals are kept in the browser,
and **Share** makes a link, a file or a printout.

## Joining a colleague

**Join**, under a judge's name in the table, lists the other judges in seat order. Pick one by pointer, or
by Enter and the arrow keys. It isn't offered on a bench of one, and isn't printed.

- The judge takes the colleague's view of each point in the table, and becomes undecided where the
  colleague is. Views that are set aside under a heading stay as they are.
- It happens once, and is one step for Undo. A later change to either judge leaves the other alone.
- The page says "Dunne joined Abara, which changed 2 views.", and highlights those views. If there was
  nothing to change, it says "Kerr already agrees with Ito.", and there's nothing to undo.
- **The judge's settled views stay as they are,** and the page says how many of them still differ. If the
  two differ only on those, it says that the judge can't join, and there's nothing to undo. A colleague's
  settled view is taken like any other, without its mark.

## Settled views

A view that can't move, because the point is conceded or the judge was written that way, can be settled.

- The lock beside a view settles or unsettles it, and so does S. The lock by a judge's name or a point
  settles all of its views in the table, or unsettles them if they all are. **Unsettle all** takes off
  every mark. Each is one step for Undo.
- A settled view counts as before, and one that's undecided stays so. A click, Y, N or U leaves it alone,
  and the page says why. **Clear all views** clears only the unsettled.
- A mark follows its view through every edit, and is kept in the browser, copies, links and files. While
  its point is a heading, it's set aside with the view, and only **Unsettle all** reaches it. New judges
  and points start unsettled, as do older appeals. A judge or a point can still be deleted.
- A suggestion is the fewest unsettled views that give its side the count. If none would, its card says
  so. **Another way** steps through the sets that are equally small, up to 20 of them. Any change to the
  appeal returns to way 1.
- **Split the counts** changes only unsettled views. **With up to 5 judges and 12 points, it takes the
  fewest changes there are,** or the page says that the settled views leave no split. Above that it takes
  a near split. With nothing settled it finds one if there is one, but otherwise it can miss one. It then
  changes nothing, and says only that it found none.

## Limits

- An appeal has up to 9 judges and 100 issues, nested 8 deep.
- Ctrl+Z in a text field can undo typing in another.
- Typing through an input method takes several steps of Undo.
- Just-changed views can print upside down, unless they're printed from **Views and counts**.
- The site has to be served at the top of its address, and not in a folder.
- A printed table has the judges' names at the top of each sheet, unless one is so long that it takes a
  quarter of the sheet. With nine judges, that's a name of about 100 letters.
- A browser that crashes or is killed can lose its last minute of saves.
- Each appeal is saved by itself, so tabs can add, change and delete different appeals at the same moment.
  If two change the same appeal at the same instant, one change may win without a warning. One link that's
  opened twice at once may be added twice.
- A tab whose save failed can go on failing once there's room, if another tab has changed that appeal
  meanwhile. Save a file, and reload.
- If the saved appeals can't be read, the page warns and starts again from the examples. If only some
  can't, it warns and keeps the rest. The text is kept in the browser under keys that begin
  `docket.unread`, where only a developer's tools can reach it.
- Appeals that an earlier version saved under one key still open. That version can't see what this one
  saves, so reload any tab that's still running it.

## Where the brief was silent

- **A majority is more than half of the whole bench.** An undecided judge helps neither side, and
  doesn't lower the bar. So 1–0 with two undecided has no winner, and nor has a tie.
- A heading is open until its parts decide it. A count that's open isn't a split, and gets a
  suggestion for each side.
- To reverse a count is to give it to the other side, and not just to leave it open. Making up an
  undecided mind is one change.
- Opinions are called plurality, concurrence or dissent by the judge-by-judge result, as in a real
  court. A judge may join several.
- A point that's given parts becomes a heading. Its views are set aside until it's a point again. A
  heading that's left with fewer parts than its number needs all of them, and keeps the number for when
  it has more. A number below 1, which only a file or a link can have, means any.
- The courthouse has a pillar for each part of the whole appeal. With more than nine, their numbers are left
  off, and a pillar's tooltip and a screen reader still give its part and result.
- In a high contrast theme, a suggestion's views are drawn in reverse, and the bench and the courthouse keep
  their own colors.
- A copy of an appeal adds "(copy)" to the respondent's name.
- Parties with one name are marked as appellant and respondent. If two judges have one name, each
  judge's seat is shown.
- Each appeal has its own 200 steps of Undo, which last until the page is reloaded or another tab changes
  that appeal. A run of typing is one step. It ends when the focus moves, or some text is typed over.
- A change to an appeal that another tab has just changed is refused, and the page says so. If saving
  fails, the page goes on working, and shows a warning until a save works.

## The rules, and what's proved

The rules are in site/src/rules, where meaning.stet says what it is to win, and reasoning.stet what a
line of reasoning is. These are proved for every outline, bench and set of views, for calls that
return. Working out the two winners, the suggestions and the report is also proved never to panic,
short of running out of stack. Nothing else is proved about panics, and nothing about speed.

**The counts**

- **An undecided judge is never counted on either side.** A point's votes for a side are just the
  views recorded for that side. A win, on either count, stands however the undecided later decide.
- **Both counts use the same views.** Each is worked out from the appeal's one set of views, so they can
  differ on a heading but never on a point. Neither ever gives an issue to both sides.
- A heading needs the parts that its rule says, and all of them if its number is too high.

**Settling**

- **Setting a view, clearing the views, a suggestion and a split never change a settled view.** Setting
  an unsettled view does set it, and clearing leaves only the settled.
- **Settling and unsettling change nothing but the marks,** so the views that the counts and the opinions
  are drawn from stay as they were. A step settles just the views that it's given, or unsettles them if
  they all were. That a judge's or a point's lock gives it the right ones is only tested.

**Joining**

- A join gives the judge the colleague's view, or lack of one, on each point in the table where their own
  isn't settled. **It changes nothing else: no other judge's view, no settled view, and none that's set
  aside.**
- **The views that it reports as changed are just those that did,** each once. If there are none, the
  appeal is as it was. It also reports just the points on which the two still differ.
- That the page's sentence and highlights follow that report, and that **one Undo takes back a whole
  join**, are only tested.

**The suggestions**

- **Applying any way of a suggestion reverses its count.** Each count has one suggestion for each side
  that isn't winning it, labeled with that count. The appeal that each way leads to is won by that side,
  and differs only in the views listed.
- **No fewer unsettled views would do,** whichever way they went. This rests on the check, below, that
  no two judges or issues have the same id.
- **A suggestion has no way only if no change to the unsettled views would give its side the count,**
  and never when nothing is settled.

**The reasoning**

- **The headline names a side just when a majority holds all of some line of reasoning for it.** That
  side then wins both counts, and has a majority opinion.
- An opinion's grounds are enough to decide the appeal. There may be more than it needs, such as both
  parts of a heading that needs either. Its judges are just those who are recorded for its side on every
  ground. It's rightly called a majority opinion, a dissent or a separate opinion.
- A judge is listed as too undecided just when their own views leave the appeal open.
- Reasoning is pieced together just when the count by issue has a winner and no reasoning has a
  majority. **Each of its grounds has a majority without the undecided,** and together they decide the
  appeal for that winner. Its judges are just those who hold all of it.

**Splitting**

- When the page says that no views can split the counts, none can.
- **When it says that the settled views leave no split, they leave none.**
- With up to 5 judges and 12 points, **Split the counts** misses no split that the settled views leave,
  and none has fewer changes than the one it finds.
- Above that, it takes the nearest of a few splits that it tries, which isn't always the nearest there
  is. The choice among them is proved, but that it comes up with a split at all is only tested.
- At any size, that the views it comes up with really do split the counts isn't proved ahead, but is
  checked on every call. On a small appeal, so is that it changes no more views than it counted.

**Editing and keeping**

- **No edit of the outline or the bench changes a remaining judge's view of a remaining point, or gives
  a view to a new judge or point.** The same goes for which views are settled. Editing the outline leaves
  the bench alone, and editing the bench leaves the outline alone. Each edit in drafting.stet has this as
  its claim, so a new one needs it too.
- Adding, removing and renaming judges do just that, and are refused only if the bench would be empty or
  have more than nine judges. An add or a move that's refused does nothing. That moving a judge to another
  seat keeps the same judges, in the order asked for, is only tested.
- Adding, changing or deleting an appeal leaves the other appeals as they were.
- Each appeal is saved as a record. **A change makes records for just the appeals that it changed, and
  every record's appeal is listed as it was saved, whatever the other records hold.** That the page reads
  and writes the browser's keys by those two rules is only tested. Two tabs that add at once draw their
  ids at random, and would draw the same about once in four billion times.
- A change is refused just when the saved appeal is no longer the version that the change began from.
  That the page names the right version is only tested.
- No appeal is deleted without a yes in a dialog. This one rests on Stet's experimental model of a page.
  That it's the appeal which the dialog named is only tested.

Whenever an outline or a bench is edited or read, the page checks that its ids are distinct and its limits
are kept. It's proved that this check lets no repeated id through. The outline's limits are only tested.

These are only tested:

- That the ways are all of the smallest sets, each once, up to 20. They're compared with trying every set.
- That with nothing settled, a split is found whenever one is offered, and that a split changes only views
  that are in the table. So is that a small appeal with no split left always says so.
- The order of the opinions, which narrower ones are left out, and which is a plurality and which a
  concurrence. So is that no ground with a majority is left out of what's pieced together.
- That an edit of the outline makes the outline that was asked for, and isn't refused without cause.
  Random runs of edits are compared with a flat list, and Enter is tried on each line of random outlines.
- Saving in the browser, Undo, two tabs taking turns, links and files. Random sessions are compared with a
  model of each appeal's versions.
- The order of the appeals, and that tabs which save at once lose nothing. Each kind of save is tried
  against each, and four links are opened together in Chromium, 20 times.
- That no two parties or judges read alike, that a printed table fits its sheet's width, and that the
  view in focus is in sight. So is that the courthouse keeps to its own space, with up to 99 pillars.
- That nothing is covered or cut off where a sheet ends. Some 60 appeals are printed on Letter paper, and
  their letters are read back from the PDF.
- That each mark can be seen in high contrast, light and dark. It's read from the pixels of Chromium's
  emulation, and hasn't been tried in a real contrast theme.
- All that the page draws, and that its buttons call the rules with the right appeal. The table, the
  verdict, the report and each Apply are read back on 24 random appeals, and the way shown on 12 with
  settled views, as well as on the examples. Joins are read back on the examples and on random appeals.

To check it all, run `stet prove --thorough` and `stet test --thorough --scripts`. The scripts in test/
need Python 3 and Chromium.

## Stet's parts

The page uses the look, data_table, tree_view, sortable, undo, uploads' file button, icons, and the
dialog, menus, tabs, toasts, tooltips and shortcuts widgets. It leaves out two that might have fitted.
data_table's grid edits a record's fields through an editor, and a view here takes one click or key.
panes fills a window of fixed height, and this page scrolls and prints as one sheet.

It also leaves out storage.records, which can't read an appeal's newest version just before saving it. A tab
that had missed another's change would then write over it.
