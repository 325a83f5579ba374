# How the Bench Splits

This page helps an instructor write moot court problems that could go either way. You outline an
appeal's issues and enter each imaginary judge's views, and it counts the panel in two ways.

- **Judge by judge,** each judge reasons to a conclusion, and then they vote.
- **Issue by issue,** the judges vote on each point, and the conclusion follows from those votes.

When the two counts name different winners, they *split*. The page shows when that happens, which
reasoning has a majority, and the fewest changed views that would reverse each count.

## Running it

The page has no server. It's written in Stet, whose pages are experimental, and has been tried only in
Chromium.

    stet run --watch    # serves it at http://127.0.0.1:8080, and needs Node 22.15 or later
    stet release        # writes the site to site/dist

## Writing an appeal

The page opens on three examples. Here is how to write a fourth.

1. Choose **Appeals**, then **New appeal**. Type `Ng` as the appellant and `Ruiz` as the respondent. The
   appeal starts with three judges and two points, both of which Ng needs.
2. Choose **Edit the outline**, click "The appeal succeeds", and replace its wording with
   `Ruiz must move the fence`. Press Enter and type `It stands on Ng's land`. Press Enter and type
   `Ng sued in time`. Always word an issue so that "yes" helps the appellant.
3. Choose **Views and counts**, click Judge 1's view of point 1, and type Y six times. Every view is now
   Yes, and Ng wins both counts.
4. Press **Split the counts**, which changes two views. Each point still has a majority, so Ng wins by
   issue. But only one judge accepts both points, so Ruiz wins by judge.

   | Issue | Judge 1 | Judge 2 | Judge 3 | Judge by judge | Issue by issue |
   |-|-|-|-|-|-|
   | 1 It stands on Ng's land | Yes | No | Yes | Yes 2–1 | Yes 2–1 |
   | 2 Ng sued in time | No | Yes | Yes | Yes 2–1 | Yes 2–1 |
   | Ruiz must move the fence | No | No | Yes | **No 1–2** | **Yes 2 of 2** |

5. The first suggestion says "1 view would give Ng the count by judge", if Judge 1 moves to yes on
   point 2. Point at it to see that view, and press **Apply**. The count is reversed, and Ng wins both.

To change a view yourself, click it, or type Y, N or U (undecided) down a column. Seat more judges under
**Parties and judges**, and nest issues with **Add a part**. Ctrl+Z undoes a change. Appeals are kept in
the browser, and **Share** makes a link, a file or a printout.

## The rules

These three must always hold.

1. **A judge who leaves a point undecided is never counted on either side of it.**
2. **Both counts use exactly the same recorded views.**
3. **Applying a suggestion always reverses the result that it was offered for.**

### Counting

- A majority is more than half of the whole bench. So 1–0 with two undecided has no winner, and nor has
  a tie. A count with no winner is *open*, and isn't a split.
- An issue with parts is a *heading*, and any other is a *point*. A heading needs all, any or some number
  of its parts, and is open until they decide it. If it has fewer parts than its number, it needs all of
  them, and keeps the number for when it has more. A number below 1, from a file or a link, means any.
- A *line of reasoning* is a set of points that's enough to decide the appeal, and judges who share one
  join in an opinion. Opinions are called plurality, concurrence or dissent by the count by judge, as in
  a real court. A judge may join several.

### Suggestions and splits

- A suggestion is the fewest unsettled views that give a count to the other side, and don't just leave
  it open. If none would, its card says so. An open count gets one for each side. Making up an undecided
  mind is one change.
- **Another way** steps through up to 20 sets that are equally small. Any change to the appeal returns to
  way 1.
- With up to 5 judges and 12 points, **Split the counts** makes the fewest changes there are, or the page
  says that the settled views leave no split. Above that it takes a near split, and can miss one if some
  views are settled. It then changes nothing, and says only that it found none.

### Settled views

- A view that can't move, such as one on a conceded point, can be *settled* or unsettled by its lock, or
  by S. A judge's or a point's lock settles all of its views in the table, or unsettles them if they all
  are. **Unsettle all** takes off every mark.
- A settled view counts like any other, even if it's undecided. No click, key, suggestion, split, join
  or **Clear all views** changes it, and after a click or a key the page says why. Deleting its judge or
  its point does remove it.
- A mark follows its view through every edit, and is kept in the browser, copies, links and files. New
  judges and points start undecided and unsettled, and an appeal saved without marks has nothing settled.

### Joining a colleague

- **Join**, under a judge's name, lists the other judges in seat order. Pick one by pointer, or by Enter
  and the arrow keys. It isn't offered on a bench of one, and isn't printed.
- The judge takes the colleague's view of each point in the table, without its mark, and becomes
  undecided where the colleague is. A later change to either judge leaves the other alone.
- The page highlights the changed views, says how many there are, and says how many of the judge's
  settled views still differ. If nothing changes, it says that the two already agree, or that the judge
  can't join because of settled views, and there's nothing to undo.

### Editing and Undo

- Enter never leaves the heading that you're in. It goes on to the next line if that's untitled, and is
  the issue's first part or directly under the same heading. Otherwise it presses the form's first button.
- While a point has parts, its views and their marks are set aside, and only **Unsettle all** reaches them.
- Each appeal has its own 200 steps of Undo, which last until the page is reloaded or another tab changes
  that appeal. A join is one step, and so is each use of a lock or of **Unsettle all**. So is a run of
  typing, which ends when the focus moves or some text is typed over. In a text field, Ctrl+Z undoes typing.
- A copy of an appeal adds "(copy)" to the respondent's name.

### Saving

- Each appeal is saved by itself, so tabs can add, change and delete different appeals at the same moment.
  A change to an appeal that another tab has just changed is refused, and the page says so.
- If saving fails, the page goes on working, and shows a warning until a save works.
- If some saved appeals can't be read, the page warns and keeps the rest. If none can, it warns and starts
  again from the examples. The text is kept under keys that begin `docket.unread`, where only a
  developer's tools can reach it.
- The page also opens appeals that an earlier version saved under one key.

### Display

- Parties with one name are marked as appellant and respondent. If two judges have one name, each
  judge's seat is shown.
- The courthouse has a pillar for each part of the whole appeal. With more than nine they have no numbers,
  but a tooltip and a screen reader give each one's part and result.
- In a high contrast theme, a suggestion's views are drawn in reverse, and the bench and the courthouse
  keep their own colors.

### Limits

- An appeal has up to 9 judges and 100 issues, nested 8 deep.
- The site has to be served at the top of its address, and not in a folder.
- Ctrl+Z in one text field can undo typing in another. Typing through an input method takes several steps
  of Undo.
- Just-changed views can print upside down, unless they're printed from **Views and counts**.
- A printed table has the judges' names at the top of each sheet, unless one takes a quarter of the
  sheet. With nine judges, that's a name of about 100 letters.
- A browser that crashes or is killed can lose its last minute of saves.
- If two tabs change one appeal at the same instant, one change may win without a warning. One link that's
  opened twice at once may be added twice.
- A tab whose save failed can go on failing once there's room, if another tab has changed that appeal
  meanwhile. Save a file, and reload.
- The version that saved under one key can't see what this one saves, so reload any tab that's running it.

## What is proved

These are proved of the functions in site/src/rules, for every outline, bench and set of views, and for
calls that return. Working out the winners, the suggestions and the report is also proved never to panic,
short of running out of stack. Nothing else is proved about panics, and nothing about speed.

**The counts**

- A point's votes for a side are just the views recorded for that side, and a win stands however the
  undecided later decide. That is rule 1.
- Both counts are worked out from the appeal's one set of views, and never differ on a point. That is
  rule 2. Neither gives an issue to both sides, and a heading needs the parts that its rule says.

**The suggestions**

- Each count has one suggestion for each side that isn't winning it. Every way of it gives that side that
  count, and changes only the views listed. That is rule 3.
- No fewer unsettled views would do, given that ids are distinct. A suggestion has no way only if no
  unsettled views would do, and never when nothing is settled.

**The reasoning**

- The headline names a side just when a majority holds all of some line of reasoning for it. That side
  then wins both counts, and has a majority opinion.
- An opinion's grounds are enough to decide the appeal, though there may be more than it needs. Its judges
  are just those who hold every ground. It's rightly called a majority opinion, a dissent or a separate
  opinion. A judge is listed as too undecided just when their own views leave the appeal open.
- Reasoning is pieced together just when the count by issue has a winner and no reasoning has a majority.
  Each of its grounds has a majority, together they decide the appeal for that winner, and its judges are
  just those who hold them all.

**Splitting**

- When the rules say that no views can split the counts, or that the settled views leave no split, it's so.
- With up to 5 judges and 12 points, the search misses no split that the settled views leave, and none has
  fewer changes than the one that it finds. Above that, it takes the nearest of those that it tries.

**Settling and joining**

- Setting a view, clearing the views, a suggestion, a split and a join never change a settled view.
  Setting an unsettled view does set it, and clearing leaves only the settled.
- Settling changes nothing but the marks. It settles just the views that it's given, or unsettles them if
  they all were.
- A join gives the judge the colleague's view, or lack of one, on each unsettled point in the table, and
  changes nothing else. It reports just the views that changed, and just those that still differ.

**Editing and saving**

- No edit of the outline or the bench changes a remaining view or mark, or gives one to a new judge or
  point. Editing the outline leaves the bench alone, and editing the bench leaves the outline alone. An
  add or a move that's refused does nothing.
- Adding, removing and renaming judges do just that, and are refused only if the bench would be empty or
  have more than nine. The check on an outline or a bench lets no repeated id through.
- Adding, changing or deleting an appeal leaves the others as they were. A change makes records to save
  for just the appeals that it changed, and each record's appeal is listed as it was saved.
- A change is refused just when the saved appeal differs from the version that the change says it began
  from.
- No appeal is deleted without a yes in a dialog. This one is about the page, and rests on Stet's
  experimental model of it.

## What is checked on every call

The page checks that the views which it finds really do split the counts, and on a small appeal that it
changes no more than it counted. Whenever an outline or a bench is edited or read, it checks the ids and
the limits.

## What is only tested

Each of these has tests, and no proof.

- **The page draws what the rules answer,** and its controls give the rules the right appeal,
  version and views. That includes which views a lock settles, which appeal the dialog deletes, and what a
  join says and highlights. The page is read back on the examples and on random appeals.
- The ways of a suggestion are all of the smallest sets, each once, up to 20. They're compared with trying
  every set.
- With nothing settled, a split is found whenever one is offered. A split changes only views in the table,
  and a small appeal with no split left always says so.
- The opinions come in the right order, without needless narrower ones, and are rightly called a plurality
  or a concurrence. What's pieced together leaves out no ground with a majority.
- An edit makes the outline that was asked for, keeps to the outline's limits, and isn't refused without
  cause. Random edits are compared with a flat list, and Enter is tried on each line of random
  outlines. Moving a judge keeps the same judges, in the order asked for.
- Undo, links and files work, the appeals keep their order, and the browser's keys are read and written
  by the proved rules. Random sessions are compared with a model of each appeal's versions.
- Tabs that save at once lose nothing. Each kind of save is tried against each, and four links are opened
  together 20 times. Two tabs that add at once would draw the same id about once in four billion times.
- No two parties or judges read alike, the view in focus is in sight, and the courthouse keeps to its own
  space with up to 99 pillars.
- A printed table fits its sheet, and nothing is covered or cut off where a sheet ends. Some 60 appeals
  are printed on Letter paper, and read back from the PDF.
- Everything that's marked can be seen in high contrast, light and dark. This is read from Chromium's
  emulation, and hasn't been tried in a real contrast theme.

To check it all, run `stet prove --thorough` and `stet test --thorough --scripts`. The scripts need
Python 3 and Chromium.

## Where things are

- site/src/rules has the rules and their claims. Start with meaning.stet, which says what it is to win,
  and reasoning.stet, which says what a line of reasoning is. Any new edit in drafting.stet needs the
  claim that the others have.
- In site/src, app.stet lays out the page, desk.stet has the open appeal and Undo, and keeping.stet
  explains and does the saving. The views are in site/src/ui.
- The .tests files are beside the code, and test/ has the scripts that drive Chromium.

The page uses Stet's look, data_table, tree_view, sortable, undo, uploads' file button, icons, and the
dialog, menus, tabs, toasts, tooltips and shortcuts widgets. It leaves out data_table's grid, which edits
through an editor, because a view takes one click or key. It leaves out panes, which fills a window of fixed
height, because the page scrolls and prints. It leaves out storage.records, which can't read an appeal's
newest version just before saving it, and so would write over another tab's change.
