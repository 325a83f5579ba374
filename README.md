# How the Bench Splits

A page for writing moot court problems that could go either way. It counts one panel in two ways:

- **Judge by judge.** Each judge reasons from their own views to a conclusion, and then they vote.
- **Issue by issue.** The judges vote on each point, and the conclusion follows from those votes.

The same views can give the two counts different winners. The page shows when they do, which
reasoning has a majority, and the fewest changed views that would reverse each count.

It's written in Stet, whose pages are experimental. It has been tried only in Chromium.

## Using it

    stet run --watch    # serves it at http://127.0.0.1:8080, and needs Node 22.15 or later
    stet release        # writes the site to site/dist

It opens on three examples. For your own, choose **Appeals**, then **New appeal**.

1. Under **Parties and judges**, name the sides and seat the bench.
2. Under **Edit the outline**, word each issue so that "yes" helps the appellant. A heading needs all,
   any or some number of its parts.
3. Under **Views and counts**, click a view to change it, or type Y, N and U down a column. Point at a
   suggestion to see its views, and press **Apply** to make them so. **Split the counts** looks for
   views on which the counts disagree.

Ctrl+Z undoes a change. Appeals are kept in the browser, and **Share** makes a link, a file or a
printout.

## Where the brief was silent

- **A majority is more than half of the whole bench.** An undecided judge helps neither side, and
  doesn't lower the bar. So 1–0 with two undecided has no winner, and nor has a tie.
- A heading is open until its decided parts settle it. A count that's open isn't a split, and gets a
  suggestion for each side.
- To reverse a count is to give it to the other side, and not just to leave it open. Making up an
  undecided mind is one change. Of several equally small sets, the page shows one.
- Opinions are called plurality, concurrence or dissent by the judge-by-judge result, as in a real
  court. A judge may join several.
- A point that's given parts becomes a heading. Its views are set aside until it's a point again. A
  heading that's left with fewer parts than its number needs all of them.
- An appeal has up to 9 judges and 100 issues, nested 8 deep.
- Undo forgets its steps when you open another appeal, or another tab saves a change.

## The rules, and what's proved

The rules are in site/src/rules, where meaning.stet says what it is to win. These are proved for every
outline, bench and set of views, for calls that return:

- **An undecided judge is never counted on either side.** A point's votes for a side are just the
  views recorded for that side. A win, on either count, stands however the undecided later decide.
- **Both counts use the same views.** Each is the stated function of the appeal's one set of views,
  and they agree on every single point. Neither ever gives an issue to both sides.
- **Applying a suggestion always reverses its count.** Each count has a suggestion for every side that
  isn't winning it. The appeal that it leads to is won by that side, and differs only in the views
  listed.
- **No fewer changes would do,** whichever way they went. This counts views by judge and point, whose
  ids are checked to be distinct whenever an appeal is edited or read.
- If a majority holds all of a set of points that decides the appeal, its side wins both counts.

That **Split the counts** gives a real split is checked on every call. It isn't always the nearest one.

These are only tested:

- Finding the opinions, and whether a split is possible at all. Both are compared with a search of
  every case, on small random appeals.
- Editing, saving, Undo, links and files.
- All that the page draws, and that its buttons call the rules with the right appeal.

To check it all, run `stet prove --thorough` and `stet test --thorough --scripts`.

## Stet's parts

The page uses the look, data_table, tree_view, sortable, undo, uploads' file button, icons, and the
dialog, menus, tabs, toasts, tooltips and shortcuts widgets. It leaves out two that might have fitted.
data_table's grid edits a record's fields through an editor, and a view here takes one click or key.
panes fills a window of fixed height, and this page scrolls and prints as one sheet.
