# Reviews

The six bugs below have since been fixed, and "Apply only this" now asks before a loss that the report didn't
count. The other points for the owner stay as they are.

## 2027-01-09, at 0e36518

Tried on the built page, in Chromium. About 2,400 random steps on up to six switches were compared with a
separate model of the counts, the report, protection and "Apply only this" (540 presses, 188 of them refused),
and none differed. They mixed files, removing, entering again, renaming, links, Undo, Redo and reloads.
Also tried: broken and odd files, odd names, double clicks and taps, touch screens, two tabs, full storage,
killing the browser, and 200 switches with up to 19,900 links. Not tried: a real phone, another browser, or
an earlier version of the page. Plans were read and timed, but not compared with a model.

### Bugs, worst first

1. **With nothing on trial, a plain rename can be reported as everyone losing the switch, and be refused.**
   - Input: from the example, add Polls with New switch, tick Protected and Apply. Remove Polls, add Polls
     again and tick Protected. The page says "Nothing is on trial". Reload, and rename Polls to Surveys.
   - Right answer: one group, "Renamed from Polls", and "Nobody gains or loses anything". README.md says that
     a switch that's removed and entered again counts as one, and there was no trial before the rename.
     The page does give that answer if you then Discard and make the same rename.
   - What it did: two groups, Polls "Removed" and Surveys "Added". The bar says that 1,000 gain something and
     1,000 lose something, and "Can't be applied: 1,000 people would lose Polls". Apply is disabled.
   - Without the ticks, the report is just as wrong. It also happens if another change was on trial and
     "Apply only this" ended the trial, though not if the bar's Apply did. And it happens if a file calls the
     switch Surveys, you rename that to Polls, which ends the trial, and later rename it again.

2. **On a touch phone narrower than 409 px, the page doesn't fit, and Apply can be off the screen.**
   - Input: in Chromium's phone emulation with touch on, at 360 by 800, open the example and press "Try it
     without that rule".
   - Right answer: the top bar's buttons and the trial's bar are in view, as they are at that size with a
     mouse, or at 412 px with touch. The page is meant to fit a phone, and its tests say that it does.
   - What it did: the page is 409 px wide, and the ⋯ menu is wholly off the right edge. The trial's bar starts
     at y = 820, so See who, Discard, Apply and the count of who loses are all out of sight. At 390 by 800,
     the menu and Apply are cut off. The exact widths may depend on the font.

3. **A double click on a flask lifts a second rule.**
   - Input: in the example's Trail, at 1440 by 900, double-click the flask beside "Platform is iOS or Android".
   - Right answer: that rule alone is lifted, and Stories has 69, as the row's "+8" says.
   - What it did: it also lifted "Data saver is off", which was never chosen, and Stories has 84. A double
     click on "Try it without that rule" likewise lifts two rules, and gives 330 in place of 252.
     Both changes are only on trial, and are listed in Gains and losses.

### For the owner to decide

Each of these was seen, and follows from a rule or a limit that README.md gives.

- **"Apply only this" can take a switch from everyone, with no warning.** Remove Holdout and add a new Holdout.
  The report says that Ranked feed goes 800 → 900. Apply only Holdout, and the release has Ranked feed and
  Stories at 0, since it keeps its link to Holdout. The losses of one step aren't shown before the press, and
  only protected switches are spared.
- **Applying one switch can leave the rest of an acceptable trial refused.** Release Editor at 1–100, and a
  protected Polls at 1–10 that needs it. Try Editor at 1–50 and Polls at 1–100, which Apply accepts. After
  applying only Polls, the rest is refused, since 500 would now lose it.
- **A download doesn't keep a rename.** Protect Stories, apply, rename it to Clips, download, discard and open
  the file. One change has become five groups, 61 "lose" Stories, and Apply is refused. The page suggests
  downloading as the way to keep a trial.
- **Two tabs that press at the same moment lose one change, silently.** With the plan for 250 on trial, one tab
  applied only Stories and the other only Ranked feed. Both ended up with Stories still on trial.
- **Arrow keys on a slider can use up Undo.** After 240 presses, a trial that was discarded before them couldn't
  be brought back.
- **With all 19,900 links, the Map takes 11 to 15 s to open,** and 10 to 13 s for each edit while it's open.
  README.md says 7 s and 10 s. The Trail takes up to 13 s, as it says.

Two smaller things, which README.md doesn't mention:

- **A hold can pass to another switch.** Start with no switches, add Mine and apply. Start with the example,
  hold Stories in Plan, and Undo. Mine is now held.
- **Hebrew names turn the text beside them round.** A range of 10–60 is drawn as "60–10" under the dots, and the
  arrows of a refused loop point against its links.

## 2027-01-09, at e973e04

The code hasn't changed since the review above, so its three bugs weren't tried again. This one looked
elsewhere, on the released page in Chromium. On 331 random boards of up to seven switches, with trials,
holds and protection, a separate model that tries all 5,050 bands agreed with the page every time: 1,431
offered plans, 1,299 answers of "met" or "nobody new", 662 Trails with "Would gain", and 2,648 users' verdicts
and blocking switches. Also tried: half-finished typing, the slider, Ctrl+Z, the Users table, the walk, the Back
button, a save cut short, the same file twice, 200 switches with about 550 links, and tabs of two earlier
versions (35348cc and 988d696) beside this one. Not tried: a real phone, another browser, a screen reader or
a rollback.

### Bugs, worst first

1. **Apply can release a range that the trial hadn't shown, with the opposite effect to the one on screen.**
   - Input: in the example, open Edit switch and Gains and losses. Type 60 as Stories' last number and press
     Enter. Now type 8 there, as a slip for 80, and don't press Enter. However long you wait, the page says
     "Rollout: 1–50 → 1–60", and that 85 get Stories. Click Apply, or Stories' "Apply only this".
   - Right answer: what's released is what was listed, 1–60. Or else the press releases nothing, and 1–8 is
     shown as a trial first. The page promises to show "who gains and who loses before you apply it", and
     README.md says that "Apply only this" releases a switch's listed changes.
   - What it did: that one click released 1–8, and all 61 people lost Stories. It was still so after a reload.
     An emulated tap on Apply does the same. Undo takes it back, and a protected Stories is spared.

2. **After a range is typed, one click on a suggestion can try a different one.**
   - Input: in the example, choose Media pipeline in Edit switch, and type 10 as its first number, without
     Enter. The headline names Media pipeline's "Rollout number 36–100". Click "Try it without that rule".
   - Right answer: the rule that it named is lifted, or else only the typed range goes on trial.
   - What it did: it set the range to 10–100, and removed Stories' "Data saver is off", which it hadn't named.
   - Plan does the same. With a target of 200 offering Stories 1–82, type 56 as Holdout's last number and click
     "Try this plan". The trial gets Stories 1–83. In both cases the changes are only on trial, and are listed.

3. **A double click on a link's × removes a second link.** It's like bug 3 above, on another control.
   - Input: in Edit switch for the example's Stories, at 1440 by 900, double-click the × beside New camera.
   - Right answer: that link alone goes, and Stories has 303.
   - What it did: the link to Ranked feed went too, and Stories has 330. Both changes are only on trial.

### For the owner to decide

- **Unticking an audience's last value gives the switch to more people.** Press iOS and then Android on Stories.
  Platform becomes "any", and Stories goes from 61 to 69, where someone might expect 0. The report does say so.
- **A tab from before the save moved to `:unsent` (9bac351) has its edits ignored, with no warning,** once this
  version has saved. A tab from 988d696 does better. It said that it couldn't save, and the Protected ticks
  survived, though README.md says that they're lost if such a tab saves.
- **On a narrower window, a message covers the trial's buttons.** At 1024 by 768, "The file wasn't opened" hides
  Discard and Apply until it's closed. At 412 by 900 it hides See who too.
- **The Map can't tell long names apart.** "Checkout redesign iOS" and "Checkout redesign Android" are both drawn
  as "Checkout redesig…", and pointing at a box doesn't show the rest.
