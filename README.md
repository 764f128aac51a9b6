# Effects Shot Register

This page is for a visual effects coordinator, whose editor keeps recutting shots that the effects house has already finished. Paste in the new cut list, and the page compares it with the frames that have been delivered, says which approvals still stand, and drafts the extra work.

Shots are made with **handles**, which are spare frames at both ends. A shot that's cut in at frames 1009–1056, with handles of 8, is delivered as 1001–1064. The editor can then lengthen it as far as 1064, and it's still approved. One frame more, and it needs an extension.

The page has no server, and keeps one film in your browser. It's written in Stet, whose pages are experimental, and has been tried only in Chromium.

## Compare a new edit

Start the page from the project's folder.

    stet run        # serves it at http://127.0.0.1:8080, and needs Node 22.15 or later
    stet release    # writes site/dist, for a host that serves index.html at every path

Your first visit shows a sample film, The Lantern Keeper. Open **New edit**, leave the cut as Feature, and paste this list. Each line has a shot, and the first and last frames that the edit uses.

```
HBR_010 1009 1104
HBR_020 1009 1064
HBR_040 1009 1070
STM_010 1009 1128
STM_020 1009 1101
STM_030 1009 1050
STM_040 1009 1050
STM_050 1009 1092
TWR_010 1009 1098
TWR_020 1009 1062
TWR_030 1005 1074
TWR_040 1009 1132
```

The page answers, "This edit costs 1 approval and 21 frames of work." It sorts the shots into these piles.

| Pile | Shots | Why they're there |
|-|-|-|
| Needs extension | 2 | STM_020 loses its approval, since v003 lacks frames 1089–1101. STM_040 was already short. |
| New | 0 | The register has every shot in the list. |
| Dropped | 1 | HBR_030 has left the list, and no other active cut uses it. |
| Absorbed by handles | 1 | HBR_020 is 8 frames longer, but its handle has them, so its approval stands. |
| Unchanged | 9 | The rest use the same frames as before. |

Under **Extra work**, STM_020's job is "Extend v003: tail 1089–1109", which is its 13 missing frames and a fresh handle of 8. Nothing changes until you press **Apply Week 14**. Before that, the first screen also offers **Compare Week 14**, which is a larger recut, and **Start your own**.

The other screens keep the rest of the register.

- **Shots** has every shot and what's left of its handles. Open one to log a delivery, review or correct it, assign an artist or read its history.
- **Deliveries** takes the effects house's sheet, and logs and reviews all of its versions at once.
- **Work** has every open job, to copy as a message or download as CSV.
- **Cuts** has the feature and its trailers, with their lists, and **Artists** has each person's workload.
- The top bar has Find (Ctrl+K), Undo (Ctrl+Z), Redo and backups.

## The rules

These always hold. The first three come from [the brief](SPEC.md).

1. A shot stays approved only if one approved version contains every frame that the active cuts use.
2. A frame count includes both the first frame and the last.
3. A shot is dropped only when no active cut uses it, and its history is kept.
4. No row of a cut list is passed over in silence. It's a clip, or the list is refused.
5. A line break in a quoted note never changes what its row means. The row is read as if the note were on one line, or it's refused.
6. No sheet changes the frames of a logged version, or removes one, and no shot has two versions with one number.
7. Applying the same sheet again changes nothing.
8. No sheet approves a version that stands rejected, whoever rejected it.
9. A correction changes only its version's number and frames, and adds to its shot's history.
10. A form that's refused changes nothing, and one that's accepted overwrites nothing that another tab has changed since it was opened.
11. What the page has saved is there after a reload. Whenever the screen shows a change that couldn't be saved, a warning is in sight.

## Details and limits

### Edits and jobs

- A list is the whole of one cut, and can't be applied if it's empty or if any line can't be read, since that could drop shots by mistake.
- An unknown code adds a shot. Codes ignore case.
- The piles go by all the active cuts together, so a shot that leaves the feature but stays in a trailer isn't dropped. A trim counts as absorbed by handles, and a move within the film as unchanged.
- A shot with no approved version is compared with those awaiting review, or else with the range that was ordered. A rejected version never counts.
- A shot that was short last week still needs extension, even if this edit doesn't touch it. Its frames aren't counted again in what the edit costs.
- A shot whose extension awaits review stays in the extension pile, if it has an older approved version.
- An extension builds on the version that takes the fewest new frames, and each end that grows gets a fresh handle. If a version awaiting review already has the frames, the job is to review it.
- An extension's range is worked out afresh at each edit, even if it's under way. If an edit takes 2 frames of the fresh handle, the job grows by 2 frames.
- The page suggests the next edit's name by adding 1 to the last one's final number, so `8 Jan 2027` is followed by `8 Jan 2028`. An edit can't be renamed.
- A timeline shows a clip's label whole or not at all.

### Shots, versions and cuts

- A version's number is from 0 to 9999. Numbers may skip and arrive out of order, and a shot's newest version is always its highest number.
- **Log a delivery** starts with the range that was asked for, and with a number one above the highest, or 1.
- **Correct** mends a slip in a version's number or frames, so the version keeps its review, date, artist and note. It's one step for Undo, and saving with nothing changed records nothing.
- Both forms say what's wrong, and stay open, if the number is taken or out of range, or the first frame comes after the last. To swap two versions' numbers, give one of them a spare number first.
- Jobs, comparisons and sheets, including one that's waiting, go by the corrected version. A number that's given up is free for another delivery.
- The history gets a correction, with what the version was and what it became, and then any change of status. Its earlier entries keep the number and frames that they had.
- A shot can be removed only if it has never been delivered or cut in, and no cut's list has it.
- Cuts are retired, and never removed. Reactivating one doesn't say which approvals it costs.

### How a list is read

A list has a line for each use of a shot, such as `HBR_020 1009 1056` or `HBR_020 1009-1056`. Spaces, tabs, commas or semicolons separate the cells. A line may end with a frame count, which is checked. The page doesn't read timecode or EDLs.

- Under a header such as `Shot, Cut In, Cut Out`, the columns can be in any order, and every row has the header's separator. Above it, each line has its own.
- A count is checked under `Frames`, `Frame Count`, `Count`, `Duration`, `Cut Duration` or `Length`. Other columns are ignored, and the page doesn't name them.
- Where spaces separate the cells, two words such as `Cut In` are one heading, and only the last columns can be left blank.
- A line that begins with `#` and a space is a comment. It's refused if it could be a row, which is when the header's first column is ignored, or is a sheet's artist or note.
- A title above the header that could be a clip, such as `Jan 8 2027` or `Reels 1-3`, is read as a new shot. Once that's applied, only Undo can remove it.
- Write frames without a thousands mark. An unquoted `1,009` between commas is two cells, so under a header with columns to spare it can be read as frames 1 and 9.
- A file has to be in UTF-8. A CSV in Windows' own encoding is refused as not being plain text if it has a name such as `Inès`.
- If several files are dropped at once, only the first is read, and nothing says so.
- **Open a file** replaces a list or a sheet that hasn't been applied, with no question and no way back.

### Quotation marks

Below a header with tabs, commas or semicolons, a cell can be in quotation marks, with `""` for a mark inside it. So a note can have line breaks, blank lines and lines that begin with `# `. A problem gives the line of the box on which its row begins.

- A quoted cell that has no separator inside is always one cell, whatever the other columns hold.
- Between tabs, that's the only kind of quoted cell. Any other quotation mark is just a character, so a note can't hold a tab.
- Between commas or semicolons, a quoted cell with a separator inside is read as one cell, or its row is refused. It's refused if the cell never closes, or if it has a line break and may hide a row, as when one of its lines has a shot code and a frame in their columns.
- Where spaces separate the cells, or there's no header, a row ends with its line. A header, or a line with none above it, can have quoted cells only between commas or semicolons.

That rule has these limits.

- The marks have to be the cell's first and last characters, and any between them have to be doubled, as a spreadsheet writes them. Between tabs, each line of a note is read as a row if the note has a tab or isn't written that way, as when it has a space outside its marks.
- A stray mark that opens one row's last cell, and another that ends the next row's first, make one cell, and so one row. That's refused unless the header has columns to spare.
- Between commas or semicolons, a note with a line such as `smoke, 2, please` can be refused.
- Between commas or semicolons, a row that lies between two stray marks is read as part of a note if its code is mistyped, as in `HBR 020`, or if both of its frames are. The same goes for a row that has the second mark before its code, and stops short of a frame's column. In a cut list, its shot then shows as dropped, and in a sheet its version isn't logged.
- Between commas or semicolons, two ditto marks in one row make one cell of what lies between them.

### Delivery sheets

A sheet is read as a list is, but needs a header with the shot, both frames and `Version`. `Status`, `Artist` and `Note` or `Notes` are optional, and case is ignored. Other columns are ignored here too, so a `retake` under `Review Status` does nothing.

- A version is written as `12`, `v12` or `v012`. A status is `approved` or `final`, `rejected` or `retake`, or `pending` or blank. An artist or a note can hold anything.
- Any other version or status is a problem at its line. So is a second row for the same shot and version, and a logged version with other frames, even a rejected one. Any problem stops the whole sheet.
- Where spaces separate the cells, a name or a note has to be one word, since a second is read as the next cell. So a blank status and the note `final comp` approve a version. A row is refused if it isn't clear which of its cells is blank.

The order of the rows makes no difference to what they do.

- A new version is logged under the house's number, with its status and note. Its artist is the one named, or else whoever had the shot before this sheet. An unknown name adds an artist, as it's spelled for the first shot and version that has it.
- A shot with no artist goes to the one named for its highest new version that names one. Other shots keep theirs.
- An unknown code adds a shot that's in no cut. Its order just spans its rows, including handles of 8, or of 0 if that would leave no frame between them.
- Of a logged version, only the review can change, so its row adds no artist. Pending or blank never undoes a decision. But however old a row is, a `retake` rejects a version that you've approved, and a `final` approves one that you've reopened. The preview shows each as a changed review.
- A row that would approve a rejected version counts as already known. The page names its shot and version, even if there's nothing to apply, so that you can approve it by hand if the house is right.
- A sheet knows a version by its number, so a row with a number that a correction gave up logs a new version. If you renumber a rejected version, an old row can thus log the same frames as approved, and the preview doesn't mention the rejection.

Nothing changes until you apply the sheet. The preview counts its new versions, changed reviews and rows already known, and names the shots and artists that it would add. It gives each changed shot's status before and after, with lost approvals first, and then the shots that have a short version. A new version is short if it isn't rejected and lacks frames that the active cuts use, and the preview gives those frames.

Apply is offered only if something would change, and is one step for Undo. A shot's history gets its deliveries, reviews and any change of artist, and then one change of status for the whole sheet.

### Undo, backups and replacing the film

- Undo goes back 30 steps, and starts over after a reload or another tab's change.
- A backup is refused if a shot's code isn't one that a list could name, such as `hbr_010`, or if a shot's artist isn't there.
- A new film, a backup or the sample replaces the film, and so can Undo, Redo or another tab. A list that the page filled in and nobody has changed is then cleared, and if no list is left, the first active cut is chosen. A list of your own is kept, but is compared with nothing until you choose a cut again. A waiting sheet is kept too, and is compared with nothing until you ask or change it.

### Two tabs

Tabs share the register, so another tab can change it while a form, a question or a sheet's preview is open.

- Any change at all stops a new film, a backup, the sample, a sheet, retiring a cut or removing an artist.
- Editing a shot is refused if its order, description or artist has changed, and renaming is refused if that name has.
- A correction is refused if its version has been corrected, even if the number now belongs to one just like it, or if its delivery or correction has been undone. A review doesn't stop it, and is kept.
- Adding a shot, an artist, a cut or a version isn't stopped by an unrelated change.

That has these limits.

- A list isn't refused if another tab has only just changed its cut's list, so it can replace one that it was never compared with.
- An open form outlasts its film. If another tab restores a film that has the same shot, Log a delivery logs its version there.
- If one tab's save fails, or its storage is cleared, and another tab then saves, the first can only download its changes. It doesn't say so, and its download lacks the other tab's change, so restoring that would undo it.
- Tabs take turns to save, but a browser has no lock for that over plain http, other than on localhost. There, of two changes that are saved at the same moment, one can be lost, and neither tab says so.

### Storage

The register is kept in IndexedDB, and may grow as large as the browser lets a site's data grow. The browser may also clear that data by itself, so download a backup now and then.

- A change shows once it's on disk, or together with a warning that offers it as a download. That warning stays at the foot of the window, over any panel or form, until a save succeeds. So do the warnings that storage can't be opened or read.
- The browser asks before a reload or a closed tab loses a change that couldn't be saved, one that's still being saved, or a list or a sheet that hasn't been applied.
- While the register is being opened, the page shows no film and takes no change. If the browser won't open its storage, the page says so, shows the sample, and saves nothing until it's reloaded.
- If what was saved can't be read, that doesn't block saves. The page offers it as a download until the first change is saved, even one to the sample. Neither Undo nor a new tab brings that offer back.
- If storage is cleared, an open tab keeps its film, with the warning and the download unless it's the untouched sample. Its next change saves the whole film again.
- A tab looks for a clearing twice a second. One that the browser keeps asleep until another tab has saved misses the clearing, so it takes in that save and loses its own film.
- A register that an earlier page kept in localStorage opens as it was, and moves at the first change. That old copy is then removed, and is never read again even if it comes back, so reload any tab that still has the earlier page. An earlier page can't read a register whose version numbers skip, or that has a correction.
- A register that an earlier page saved from a bad backup, with `hbr_010` or a missing artist, opens as it was too. It keeps its wrong answers, and its own backups are refused until they're mended by hand.

### Speed

A film of 1,500 shots, each with eight versions and a long history, is 7 MB. Timed by hand, it opens in under two seconds, and a review, a comparison or applying a list takes up to one. Twice that film takes about twice as long.

A sheet with eight versions of 1,500 shots is shown in about a second, and applied in less. The slowest that was tried, with 6,000 versions of each of two shots, is shown in three. A correction takes a second in a film of 13,500 shots. The panel of a shot with 6,000 versions is slow, and opening it, logging a delivery or correcting one takes up to ten.

## What's proved, and what's only tested

`stet prove` shows the following for every input, whenever the code returns an answer. No proof covers what the page draws, or what a button passes to the rules.

The proofs take a list or a sheet as the page has read it, and reading is only tested, apart from the one check under Frame counts. So nothing proves that a good row is accepted, that none is skipped or made up, that a problem stops the whole list or sheet, or that a sheet's version, status, artist or note is the one that was typed.

**Where a shot stands**

- A shot is approved exactly when an active cut uses it and one approved version has every used frame. Its other statuses follow the rules above too. One that no active cut uses is dropped if its history has a recut, and otherwise not in a cut.
- The screens are given every shot's true status, frames in use and job. A shot has missing frames exactly when it needs extension.
- A shot has a job exactly when it's in use and isn't approved, and the range to deliver has every used frame. If a version awaiting review has those, the job is to review it.
- An extension asks for just the frames that its version lacks, with a fresh handle at each short end. It builds on an unrejected version that takes the fewest new frames. Ties, keeping the end that isn't short, and the handles of a shot that's made whole are only tested.

**A new edit**

- The piles have each shot of the cut's old and new lists once, and no others. Each is in the pile that the rules give it, with its true status before and after.
- An approved shot that stays in use, but that no approved version then covers, is marked as a lost approval, is in the extension pile, and has a job in the draft. Any other shot that gains a job or frames to make is in the draft too. That the draft leaves out work under way, and a new shot's order, are only tested.
- The question before a cut is retired counts just its shots that no other active cut uses, once each.

**Frame counts**

- A count includes both ends. A shot's used, missing, new and added frames count each frame once, and a cut's length counts each time that it's shown.
- A work list has a line for each job, with its range and count. The line's wording is only tested, as is adding up figures across shots.
- Once a row under a header has been split into cells, it gets the shot and frames that they give, and is refused if its count is wrong.

**A delivery sheet**

- Rules 6 to 8 hold. A sheet that has been read has no two rows for one version, and is refused exactly when a row gives a logged version other frames.
- Once it's applied, every row's version is logged with that row's frames, and with its decision if it has one, unless the version stands rejected. A new version has just its row's frames, review and note. Of a logged version, only the review changes, to its row's decision and never to pending.
- A sheet leaves alone the cuts, every order and description, and any shot that has no row, and takes no shot from its artist. Which artist gets a new version or an unassigned shot, an unknown shot's order, and that rows can come in any order are only tested.
- Given a copy of the register with the sheet applied, the preview lists every shot whose versions differ, with its true status before and after, and those marked as losing an approval first. Each new, unrejected version has exactly the frames in use that it lacks. The versions listed as staying rejected are exactly the rejected ones whose rows say approved.
- Making that copy, marking an approval as gained or lost, the preview's counts, its added shots and artists, and that no other version is called short are only tested.

**A correction**

- It's accepted exactly when the shot has a version with the number, frames, date, artist and note that the form started from, no other version has the new number, and the history is as the form saw it up to the last delivery or correction that involves the old one.
- One that's refused, or that gives the same number and frames, changes nothing. After any other, rule 9 holds, the version has the number and frames that were given, and the history's next entry gives the old and the new.
- Reading the form, passing on the history that it opened with, that every delivery is in the history, and the change of status that follows are only tested.

**Changes to the register**

The first five hold for every kind of change, including one that's added later. But Undo, Redo and replacing the film swap the whole register, so the first four don't apply to them.

- No change loses or alters a history entry or a version, apart from a review and what a correction changes, unless it removes a shot that was never delivered or cut in.
- Only a sheet or a review by hand changes a review, and one by hand changes just the version that it names. Only a sheet or Log a delivery adds a version, and one that's logged by hand has the given number and range, and awaits review.
- A shot's order, description and artist change only by editing that shot, which is refused if any has changed since the form was opened, by removing an artist, or when a sheet gives it an artist. That removing an artist only unassigns their shots is only tested.
- No cut is removed. Only an edit changes a list, and it gives its own cut exactly that list and leaves the others alone. Only retiring or reactivating a cut changes whether it's active.
- A register's parts always agree, so what's saved reads back the same. It has a cut, no two cuts share a name, every clip's shot is there under its own code, each shot's version numbers rise, and the next artist's id is unused. Text from storage or a backup is checked for this when it's read.
- A backup is accepted exactly when its parts agree, every code is one that a list can name, and every shot's artist is there. A new film passes that check, and every change keeps it so, provided that an edit's codes are valid. That Restore goes by this check is only tested.
- A valid edit, change of order, delivery, sheet, review, retirement or removal of a shot is accepted, and one that's refused changes nothing. The test behind the Remove button passes exactly when a removal would.
- A shot that an edit puts into a cut or takes out has a recut in its history, so it can't be removed. The rest of what a history says, apart from a correction, is only tested.

**Only tested**

`stet test` tries the rest. That includes refusing an empty list, adding a shot, artists, storage and its warnings, Undo, two tabs, replacing the film, the questions before work is lost, and all that the page draws or exports.

- The piles, sheets and two tabs are compared with plain models. Random runs of every kind of change check that an applied edit is the one that was shown, and that each history adds up to its shot.
- In site/src/state, store.tests tries what's saved, with films of up to 14 MB, and storage_warnings.tests tries the warnings.
- `stet test --scripts` also runs the Python scripts in site/test, which drive the built page in Chromium. They hold up its storage, clear it under an open tab, and time sheets of 12,000 rows.

## The code

In site/src, rules/ has the rules and their proofs, state/ has what's saved, parts/ has the shared views, and the screens are in delivery/, edit/, jobs/, screens/ and shot/. Pasted text is split into cells by rules/quoting.stet, and read as rows by rules/row_reader.stet.

The screens use Stet's look, data table, code field, dialogs, tabs, menus, toasts, tooltips, shortcuts, uploads, avatars, icons and undo. These parts were left out.

- storage.records lets the later of two tabs' saves win, and doesn't give back a record that can't be read, so state/ keeps one file itself.
- extra/diff_view compares text, and what matters here is frames.
- extra/sortable isn't needed, since the order of a cut belongs to the editor.
- extra/zoomable enlarges both ways, and a long timeline only needs to scroll sideways.
- extra/panes would add little, since the list beside a comparison is usually three short columns.
- A plain select does for a few cuts or artists, in place of a combobox.
- Frames have to be exact, so they're typed in place of a range slider.
