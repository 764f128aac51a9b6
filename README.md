# Effects Shot Register

A page for a visual effects coordinator. Paste the editor's new cut list, and it compares that with the frames that have been delivered, says which approvals still stand, and drafts the extra work. It has no server, and keeps one film in the browser's storage. It's written in Stet, whose pages are experimental, and has been tried only in Chromium.

    stet run        # serves it at http://127.0.0.1:8080, and needs Node 22.15 or later
    stet release    # writes site/dist, for a host that serves index.html at every path

## Using it

The first visit shows a sample film. Press **Compare Week 14** to see a recut, or **Start your own**.

- **Shots** has every shot and what's left of its handles. Open one to log a delivery, review or correct it, assign an artist or read its history.
- **New edit** takes the whole list for one cut, and sorts its shots into unchanged, absorbed by handles, needing extension, dropped and new. Nothing changes until you apply it.
- **Deliveries** takes the effects house's sheet, and logs and reviews all of its versions at once. Nothing changes until you apply it.
- **Work** has every open job, to copy as a message or download as CSV.
- **Cuts** has the feature and its trailers, with their lists, and **Artists** has each person's workload.
- The top bar has Find (Ctrl+K), Undo (Ctrl+Z), Redo and backups. Undo goes back 30 steps, and starts over after a reload or another tab's change. The page says so if a save fails. The browser asks before a reload or a closed tab loses such changes, one that's still being saved, or a list or a sheet that hasn't been applied.
- Tabs share the register. A form or a question is refused if another tab has changed what it would overwrite, which for a new film, a backup or the sample is anything at all. If one tab's save fails and another then saves, the first can only download its changes. It doesn't say so, and its download lacks the other tab's change, so restoring that would undo it.

The register is kept in IndexedDB, and may grow as large as the browser lets a site's data grow. A change shows once it's on disk, or together with the warning that it isn't. That warning and its download stay at the foot of the window, over any panel or form, until a save succeeds. So do the warnings that storage can't be opened or read.

- While the register is being opened, the page shows no film and takes no change. If the browser won't open its storage, the page says so, shows the sample, and saves nothing until it's reloaded.
- If the browser's storage is cleared, an open tab keeps its film, with the warning and the download unless it's the untouched sample. Its next change saves the whole film again. If another tab saves first, it can only download. A tab looks for a clearing twice a second. One that the browser keeps asleep until another tab has saved misses the clearing, and takes in what was saved.
- A register that an earlier page kept in localStorage opens as it was, and moves at the first change. That old copy is then removed, and is never read again even if it comes back. So reload any tab that still has the earlier page. An earlier page can't read a register whose version numbers skip, or that has a correction, either.
- A register that an earlier page saved from a bad backup, with `hbr_010` or a missing artist, opens as it was. It keeps its wrong answers, and its own backups are refused until they're mended by hand.
- If what was saved can't be read, the page offers it as a download until the first change is saved, even one to the sample, and it doesn't block saves. Neither Undo nor a new tab brings that offer back.
- Tabs take turns to save. Over plain http, other than on localhost, a browser has no lock for that, so of two changes that are saved at the same moment, one can be lost, and neither tab says so.

A cut list has a line for each use of a shot, such as `HBR_020 1009 1056` or `HBR_020 1009-1056`. Spaces, tabs, commas or semicolons separate the cells. A line may end with a frame count, which is checked. Under a header such as `Shot, Cut In, Cut Out`, the columns can be in any order. A count is checked under `Frames`, `Frame Count`, `Count`, `Duration`, `Cut Duration` or `Length`, and other columns are ignored. Where spaces separate the cells, two words such as `Cut In` are one heading, and only the last columns can be left blank. A line that begins with `#` and a space is a comment. Under a header whose first column is ignored it could be a row, so there it's refused.

Below a header with tabs, commas or semicolons, a cell can be in quotation marks, with `""` for a mark inside it. So a note can have line breaks, blank lines and lines that begin with `# `. A problem gives the line of the box on which its row begins.

- A cell in quotation marks that has no separator inside is always one cell, whatever the other columns hold.
- Between tabs, that's the only kind of quoted cell. Any other quotation mark is just a character, so a note can't hold a tab.
- Between commas or semicolons, a quoted cell with a separator inside is read as one cell, or its row is refused. It's refused if the cell never closes, or if it has a line break and may hide a row, as when one of its lines has a shot code and a frame in their columns.

That rule has these limits.

- The marks have to be the cell's first and last characters, and any between them have to be doubled, as a spreadsheet writes them. Between tabs, each line of a note that has a tab, or isn't written that way, is read as a row.
- A stray mark that opens one row's last cell, and another that ends the next row's first, make one cell, and so one row. That's refused unless the header has columns to spare.
- Between commas or semicolons, a note with a line such as `smoke, 2, please` can be refused. And a row that lies between two stray marks is read as part of a note if its code is mistyped, as in `HBR 020`, or if both of its frames are. The same goes for a row that has the second mark before its code, and stops short of a frame's column. In a cut list, its shot then shows as dropped, and in a sheet its version isn't logged.
- Between commas or semicolons, two ditto marks in one row make one cell of what lies between them.
- Where spaces separate the cells, or there's no header, a row ends with its line.

The page doesn't read timecode or EDLs. An unquoted `1,009` between commas is two cells, so write frames without a thousands mark: under a header with columns to spare, it can be read as frames 1 and 9.

### Delivery sheets

A sheet is read as a cut list is, but needs a header with the shot, both frames and `Version`. `Status`, `Artist` and `Note` or `Notes` are optional, and case is ignored.

- A version is a number from 0 to 9999, such as `12`, `v12` or `v012`. A status is `approved` or `final`, `rejected` or `retake`, or `pending` or blank.
- Anything else there is a problem at its line. So is a second row for the same shot and version, and a logged version with other frames. Any problem stops the whole sheet.
- An artist or a note can hold anything, so a line that begins with `#` and a space is refused where one of those is the first column.
- Where spaces separate the cells, a name or a note has to be one word, since a second is read as the next cell. So a blank status and the note `final comp` approve a version. A row is refused if it isn't clear which of its cells is blank.

The order of the rows makes no difference.

- A new version is logged under the house's number, with its status and note. Its artist is the one named, or else whoever had the shot before this sheet. An unknown name adds an artist, as it's spelled for the first shot and version that has it.
- A shot with no artist goes to the one named for its highest new version that names one. Other shots keep theirs.
- Of a version that's already logged, only the review can change, so its row adds no artist. Pending or blank never undoes a decision.
- A sheet never approves a version that stands rejected, whoever rejected it. Such a row is no problem, unless it has other frames, and counts as already known. The page names its shot and version, even if there's nothing to apply, so that you can approve it by hand if the house is right.
- An unknown code adds a shot that's in no cut. Its order just spans its rows, including handles of 8, or of 0 if that would leave no frame between them.

Before you apply a sheet, the page counts its new versions, changed reviews and rows already known, and names the shots and artists that it would add. It gives each changed shot's status before and after, with lost approvals first, and then the shots that have a short version. It marks a new version as short, unless it's rejected, if it lacks frames that the active cuts use, and gives those frames.

Apply is offered only if something would change, and is refused if another tab has changed the register since it was shown. It's one step for Undo. A shot's history gets its deliveries, reviews and any change of artist, and then one change of status for the whole sheet. If the film is replaced, a waiting sheet is kept, but is compared with nothing until you ask or change it.

An old row can still overrule a later review of yours in two ways, and the page shows each as a changed review before you apply it.

- A `retake` rejects a version that you've approved.
- A `final` approves a version that you've reopened.

### Correcting a version

**Correct**, beside a version in its shot's panel, changes its number, its first frame or its last. It mends a slip in the paperwork, so the version keeps its review, date, artist and note.

- The number is from 0 to 9999, and can't be that of another of the shot's versions. The first frame can't come after the last. Otherwise the form says what's wrong, and stays open.
- To swap two versions' numbers, give one of them a spare number first.
- Jobs, comparisons and sheets, including one that's waiting, then go by the corrected version. A number that's given up is free for another delivery, so a sheet that still has it logs a new version.
- The history gets the correction, with what the version was and what it became, and then any change of status. Its earlier entries keep the number and frames that they had.
- It's one step for Undo. Saving with nothing changed records nothing.
- It's refused if another tab has corrected the version since the form was opened, even if that number now belongs to one just like it. It's also refused if another tab has undone the version's delivery or correction. A review there doesn't stop it, and is kept.

### Other limits

- The page doesn't name the columns that it ignores, so a `retake` under a heading such as `Review Status` does nothing.
- A title above a list's header that could be a clip, such as `Jan 8 2027` or `Reels 1-3`, is read as a new shot, which only Undo can remove once it's applied.
- A file has to be in UTF-8, so a CSV in Windows' own encoding is refused if it has a name such as `Inès`.
- If several files are dropped at once, only the first is read, and nothing says so.
- **Open a file** replaces a list or a sheet that hasn't been applied, with no question and no way back.
- Unlike a sheet, a list isn't refused if another tab has only just changed its cut, so it can replace a list that it was never compared with.
- An open form outlasts its film, so if another tab restores a film that has the same shot, Log a delivery logs its version there.
- Reactivating a cut doesn't say which approvals it costs.
- The next edit's name is suggested by adding 1 to the last one's final number, so `8 Jan 2027` is followed by `8 Jan 2028`, and an edit can't be renamed.
- Once a rejected version is renumbered, an old row with its former number can log the same frames as a new, approved version, and the preview doesn't mention the rejection.

## The rules

These come from [the brief](SPEC.md).

1. A shot stays approved only if one approved version contains every frame that the active cuts use.
2. A frame count includes both the first frame and the last.
3. A shot is dropped only when no active cut uses it, and its history is kept.

These must always hold as well.

4. What the page has saved is there after a reload, and it says so whenever a change couldn't be saved.
5. No row of a cut list is passed over in silence. It's a clip, or the list is refused.
6. No sheet changes the frames of a logged version, or removes one, and no shot has two versions with one number.
7. Applying the same sheet again changes nothing.
8. No sheet approves a version that stands rejected.
9. A correction changes only that version's number and frames, and adds to its shot's history. One that's refused changes nothing.
10. A line break in a quoted note never changes what its row means. The row is read as if the note were on one line, or it's refused.
11. Whenever the screen shows a change that isn't saved, the warning is in sight.
12. A form that's refused changes nothing, and one that's accepted overwrites nothing that another tab has changed since it was opened.

The brief leaves these open, and the owner has settled them.

- The piles go by all the active cuts together. A shot that leaves the feature but stays in a trailer isn't dropped. A trim counts as absorbed by handles, and a move within the film as unchanged.
- A shot that was short last week still needs extension, even if this edit doesn't touch it. Its frames aren't counted again in what the edit costs.
- A shot whose extension awaits review stays in the extension pile, if it has an older approved version.
- A shot with no approved version is compared with those awaiting review, or else with the range that was ordered. A rejected version never counts.
- An extension builds on the version that takes the fewest new frames, and each end that grows gets a fresh handle. If a version awaiting review already has the frames, the job is to review it.
- An extension's range is worked out afresh at each edit, even if it's under way. If an edit takes 2 frames of the fresh handle, the job grows by 2 frames.
- A delivery's range starts filled in, as the range that was asked for. Its number starts one above the highest, or at 1, and is refused if it's taken or isn't from 0 to 9999.
- Version numbers may skip, and arrive out of order. A shot's newest version is always its highest number.
- A timeline shows a clip's label whole or not at all.
- An unknown code adds a shot. Codes ignore case.
- A list can't be applied if it's empty or if any line can't be read, since that could drop shots by mistake.
- A backup is refused if a shot's code isn't one that a list could name, such as `hbr_010`, or if a shot's artist isn't there. A register that's already saved in the browser opens even so.
- When the film is replaced, by a new film, a backup or the sample, a list that the page filled in and nobody has changed is cleared. A list of your own is kept, but is compared with nothing until you choose a cut again. If no list is left, the first active cut is chosen. The same goes when Undo, Redo or another tab replaces the film.
- Cuts are retired, and never removed. A shot can be removed only if it has never been delivered or cut in, and no cut's list has it.

## What's proved, and what's tested

The rules are in site/src/rules. `stet prove` shows these for every input, whenever the code returns an answer. No proof covers what the page draws, or what a button passes to the rules.

The proofs take a list or a sheet as the page has read it. Reading pasted text is only tested, apart from the one check under Frame counts. So nothing proves that a good row is accepted, that none is skipped or made up, or that a problem stops the whole list or sheet. Nor is a sheet's version, status, artist or note proved to be the one that was typed.

**Where a shot stands**

- A shot is approved exactly when an active cut uses it and one approved version has every frame that's used. Its other statuses follow the rules above too. One that no active cut uses is called dropped if its history has a recut, and otherwise not in a cut.
- The screens are given that status for every shot, with its true frames in use and its job. A shot has missing frames exactly when it needs extension.
- A shot has a job exactly when it's in use and isn't approved, and the range to deliver has every used frame. If a version awaiting review has those, the job is to review it.
- An extension asks for just the frames that its version lacks, with a fresh handle at each end that's short. It builds on a version that wasn't rejected and takes the fewest new frames. Ties between versions, keeping the end that isn't short, and the handles of a shot that's made whole are only tested.

**A new edit**

- The piles have each shot of the cut's old and new lists once, and no others, so every shot whose frames change is there. Each is in the pile that the rules give it, with its true status before and after.
- An approved shot that stays in use, but that no approved version covers after the edit, is marked as a lost approval. It's in the extension pile, and has a job in the draft. Any other shot that gains a job or frames to make is in the draft too. That the draft leaves out work already under way, and the range that's ordered for a new shot, are only tested.
- The question before a cut is retired counts just its shots that no other active cut uses, once each.

**Frame counts**

- A count includes both ends, over one range or several. A shot's used, missing, new and added frames count each frame once, and a cut's length counts each time that it's shown.
- A work list has a line for each job, with that job's range and count. The line's wording, such as "tail 1048–1058", is only tested. So is adding up figures across shots, as in an edit's headline, a list's total or an artist's workload.
- Once a row under a header has been split into cells, it gets the shot and frames that those cells give, and is refused if its frame count is wrong.

**A delivery sheet**

- A sheet that has been read has no two rows for one version, and is refused exactly when a row gives a logged version other frames. It never changes a logged version's frames, artist or note, or removes one.
- Once it's applied, every row's version is logged with that row's frames, and with its decision if it has one, unless the version stands rejected. Applying it again changes nothing.
- A version that stands rejected is still rejected after any sheet. The preview's list of those that stay rejected has exactly the ones whose rows say approved. That such a row counts as already known is only tested. A sheet knows a version by its number, so once you renumber a rejected one, a row with its old number can log the same frames as a new, approved version.
- A new version has just its row's frames, review and note. A logged version's review changes only to its row's decision, and never to pending. A shot that has no row is left as it was, and so are the cuts.
- A sheet changes no shot's order or description, and takes no shot from its artist. Which artist gets a new version or an unassigned shot, the order of an unknown shot, and that the order of the rows makes no difference are only tested.
- The preview compares the register with a copy that has the sheet applied. It lists every shot whose versions differ, with its true status before and after. Each new version that isn't rejected is there with exactly the frames in use that it lacks. Shots marked as losing an approval come first.
- The rest of the preview is only tested: making that copy, marking an approval as gained or lost, the counts, the added shots and artists, and that no other version is called short.

**A correction**

- It's accepted exactly when the shot has a version with the number, frames, date, artist and note that the form started from, no other version has the new number, and the history is as the form saw it up to the last delivery or correction that involves the old one. So it's refused if the history has gained a correction of that version. That the form passes on the history that it opened with, and that every delivery is in the history, are only tested.
- A correction that's refused, or that gives the same number and frames, changes nothing.
- After any other, that version has the number and frames that were given, and keeps its review, date, artist and note. The shot's other versions, its order, the other shots, the cuts and the artists are as they were.
- The history keeps every entry, and its next one gives the old and new number and frames. The change of status that follows, and reading the form's number and frames, are only tested.

**Changes to the register**

The first five below hold for every kind of change, including one that's added later. But Undo, Redo, a restored backup and a new film replace the whole register, so the first four don't apply to them.

- No change loses or alters a history entry or a version, apart from the version's review and what a correction changes, unless it removes a shot that was never delivered or cut in.
- Only a sheet or a review by hand changes a version's review, and a review by hand changes just the version that it names. Only a sheet or Log a delivery adds a version. One that's logged by hand has the number and range that were given, and awaits review.
- A shot's order, description and artist change only by editing that shot or removing an artist, or when a sheet gives it an artist. Editing a shot is refused if any of those has changed since its form was opened. That removing an artist only unassigns their shots is only tested.
- No cut is removed. Only an edit changes a list, and it gives its cut exactly that list and leaves the others alone, even retired ones. Only retiring or reactivating a cut changes whether it's active.
- A register's parts always agree. It has a cut, no two cuts have the same name, every clip's shot is there under its own code, each shot's version numbers rise, so that none is there twice, and the next artist's id is unused. So the text that's saved reads back as the same register. Text from storage or a backup is checked for this when it's read.
- A backup is accepted exactly when its parts agree in that way, every shot has a code that a list can name, and every shot's artist, if it has one, is in the register. A new film passes that check, and every change keeps it so, provided that an edit's codes are valid. So its backups read back as the same register. That Restore goes by this check is only tested.
- A valid edit, change of order, delivery, sheet, review, retirement or removal of a shot is accepted, and one that's refused changes nothing. The test behind the Remove button passes exactly when a removal would.
- A shot that an edit puts into a cut or takes out has at least one recut in its history, so it can't be removed. That each edit adds its own entry is only tested, as is the rest of what a history says, apart from a correction.

The rest is only tested, by `stet test`. That includes refusing an empty list, adding a shot, artists, the browser's storage and its warnings, Undo, two tabs at once, refusing to replace a film that has changed, what becomes of a list or a sheet when the film is replaced, the questions before work is lost, and all that the page draws or exports. The piles are also compared with a model that looks at each frame, and sheets with a plain model of their rules. Random runs of every kind of change check that an applied edit is the one that was shown, and that each history adds up to its shot.

Page tests save films of 7 MB and 14 MB. site/test/slow_disk.py holds up Chromium's storage, to try a register that's still being opened and two tabs that save at once. site/test/cleared_storage.py has Chromium clear the site's data under an open tab. site/test/big_sheets.py puts sheets of 12,000 rows through the built page, corrects two of their versions, and prints the times. They need Python, and run with `stet test --scripts`.

It was timed by hand with 1,500 shots, each with eight versions and a long history, which is 7 MB. Opening it took under two seconds, and a review, a comparison or applying a list up to one. Twice that film takes about twice as long. A sheet with eight versions of 1,500 shots is shown in about a second, and applied in less. The slowest that was tried, with 6,000 versions of each of two shots, is shown in three. A correction takes a second in a film of 13,500 shots. The panel of a shot with 6,000 versions is slow: opening it, logging a delivery or correcting one takes up to ten.

## The page's parts

In site/src, state/ has what's saved, parts/ has the shared views, and the screens are in delivery/, edit/, jobs/, screens/ and shot/. They use Stet's look, data table, code field, dialogs, tabs, menus, toasts, tooltips, shortcuts, uploads, avatars, icons and undo. These parts were left out:

- storage.records lets the later of two tabs' saves win, and doesn't give back a record that can't be read, so state/ keeps one file itself.
- extra/diff_view compares text, and what matters here is frames.
- extra/sortable isn't needed, since the order of a cut belongs to the editor.
- extra/zoomable enlarges both ways, and a long timeline only needs to scroll sideways.
- extra/panes would add little, since the list beside a comparison is usually three short columns.
- A plain select does for a few cuts or artists, in place of a combobox.
- Frames have to be exact, so they're typed in place of a range slider.
