# Reviews

## 2027-01-08, of b3970f5

I read all of the code, and drove the built page in Chromium. In the inputs below, ⇥ is a tab and ⏎ is a line break. Each case starts from the sample film.

These showed nothing wrong:

- 40 random edits of two cuts, each followed by a random sheet, compared with a separate model of the piles, lost approvals, counts and jobs. They had frames 0 and 99,999,999, versions 0 and 9999, and codes such as `010`.
- Backing that film up, replacing it, restoring it and undoing that, and restoring a backup that was cut short.
- Mistyped frames in a form, odd characters in names, files with a byte order mark or other line endings, double clicks that open or close a dialog, and Ctrl+Z in a field.
- A list of 5,000 clips, and a sheet of 12,000 rows with a stray quotation mark. Each was shown in under three seconds.

### Bugs, worst first

**1. A well-formed row with a two-line note can be read as two rows, with no problem reported.** It was seen where the shot isn't the first column, and several columns follow the note. Paste this under Deliveries, as a spreadsheet copies it:

    Date⇥Shot⇥Version⇥In⇥Out⇥Notes⇥Status⇥Frames⇥Head⇥Tail⏎8 Jan⇥HBR_020⇥1⇥1001⇥1064⇥"Matte edge.⏎Redo the sky"⇥retake⇥64⇥8⇥8

- Right answer: 1 changed review and 1 approval lost, which is what the page says once the note is on one line. README.md says that a note can have line breaks, and no line of this one has a shot code or a frame.
- What it did: it showed 1 new version, 1 row already known, no approval lost and "Adds 1 shot: RETAKE", with a v064. Once it was applied, HBR_020 was still approved, though the house had asked for a retake.

Cut lists have the same fault. Paste this under New edit:

    Reel⇥Shot⇥Cut In⇥Cut Out⇥Notes⇥Plate⇥Plate In⇥Plate Out⏎1⇥HBR_020⇥1009⇥1056⇥"Add smoke.⏎More gulls"⇥HBR_020⇥985⇥1080

- Right answer: HBR_020 is unchanged, at 1009–1056, since the plate's columns are ignored.
- What it did: it showed "1009–1056 → 985–1080", "Approval lost" and 48 frames of work. With the plate named `A001C003`, it offered a new shot of that name, and 112 frames of work.

Other good rows of this shape are refused. With commas for its tabs, the sheet above gets "A quotation mark is out of place" at lines 2 and 3. This list gets "Line 3: The last frame, 8, comes before the first, 48":

    Reel⇥Shot⇥In⇥Out⇥Notes⇥Scene⇥Frames⇥Handles⏎1⇥HBR_020⇥1009⇥1056⇥"Add smoke.⏎More gulls"⇥12⇥48⇥8

**2. "Start a new film" overwrites another tab's change.** In one tab, open that form and type a name. In a second tab, approve STM_050's v002. Then press Save in the first.

- Right answer: it's refused, as "Load the sample film" is after the same steps. README.md says that a form is refused if another tab has changed what it would overwrite. The form advises a backup first, and one taken before it opened lacks the approval.
- What it did: both tabs went to the empty film, with no word of the other change. Undo in the first tab brings the approval back, but Undo starts over after a reload.

**3. An open correction can land on a different version.** Apply `Shot,Version,In,Out,Status⏎TWR_020,1,1001,1070,retake⏎TWR_020,2,1001,1070,final`. In one tab, open Correct on the rejected v001, and type 1050 as its last frame. In a second tab, swap the two numbers as README.md says, by correcting 1 to 9, 2 to 1 and 9 to 2. Then press Save in the first.

- Right answer: it's refused. README.md says so of a version that another tab has corrected since the form was opened.
- What it did: it cut the approved version to 1001–1050, so TWR_020 lost its approval. The rejected one kept 1001–1070.

### For the owner to decide

I saw each of these, and each could hurt a user. README.md gives the first five as limits or rules.

- **Can a renumbered rejection come back approved?** Reject STM_050's v002, and correct it to 14. An old row `STM_050,2,1001,1100,final` then logs the same frames as a new, approved v002. The preview shows an approval gained, and doesn't mention the rejection.
- **Should a `retake` overrule an approval?** `HBR_020,1,1001,1064,retake` rejects the approved v001, however old the row is. The preview does show the lost approval.
- **Should a sheet with spaces between its cells take a note?** Under `Shot Version In Out Status Note`, a blank status and the note `final comp` approve the version.
- **Should two stray quotation marks always be a problem?** Between tabs, with `"` as the note of two neighboring rows, a second row that's mistyped as `HBR 030` isn't logged or reported.
- **Should a frame with a thousands mark be refused?** `Shot,In,Out,Reel,Note⏎HBR_020,1,009,1,056` is read as frames 1–9, and costs the shot its approval.
- **Should the page name the columns that it ignores?** Under the heading `Review Status`, a `retake` for HBR_020's v001 gets "The register already has all of this sheet."
- **Should an open form outlast its film?** If another tab restores a different film that has the same shot code, an open Log a delivery form logs its version in that film.
- **Should a tab keep its film when the browser's storage is cleared?** It goes to the sample at once, with no message, Undo or download, though it held the last copy. The browser also reported the storage as not persistent, so it may clear it by itself.
- **Should dropping two sheets at once be refused?** Only the first is read, and nothing says so.
- **Should a CSV in Windows' own encoding open?** One with `Inès` in it is refused with "That file isn't plain text. Save it as CSV", though it is one.

## 2027-01-08, of 1310918

This is a second look at the same code, in the places that the review above left. I read all of the code, and drove the built page in Chromium. I didn't try that review's three bugs again, and nothing has mended them. Each case starts from the sample film.

These showed nothing wrong:

- Closing a panel or leaving a screen while a save is held up, and 25 Undos and 3 Redos queued behind a held disk.
- A tab that's frozen, or left and reached again by Back, while another saves. A private window, and a new film and its backup over plain http.
- Searches, Find, filters and the work list's CSV, with names such as `Duarte, Ines` and `=1+1`, and codes such as `010` and `1E5`.
- Mistyped handles, four other locales and time zones, long notes on a phone, and where a double click on a review button lands at five widths.
- A film of 2,500 shots and 12,500 versions through 30 edits of 3,000 clips, which came to 16 MB. The edits that I timed were each compared and applied in under four seconds, and the film opened in two.

### Bugs

**1. A review that couldn't be saved shows as done, with no warning in sight.** Fill the browser's storage, as with DevTools' `Storage.overrideQuotaForOrigin` and a size of 1. On Shots, scroll down to STM_050 in the table, open it, press Approve on v002, and close the panel.

- Right answer: the warning is on the screen with the approval. README.md says that a change shows "once it's on disk, or together with the warning that it isn't", and its rule 4 is that the page says so whenever a change couldn't be saved.
- What it did: the panel, its history and the table all said Approved, and nothing on the screen said that the save had failed, with the panel open or closed. The warning was at the top of the page, 638 pixels above a window of 1366 by 700, and 450 above one of 1920 by 1000. At a phone's width, the panel hides it too. A new tab had STM_050 in review.

So someone can work down the table, and save none of it. The browser does ask before the tab is closed, but its question gives no reason.

### For the owner to decide

I saw each of these, and each could hurt a user. README.md gives the first six as limits or rules.

- **Should two ditto marks in one row be a problem?** Under `Shot⇥Version⇥In⇥Out⇥Artist⇥Status⇥Note`, the row `HBR_020⇥1⇥1001⇥1064⇥"⇥retake⇥"` gets "The register already has all of this sheet", and the retake is lost. The same marks around `final`, in a new version's row, leave it pending and add an artist named `final`.
- **Should an unreadable register stay on offer?** With the saved file cut short, one approval in the sample takes away "Download what was saved", with no question. Neither Undo nor a new tab brings the offer back.
- **Should a change that's lost over plain http be reported?** With the disk held up, one tab approved STM_050's v002 and another rejected HBR_020's v001. The rejection was lost, and neither tab said so.
- **Should a tab whose save failed say that another has saved since?** Its "Download them now" gives a whole register that lacks the other tab's change, so restoring that would undo the change.
- **Should a `final` approve a version that's been reopened?** Reopen HBR_020's v001, and `HBR_020,1,1001,1064,final` approves it again, however old the row is. The preview does show it.
- **Should a title above a list's header be refused?** In `Jan 8 2027⏎Shot,In,Out⏎HBR_020,1009,1056`, the date is a new shot JAN, at frames 8–2027. `Reels 1-3` is read as a shot too. The preview shows it as new, but once it's applied only Undo can remove it.
- **Should "Open a file" ask before it replaces a list or a sheet that hasn't been applied?** It doesn't, and neither Ctrl+Z nor Undo brings the text back. "Edit the list" and a reload both ask.
- **Should Apply be refused for a list, as it is for a sheet, if another tab has just changed the cut?** With the disk held up, two tabs each applied a list as Week 14. The second replaced the first's, which it had never been compared with, and the cut had two edits of that name.
- **Should Reactivate say which approvals it costs?** Give Trailer the list `STM_010 1040 1200`, retire it, and reactivate it. STM_010 goes from approved to needing extension, with no question or message.
- **Should a date be suggested as the next edit's name?** After an edit named `8 Jan 2027`, the next is called `8 Jan 2028` unless a name is typed, and an edit can't be renamed.
