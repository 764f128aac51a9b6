# Reviews

## 2027-01-08, of b3970f5

I read all of the code, and drove the built page in Chromium. In the inputs below, ⇥ is a tab and ⏎ is a line break. Each case starts from the sample film.

These showed nothing wrong:

- 40 random edits of two cuts, each followed by a random sheet, compared with a separate model of the piles, lost approvals, counts and jobs. They had frames 0 and 99,999,999, versions 0 and 9999, and codes such as `010`.
- Backing that film up, replacing it, restoring it and undoing that, and restoring a backup that was cut short.
- Mistyped frames in a form, odd characters in names, files with a byte order mark or other line endings, double clicks that open or close a dialog, and Ctrl+Z in a field.
- A list of 5,000 clips, and a sheet of 12,000 rows with a stray quotation mark. Each was shown in under three seconds.

### Bugs, worst first

**1. A well-formed row with a two-line note can be read as two rows, with no problem reported.** It was seen where the shot isn't the first column, and several columns follow the note. Paste this under Deliveries, as a spreadsheet copies it:

    Date⇥Shot⇥Version⇥In⇥Out⇥Notes⇥Status⇥Frames⇥Head⇥Tail⏎8 Jan⇥HBR_020⇥1⇥1001⇥1064⇥"Matte edge.⏎Redo the sky"⇥retake⇥64⇥8⇥8

- Right answer: 1 changed review and 1 approval lost, which is what the page says once the note is on one line. README.md says that a note can have line breaks, and no line of this one has a shot code or a frame.
- What it did: it showed 1 new version, 1 row already known, no approval lost and "Adds 1 shot: RETAKE", with a v064. Once it was applied, HBR_020 was still approved, though the house had asked for a retake.

Cut lists have the same fault. Paste this under New edit:

    Reel⇥Shot⇥Cut In⇥Cut Out⇥Notes⇥Plate⇥Plate In⇥Plate Out⏎1⇥HBR_020⇥1009⇥1056⇥"Add smoke.⏎More gulls"⇥HBR_020⇥985⇥1080

- Right answer: HBR_020 is unchanged, at 1009–1056, since the plate's columns are ignored.
- What it did: it showed "1009–1056 → 985–1080", "Approval lost" and 48 frames of work. With the plate named `A001C003`, it offered a new shot of that name, and 112 frames of work.

Other good rows of this shape are refused. With commas for its tabs, the sheet above gets "A quotation mark is out of place" at lines 2 and 3. This list gets "Line 3: The last frame, 8, comes before the first, 48":

    Reel⇥Shot⇥In⇥Out⇥Notes⇥Scene⇥Frames⇥Handles⏎1⇥HBR_020⇥1009⇥1056⇥"Add smoke.⏎More gulls"⇥12⇥48⇥8

**2. "Start a new film" overwrites another tab's change.** In one tab, open that form and type a name. In a second tab, approve STM_050's v002. Then press Save in the first.

- Right answer: it's refused, as "Load the sample film" is after the same steps. README.md says that a form is refused if another tab has changed what it would overwrite. The form advises a backup first, and one taken before it opened lacks the approval.
- What it did: both tabs went to the empty film, with no word of the other change. Undo in the first tab brings the approval back, but Undo starts over after a reload.

**3. An open correction can land on a different version.** Apply `Shot,Version,In,Out,Status⏎TWR_020,1,1001,1070,retake⏎TWR_020,2,1001,1070,final`. In one tab, open Correct on the rejected v001, and type 1050 as its last frame. In a second tab, swap the two numbers as README.md says, by correcting 1 to 9, 2 to 1 and 9 to 2. Then press Save in the first.

- Right answer: it's refused. README.md says so of a version that another tab has corrected since the form was opened.
- What it did: it cut the approved version to 1001–1050, so TWR_020 lost its approval. The rejected one kept 1001–1070.

### For the owner to decide

I saw each of these, and each could hurt a user. README.md gives the first five as limits or rules.

- **Can a renumbered rejection come back approved?** Reject STM_050's v002, and correct it to 14. An old row `STM_050,2,1001,1100,final` then logs the same frames as a new, approved v002. The preview shows an approval gained, and doesn't mention the rejection.
- **Should a `retake` overrule an approval?** `HBR_020,1,1001,1064,retake` rejects the approved v001, however old the row is. The preview does show the lost approval.
- **Should a sheet with spaces between its cells take a note?** Under `Shot Version In Out Status Note`, a blank status and the note `final comp` approve the version.
- **Should two stray quotation marks always be a problem?** Between tabs, with `"` as the note of two neighboring rows, a second row that's mistyped as `HBR 030` isn't logged or reported.
- **Should a frame with a thousands mark be refused?** `Shot,In,Out,Reel,Note⏎HBR_020,1,009,1,056` is read as frames 1–9, and costs the shot its approval.
- **Should the page name the columns that it ignores?** Under the heading `Review Status`, a `retake` for HBR_020's v001 gets "The register already has all of this sheet."
- **Should an open form outlast its film?** If another tab restores a different film that has the same shot code, an open Log a delivery form logs its version in that film.
- **Should a tab keep its film when the browser's storage is cleared?** It goes to the sample at once, with no message, Undo or download, though it held the last copy. The browser also reported the storage as not persistent, so it may clear it by itself.
- **Should dropping two sheets at once be refused?** Only the first is read, and nothing says so.
- **Should a CSV in Windows' own encoding open?** One with `Inès` in it is refused with "That file isn't plain text. Save it as CSV", though it is one.
