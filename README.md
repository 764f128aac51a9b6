# Effects Shot Register

A page for a visual effects coordinator. Paste the editor's new cut list, and it compares that with the frames that have been delivered, says which approvals still stand, and drafts the extra work. It has no server, and keeps one film in the browser's storage. It's written in Stet, whose pages are experimental, and has been tried only in Chromium.

    stet run        # serves it at http://127.0.0.1:8080, and needs Node 22.15 or later
    stet release    # writes site/dist, for a host that serves index.html at every path

## Using it

The first visit shows a sample film. Press **Compare Week 14** to see a recut, or **Start your own**.

- **Shots** has every shot and what's left of its handles. Open one to log a delivery, review it, assign an artist or read its history.
- **New edit** takes the whole list for one cut, and sorts its shots into unchanged, absorbed by handles, needing extension, dropped and new. Nothing changes until you apply it.
- **Work** has every open job, to copy as a message or download as CSV.
- **Cuts** has the feature and its trailers, and **Artists** has each person's workload.
- The top bar has Find (Ctrl+K), Undo (Ctrl+Z), Redo and backups. Undo goes back 30 steps, and starts over after a reload or another tab's change. A browser holds about 5 MB, and the page says so if a save fails.

A cut list has a line for each use of a shot, such as `HBR_020 1009 1056` or `HBR_020 1009-1056`. Spaces, tabs, commas or semicolons separate the cells. A line may end with a frame count, which is checked. Under a header such as `Shot, Cut In, Cut Out`, the columns can be in any order, and others are ignored. A line that begins with `#` and a space is a comment. The page doesn't read timecode or EDLs.

## The rules

These come from [the brief](SPEC.md).

1. A shot stays approved only if one approved version contains every frame that the active cuts use.
2. A frame count includes both the first frame and the last.
3. A shot is dropped only when no active cut uses it, and its history is kept.

The brief leaves these open, so they were decided here.

- The piles go by all the active cuts together. A shot that leaves the feature but stays in a trailer isn't dropped. A trim counts as absorbed by handles, and a move within the film as unchanged.
- A shot that was short last week still needs extension, even if this edit doesn't touch it. Its frames aren't counted again in what the edit costs.
- A shot with no approved version is compared with those awaiting review, or else with the range that was ordered. A rejected version never counts.
- An extension builds on the version that takes the fewest new frames, and each end that grows gets a fresh handle. If a version awaiting review already has the frames, the job is to review it.
- An unknown code adds a shot. Codes ignore case.
- A list can't be applied if it's empty or if any line can't be read, since that could drop shots by mistake.
- Cuts are retired, and never removed. A shot can be removed only if it has never been delivered or cut in.

## What's proved, and what's tested

The rules are in site/src/rules. `stet prove` shows these for every input.

- A shot is approved exactly when an active cut uses it and one approved version has every frame that's used.
- A shot is dropped, or not yet in a cut, exactly when no active cut uses it. Which of those two it's called is only tested.
- One range's count includes both ends. Totals over several ranges are only tested.
- A shot of an edit goes to the dropped pile exactly when no active cut would use it. One that's called unchanged uses the same frames as before, and one that's called absorbed doesn't. A shot that has an approved version and is still in use needs extension exactly when no one approved version covers it. Choosing an edit's shots, and whether a shot with no approval needs extension, are only tested.
- A shot has a job exactly when it's in use and isn't approved. The range to deliver has every used frame, and an extension asks for just the part of that which its version lacks. The choice of version, the fresh handles and which jobs go in an edit's draft are only tested.
- No change to a register loses or alters a history entry or a version, apart from the version's review, unless it removes a shot that was never delivered or cut in. Undo, a restored backup and another film replace the whole register, and are outside that proof. What gets written in a history is only tested.
- Applying an edit gives the cut exactly that list, and an edit that's refused changes nothing.

The rest is only tested, by `stet test`. That includes reading cut lists, saving, backups, Undo, two tabs at once, and all that the page draws or exports. The piles are also compared with a model that looks at each frame.

It was timed by hand with 1,500 shots. A paste took about a second, and a keystroke in the list about a third of one.

## The page's parts

In site/src, state/ has what's saved, parts/ has the shared views, and the screens are in edit/, jobs/, screens/ and shot/. They use Stet's look, data table, code field, dialogs, tabs, menus, toasts, tooltips, shortcuts, uploads, avatars, icons and undo. These parts were left out:

- extra/diff_view compares text, and what matters here is frames.
- extra/sortable isn't needed, since the order of a cut belongs to the editor.
- extra/zoomable enlarges both ways, and a long timeline only needs to scroll sideways.
- extra/panes would add little, since the list beside a comparison is usually three short columns.
- A plain select does for a few cuts or artists, in place of a combobox.
- Frames have to be exact, so they're typed in place of a range slider.
