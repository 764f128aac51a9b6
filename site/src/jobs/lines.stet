// Turns jobs into the lines of a work list, for the screen, a message or a spreadsheet.
import csv
import fields
import ../rules/frames { Span }
import ../rules/register { Register }
import ../rules/shots { version_name }
import ../rules/work { Job }

pub data Line { code: Text, artist: Text, instruction: Text, deliver: Span, new_frames: Int }
pub Line is fields.Fields

fn instruction(job: Job) -> Text {
  match job.kind {
    :make => "Make the whole shot"
    :review(version) => "Review {version_name(version.number)}"
    :extend(base) if not base.frames.overlaps(job.deliver) =>
      "Remake {version_name(base.number)} for another part of the take"
    :extend(base) => {
      ends = job.new_frames.map(
        it => "{if it.first < base.frames.first { "head" } else { "tail" }} {it.text()}"
      )
      "Extend {version_name(base.number)}: {ends.join(", ")}"
    }
  }
}

pub fn lines_for(jobs: [Job], film: Register) -> List<Line> {
  // Each job goes out once, with its own range and count.
  claim result.size == jobs.size
  claim every job in jobs {
    any line in result {
      line.code == job.code
        and line.deliver == job.deliver
        and line.new_frames == frames.one_by_one(frame => frames.includes(job.new_frames, frame))
    }
  }

  jobs.sorted_by(it => it.code).map(job => Line {
    code: job.code,
    artist: film.artist_name(job.artist) else "Unassigned",
    instruction: instruction(job),
    deliver: job.deliver,
    new_frames: job.frame_count(),
  })
}

pub fn total(lines: [Line]) -> Text {
  "{lines.size.with_noun("job", "jobs")}, {frames.in_words(lines.sum(it => it.new_frames))} to make"
}

// Gives each artist a paragraph.
pub fn as_message(title: Str, lines: [Line]) -> Text {
  var message = "{title}\n{total(lines)}\n"
  for artist in Set.of(lines.map(it => it.artist).sorted()) {
    message.add("\n{artist}\n")
    for line in lines.filter(it => it.artist == artist) {
      message.add("- {line.code}: {line.instruction}.")
      if line.new_frames > 0 {
        message.add(" Deliver {line.deliver.text()} ({line.new_frames} new).")
      }

      message.add("\n")
    }
  }

  message
}

pub fn as_csv(lines: [Line]) -> Text {
  var sheet = csv.Writer.for_people(',', [:words])
  sheet.write_row(["Shot", "Artist", "Work", "Deliver from", "Deliver to", "New frames"])
  for it in lines {
    sheet.write_row([
      it.code,
      it.artist,
      it.instruction,
      "{it.deliver.first}",
      "{it.deliver.last}",
      "{it.new_frames}",
    ])
  }

  // Excel needs this mark to read the file as UTF-8.
  "\u{feff}{sheet.take_text()}"
}
