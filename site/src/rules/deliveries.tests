import json
import ./helpers { between, clip, day, numbered, sheet_of }
import ./register { Refusal, Register }
import ./sample
import ./shots { Review }

const header = "Shot,Version,In,Out,Status,Artist,Note"

fn sample_after(rows: Str) -> Register {
  var film = sample.film()
  film.apply_sheet(sheet_of("{header}\n{rows}"), day)
  film
}

test "a history gets the sheet's artist, deliveries and reviews, and one change of status" {
  film = sample_after("STM_050,4,1001,1100,final\nSTM_050,2,1001,1100,retake\nNEW,1,1,9,,Zoe")
  expect film.shots["STM_050"].history.last_items(4).map(it => it.event) == [
    :reviewed(2, :rejected),
    :delivered(4, between(1001, 1100)),
    :reviewed(4, :approved),
    :status_changed(:in_review, :approved),
  ]
  expect film.shots["NEW"].history.map(it => it.event)
    == [:ordered(between(1, 9)), :assigned("Zoe"), :delivered(1, between(1, 9))]
}

test "an unknown shot has handles of 8 if that leaves a frame between them" {
  expect sample_after("A,1,0,16").shots["A"].brief == Brief { frames: between(8, 8), handles: 8 }
  expect sample_after("A,1,0,15").shots["A"].brief == Brief { frames: between(0, 15), handles: 0 }
}

test "a repeated row changes nothing but a review, and adds no artist" {
  status = each("", "pending", "final")
  expect sample_after("HBR_020,1,1001,1064,{status},Zoe,A note") == sample.film()
}

test "a sheet never approves a rejected version, whoever rejected it" {
  var film = sample.film()
  if each(true, false) {
    film.review("STM_050", 2, :rejected, day)
  } else {
    film.apply_sheet(sheet_of("{header}\nSTM_050,2,1001,1100,retake"), day)
  }

  before = copy film
  film.apply_sheet(sheet_of("{header}\nSTM_050,2,1001,1100,{each("final", "approved")},Zoe"), day)
  expect film == before

  // The same holds when the sheet has something else to do to that shot.
  film.apply_sheet(sheet_of("{header}\nSTM_050,2,1001,1100,final\nSTM_050,3,1,9,final"), day)
  expect film.shots["STM_050"].versions.map(it => it.review) == [:rejected, :rejected, :approved]
  expect film.apply_sheet(
    sheet_of("{header}\nSTM_050,2,1001,1101,final"),
    day,
  ) fails Refusal.other_frames
}

test "a retake still rejects an approved version, and a final approves a reopened one" {
  var film = sample.film()
  film.review("HBR_010", 1, :pending, day)
  film.apply_sheet(sheet_of("{header}\nHBR_010,1,1001,1112,final\nHBR_010,2,1001,1112,retake"), day)
  expect film.shots["HBR_010"].versions.map(it => it.review) == [:approved, :rejected]
}

test "a sheet that has other frames for a logged version is refused whole" {
  var film = sample.film()
  delivered = sheet_of("{header}\nA,1,5,9,,Zoe\nHBR_020,1,1001,1070")
  expect numbered(conflicts(film.shots, delivered))
    == ["3: HBR_020 v001 is logged as 1001–1064, but this row has 1001–1070."]
  expect film.apply_sheet(delivered, day) fails Refusal.other_frames
  expect film == sample.film()
}

test "a new artist isn't credited with a version because a bad backup gave their id to its shot" {
  saved = json.encode(sample.film()).replace(`painting","artist":1`, `painting","artist":5`)
  var film = register.from_json(saved) else panic("it opens as it was")
  film.apply_sheet(sheet_of("{header}\nA,1,5,9,,Zoe\nHBR_010,3,1001,1112"), day)
  expect film.shots["HBR_010"].version(3) is some(Version { artist: none, .. })
}

// Shot A is Ines's, B is nobody's, and C and D aren't in the register.
type Code = a | b | c | d
type Number = Int where 0 <= it <= 4

table Name  | typed: Str | person: Str {
  blank     | ""         | ""
  ines      | "INES"     | "ines"
  zoe       | "Zoe"      | "zoe"
  small_zoe | "zoe"      | "zoe"
  max       | "Max"      | "max"
}

data Drawn { code: Code, number: Number, review: Review, artist: Name, place: u8 }

fn Drawn.frames(self) -> Span { between(10 - 2 * @number, 12 + @number) }

fn Drawn.line(self) -> Text {
  range = @frames()
  "{@code.name},{@number},{range.first},{range.last},{@review.name},{@artist.typed},n{@place}"
}

fn text_of(rows: [Drawn]) -> Text { "{header}\n{rows.map(it => it.line()).join("\n")}" }

// README.md's rules on what a sheet does, with each name in small letters, and "" for nobody.
data Model {
  versions: Map<(Text, Int), (Span, Review, Text, Text)> = Map(),
  holders: Map<Text, Text>,
  artists: Set<Text>,
}

fn Model.apply(edit self, rows: [Drawn]) {
  before = copy self
  for row in rows.sorted_by(it => it.number) {
    code = row.code.name.upper_ascii()
    holder = before.holders.get(code) else ""
    _ = @holders.get_or_insert(code, "")
    if before.versions.has((code, row.number)) {
      stands_rejected = before.versions[(code, row.number)].1 == :rejected
      if row.review == :approved and stands_rejected { continue }
      if row.review != :pending { @versions[(code, row.number)].1 = row.review }
      continue
    }

    artist: Text = if row.artist == :blank { holder } else { row.artist.person }
    @versions[(code, row.number)] = (row.frames(), row.review, artist, "n{row.place}")
    if row.artist != :blank {
      _ = @artists.add(artist)
      if holder == "" { @holders[code] = artist }
    }
  }
}

fn model_of(film: Register) -> Model {
  var model = Model {
    holders: Map(),
    artists: Set.of(film.artists.values().map(it => it.lower_ascii())),
  }

  for code, shot in film.shots {
    model.holders[code] = (film.artist_name(shot.brief.artist) else "").lower_ascii()
    for it in shot.versions {
      model.versions[(code, it.number)] =
        (it.frames, it.review, (it.artist else "").lower_ascii(), it.note)
    }
  }

  model
}

test "sheets do what a plain model does, in any order of rows, and only once" (
  sheets: [List<Drawn>],
) {
  var film = Register("Film")
  film.add_artist("Ines")
  film.add_shot("A", Brief { frames: between(8, 13), handles: 2, artist: 1 }, day)
  film.apply_edit(0, "Edit", [clip("A", 8, 13), clip("B", 6, 12)], 2, day)

  var model = model_of(film)
  for drawn in sheets {
    rows = Map.of(drawn, it => ((it.code, it.number), it)).values()
    var shuffled = copy film
    shuffled.apply_sheet(sheet_of(text_of(rows.sorted_by(it => it.place))), day)
    film.apply_sheet(sheet_of(text_of(rows)), day)
    model.apply(rows)
    expect model_of(film) == model and film.artists.size == model.artists.size
    expect json.encode(shuffled) == json.encode(film)

    shuffled.apply_sheet(sheet_of(text_of(rows)), day)
    expect shuffled == film and register.from_backup(json.encode(film)) == film
  }
}
