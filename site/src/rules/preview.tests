import ./helpers { Small, between, clip, day, sheet_of }
import ./sample

fn on_sample(rows: Str) -> Preview {
  Preview(sample.film(), sheet_of("Shot,Version,In,Out,Status,Artist\n{rows}"), day)
}

test "lost approvals come first, then short versions, and an unchanged shot is left out" {
  shown = on_sample("""
    HBR_010,2,1001,1112,final
    HBR_020,2,1001,1064,,Zoe
    STM_040,2,1020,1040
    TWR_030,1,1001,1082,retake
    """)
  expect shown.changes.map(it => it.code) == ["TWR_030", "STM_040", "HBR_020"]
  expect shown.changes[1].versions[0].missing == [between(1009, 1019), between(1041, 1050)]
  expect shown.effects == [:known, :new_version, :new_version, :changed_review]
  expect shown.new_artists == ["Zoe"]
}

test "a version isn't short if it's rejected or old, or lacks only what a retired cut uses" {
  shown = on_sample(each("STM_040,2,1,2,retake", "STM_040,1,1001,1044,retake", "STM_060,2,1,2"))
  expect shown.changes.map(it => it.short_count()) == [0]

  var film = sample.film()
  film.apply_edit(1, "Longer", [clip("HBR_020", 1060, 1070)], 8, day)
  delivered = sheet_of("Shot Version In Out\nHBR_020 2 1001 1064")
  expect Preview(film, delivered, day).changes[0].short_count() == 1
  film.set_active(1, false, day)
  expect Preview(film, delivered, day).changes[0].short_count() == 0
}

test "a rejected version is named only if its row would approve it" {
  shown = on_sample("""
    STM_020,2,1001,1088,approved
    STM_020,3,1001,1088,final
    STM_020,1,1001,1088,final
    HBR_010,1,1001,1112,final
    STM_030,1,1001,1058,retake
    STM_050,1,1001,1100,pending
    TWR_020,1,1001,1070,final
    """)
  expect shown.still_rejected.map(it => (it.code, it.number))
    == [("HBR_010", 1), ("STM_020", 1), ("STM_020", 2)]
  expect shown.effects.count(it => it == :known) == 6
}

type Code = a | b | c
type Number = Int where 0 <= it <= 3

test "a preview says what applying the sheet then does" (
  ranges: [(Small, Small); 4],
  uses: [(Bool, Small, Small)],
  sheets: [List<(Code, Number, Review)>],
) {
  var film = Register("Film")
  clips = uses.first_items(3).map(((is_a, a, b)) => clip(if is_a { "A" } else { "B" }, a, b))
  film.apply_edit(0, "Edit", clips, 2, day)
  for drawn in sheets {
    lines = Map.of(drawn, it => ((it.0, it.1), it.2)).map(((code, number), review) => {
      range = between(ranges[number].0, ranges[number].1)
      "{code.name},{number},{range.first},{range.last},{review.name}"
    })

    delivered = sheet_of("Shot,Version,In,Out,Status\n{lines.join("\n")}")
    (before, shown) = (copy film, Preview(film, delivered, day))
    film.apply_sheet(delivered, day)
    expect shown.changes.is_empty() == (film == before) and shown.effects.size == lines.size

    // No row that asks for an approval goes without one in silence.
    unapproved = delivered.rows.map((code, rows) => {
      rows
        .filter(it => it.review == :approved)
        .filter(it => film.shots[code].version(it.number)?.review != :approved)
        .map(it => NamedVersion { code, number: it.number })
    })

    expect shown.still_rejected == unapproved.flatten()

    listed = shown.changes.flat_map(it => it.versions)
    expect listed.count(it => it.was is none) == shown.effects.count(it => it == :new_version)
    expect listed.count(it => it.was is not none)
      == shown.effects.count(it => it == :changed_review)
    for code, shot in film.shots {
      change = shown.changes.first_where(it => it.code == code) else {
        expect before.shots.get(code) == shot
        continue
      }

      expect change.before == before.standings().get(code)?.status
      expect change.after == film.standings().get(code)?.status
      for it in change.versions {
        version = shot.version(it.number) else panic("it was logged")
        for frame in 0..25 {
          is_used = clips.any(used => used.code == code and used.frames.has(frame))
          expect frames.includes(it.missing, frame)
            == (it.was is none
              and version.review != :rejected
              and is_used
              and not version.frames.has(frame))
        }
      }
    }
  }
}
