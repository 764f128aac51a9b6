// A made-up film for the first visit. It's built by the same methods that the page calls.
import time { Date }
import ./cut_list
import ./frames { Span }
import ./register { Register }
import ./shots { Brief, Review }

const title = "The Lantern Keeper"
const handles = 8
const artists = ["Ines Duarte", "Kofi Mensah", "Priya Nair", "Tomas Berg"]

// Each has its code, description, last frame and artist, and the review of each version.
const turnover: List<(Text, Text, Int, Int, List<Review>)> = [
  ("HBR_010", "Harbor at dawn, matte painting", 1104, 1, [:rejected, :approved]),
  ("HBR_020", "Fishing fleet puts to sea", 1056, 4, [:approved]),
  ("HBR_030", "Crane and cable removal", 1044, 3, [:approved]),
  ("HBR_040", "Gulls scatter from the quay", 1070, 3, [:approved]),
  ("STM_010", "Storm front rolls in", 1128, 1, [:approved]),
  ("STM_020", "Wave breaks over the bow", 1080, 2, [:rejected, :rejected, :approved]),
  ("STM_030", "The mast snaps", 1050, 4, [:rejected, :approved]),
  ("STM_040", "Lightning over the reef", 1036, 2, [:approved]),
  ("STM_050", "Mara goes overboard, digital double", 1092, 4, [:rejected, :pending]),
  ("STM_060", "Whale passes under the hull", 1110, 2, [:approved]),
  ("TWR_010", "Lighthouse through the fog", 1098, 1, [:approved]),
  ("TWR_020", "Spiral stair, set extension", 1062, 3, []),
  ("TWR_030", "The lamp ignites", 1074, 2, [:approved]),
  ("TWR_040", "The beam finds the boat", 1140, 1, [:rejected, :approved]),
]

const teaser = "HBR_010 1030 1089\nTWR_040 1060 1131"

const trailer = """
  STM_010 1040 1087
  STM_020 1030 1065
  STM_030 1015 1038
  TWR_010 1050 1102
  TWR_030 1020 1067
  """

const week_13 = """
  HBR_010 1009 1104
  HBR_020 1009 1056
  HBR_030 1009 1044
  HBR_040 1009 1070
  STM_010 1009 1128
  STM_020 1009 1080
  STM_030 1009 1050
  STM_040 1009 1050
  STM_050 1009 1092
  TWR_010 1009 1098
  TWR_020 1009 1062
  TWR_030 1005 1074
  TWR_040 1009 1132
  """

// The list that a visitor can try. It has something for every pile.
pub const week_14 = """
  Shot     First  Last
  HBR_010  1009   1104
  HBR_040  1003   1060
  HBR_020  1009   1064
  STM_010  1009   1128
  STM_040  1009   1050
  STM_020  1009   1101
  STM_050  1009   1092
  STM_060  1020   1090
  STM_070  1009   1052
  TWR_010   995   1098
  TWR_020  1009   1062
  TWR_030  1005   1074
  TWR_040  1009   1132
  """

// The sample's calendar counts from the day of its first list.
fn day(number: Int) -> Date {
  Date.of(2026, 12, 7)?.plus_days(number) else panic("that's a date")
}

fn paste(edit film: Register, cut: Size, label: Str, list: Str, on_day: Date) {
  film.apply_edit(cut, label, cut_list.read_list(list).clips, handles, on_day)
}

fn build() -> Register {
  var film = Register(title)
  for name in artists { film.add_artist(name) }
  for (code, description, last, artist, _) in turnover {
    film.add_shot(
      code,
      Brief { frames: Span { first: 1009, last }, handles, description, artist },
      day(0),
    )
  }

  paste(edit film, 0, "Week 12", turnover.map(it => "{it.0} 1009 {it.2}").join("\n"), day(0))
  film.add_cut("Trailer")
  film.add_cut("Teaser")
  paste(edit film, 2, "Teaser 1", teaser, day(0))

  for (code, _, last, _, reviews) in turnover {
    for index, review in reviews {
      range = Span { first: 1009, last }.with_handles(handles)
      film.deliver(code, index + 1, range, "", day(1 + 2 * index))
      film.review(code, index + 1, review, day(2 + 2 * index))
    }
  }

  paste(edit film, 0, "Week 13", week_13, day(7))
  paste(edit film, 1, "Trailer 1", trailer, day(9))
  film.set_active(2, false, day(9))
  film
}

pub fn film() -> Register {
  build() catch _ { panic("the sample breaks a rule") }
}

pub fn awaits_week_14(shown: Register) -> Bool {
  shown.title == title and shown.cuts.first()?.edits.last()?.label == "Week 13"
}

test "the sample's lists all read" {
  expect cut_list.read_list(each(teaser, trailer, week_13, week_14)).problems.is_empty()
  expect film().shots.size == 14
}
