// A shot, the versions that were delivered for it, and its history.
import json { Json }
import time
import unicode
import ./frames { Frame, Span }

pub const usual_handles: Frame = 8

const code_characters = ascii_set_where(c => c is 'A'..='Z' | '0'..='9' | '_' | '-' | '.')

pub fn is_code(text: Str) -> Bool {
  not text.is_empty() and text.bytes.all(it => code_characters.has(it))
}

// Codes are kept in capitals, so that "hbr_010" in a cut list finds HBR_010.
pub fn read_code(typed: Str) -> Text? {
  claim if result is some(code) { is_code(code) }
  claim if is_code(typed) { result == typed }

  code = unicode.trim(typed).upper_ascii()
  if not is_code(code) { return none }
  code
}

pub const max_version = 9999

pub type VersionNumber = Int where 0 <= it <= max_version

// Reads "12", "v12" or "V012".
pub fn read_version(typed: Str) -> VersionNumber? {
  text = unicode.trim(typed).lower_ascii()
  VersionNumber.of(try (text.strip_prefix("v") else text).parse_digits(10))
}

pub table Review | label: Str {
  pending        | "Awaiting review"
  approved       | "Approved"
  rejected       | "Rejected"
}

pub table Status  | label: Str {
  needs_extension | "Needs extension"
  in_review       | "In review"
  in_progress     | "In progress"
  approved        | "Approved"
  dropped         | "Dropped"
  not_cut_in      | "Not in a cut"
}

// `artist` is the name that a sheet gave, or else that of whoever had the shot at the time.
pub data Version {
  key number: Int,
  frames: Span,
  day: time.Date,
  review: Review = :pending,
  artist: Text? = none,
  note: Text = "",
}

pub type Event =
  | ordered(frames: Span)
  | assigned(artist: Text)
  | unassigned
  | delivered(number: Int, frames: Span)
  | reviewed(number: Int, review: Review)
  | corrected(old_number: Int, old_frames: Span, number: Int, frames: Span)
  | recut(cut: Text, label: Text, before: List<Span>, after: List<Span>)
  | cut_switched(cut: Text, is_active: Bool)
  | status_changed(before: Status, after: Status)

pub data Entry { day: time.Date, event: Event }

// What the effects house was asked for. `frames` doesn't include the handles.
pub data Brief { frames: Span, handles: Frame, description: Text = "", artist: Int? = none }

pub fn Brief.ordered(self) -> Span { @frames.with_handles(@handles) }

// A shot stores no status. That's always worked out from its versions and the cuts, so it can't go
// stale.
pub data Shot {
  key code: Text,
  brief: Brief,
  versions: List<Version> = [],
  history: List<Entry> = [],
}

pub Shot is Json

pub fn Shot.new(code: Str, brief: Brief, day: time.Date) -> Shot {
  Shot { code, brief, history: [Entry { day, event: :ordered(brief.ordered()) }] }
}

pub fn Shot.was_ever_cut_in(self) -> Bool { @history.any(it => it.event is :recut(..)) }

// The numbers may skip, but they rise, so the newest version is the last. Earlier pages counted
// from 1 with no limit.
pub fn Shot.has_versions_in_order(self) -> Bool {
  (every i in 1..@versions.size { @versions[i - 1].number < @versions[i].number })
    and @versions.all(it => 0 <= it.number <= max(max_version, @versions.size))
}

// No shot has two versions with one number, and a later one in the list has a higher number.
pub proof fn numbers_rise(versions: [Version]) {
  require every i in 1..versions.size { versions[i - 1].number < versions[i].number }
  claim every later in 0..versions.size {
    every earlier in 0..later { versions[earlier].number < versions[later].number }
  }

  if versions.size > 0 { numbers_rise(versions[..versions.size - 1]) }
}

pub fn Shot.version(self, number: Int) -> read Version? {
  claim match result {
    some(found) => found.number == number and @versions.has(found)
    none => every other in @versions { other.number != number }
  }

  @versions.first_where(it => it.number == number)
}

pub fn Shot.next_number(self) -> Int { (@versions.last()?.number else 0) + 1 }

pub fn Shot.add_version(edit self, take version: Version) {
  require @version(version.number) is none
  claim @remembers(old self) and @versions.size == old @versions.size + 1
  claim every it: Version {
    @versions.has(it) == (it == version or (old @versions).has(it))
  }

  @log(version.day, :delivered(version.number, version.frames))
  @insert_in_order(version)
}

fn Shot.insert_in_order(edit self, take version: Version) {
  position = @versions.find_where(it => it.number > version.number) else @versions.size
  @versions.insert(position, version)
}

pub fn Shot.set_review(edit self, number: Int, review: Review, day: time.Date) {
  position = @versions.find_where(it => it.number == number) else panic("the version is logged")
  if @versions[position].review == review { return }
  @versions[position].review = review
  @log(day, :reviewed(number, review))
}

pub fn Shot.correct(
  edit self,
  old_number: Int,
  number: VersionNumber,
  range: Span,
  day: time.Date,
) {
  require number == old_number or @version(number) is none
  proved require @has_versions_in_order()
  claim @is_correction_of(old self, old_number, number, range) and @has_versions_in_order()

  position = @versions.find_where(it => it.number == old_number) else panic("the version is logged")
  logged = @versions.remove(position)
  @log(day, :corrected(old_number, logged.frames, number, range))
  @insert_in_order(Version { ..logged, number, frames: range })
}

// Returns the history up to the last entry that gave this number to a version, or took it from one.
// Two versions can be alike in every other way, but never in this.
pub fn history_behind(number: Int, history: [Entry]) -> [Entry] {
  last = history.find_last_where(it => match it.event {
    :delivered(given, _) => given == number
    :corrected(was, _, now, _) => was == number or now == number
    else => false
  }) else return []

  history[..last + 1]
}

// Such a shot may have been entered by mistake, and has no work to remember.
pub fn Shot.is_untouched(self) -> Bool { @versions.is_empty() and not @was_ever_cut_in() }

// The history has only been added to, and no version has changed apart from its review.
pub spec fn Shot.remembers(self, earlier: Shot) -> Bool {
  @history.size >= earlier.history.size
    and (every i in 0..earlier.history.size { @history[i] == earlier.history[i] })
    and every was in earlier.versions {
      any now in @versions { now == Version { ..was, review: now.review } }
    }
}

// One version has a new number and new frames, and the history goes on with what it was and what it
// became. Nothing else differs.
pub spec fn Shot.is_correction_of(
  self,
  earlier: Shot,
  old_number: Int,
  number: Int,
  range: Span,
) -> Bool {
  (@code, @brief) == (earlier.code, earlier.brief)
    and @versions.size == earlier.versions.size
    and @history.size > earlier.history.size
    and (every i in 0..earlier.history.size { @history[i] == earlier.history[i] })
    and every was in earlier.versions {
      if was.number == old_number {
        @versions.has(Version { ..was, number, frames: range })
          and @history[earlier.history.size].event
            == :corrected(old_number, was.frames, number, range)
      } else {
        @versions.has(was)
      }
    }
}

pub fn Shot.log(edit self, day: time.Date, take event: Event) {
  @history.push(Entry { day, event })
}

pub spec fn versions_of(all_shots: Map<Text, Shot>, code: Str) -> [Version] {
  if all_shots.get(code) is some(shot) { shot.versions } else { [] }
}

pub fn version_name(number: Int) -> Text { "v{number.zero_pad(3)}" }

expect read_code(" hbr_010 ") == "HBR_010"
expect read_code("HBR 010") is none
expect read_code("") is none
expect read_version(each("12", "v12", " V012 ")) == 12
expect read_version("v0") == 0 and read_version("9999") == 9999
expect read_version(each("", "v", "vv1", "v2b", "-1", "+1", "1.0", "v 1", "10000")) is none
