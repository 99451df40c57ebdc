// All that's said of lapses, in a period's verdict and in a row of the list.
import addr { Addr }
import ./lapses { Lapse, LapseKind, Member }
import ./wording

// A sentence for each thing that has happened, with the targets that it happened to.
pub fn headlines(all: [Lapse]) -> List<Text> {
  all.group_by(lapse => mishap(lapse.kind(), lapse.is_over, false)).values().map(alike => {
    targets = Set.of(alike.map(lapse => lapse.target)).keys()
    "{wording.listed(targets)} {mishap(alike[0].kind(), alike[0].is_over, targets.size > 1)}."
  })
}

table mishap(kind: LapseKind, is_over: Bool, is_plural: Bool) -> Str {
  :unprobed | _     | _     => "went unprobed"
  :looped   | false | false => "isn't reached, because of a loop"
  :looped   | false | true  => "aren't reached, because of a loop"
  :looped   | true  | false => "wasn't reached for a time, because of a loop"
  :looped   | true  | true  => "weren't reached for a time, because of a loop"
  :dead_end | false | false => "is no longer reached"
  :dead_end | false | true  => "are no longer reached"
  :dead_end | true  | false => "was no longer reached, until its path changed"
  :dead_end | true  | true  => "were no longer reached, until their paths changed"
}

pub fn describe(lapse: Lapse) -> Text {
  match lapse.cause {
    :unprobed(total) =>
      "{lapse.target} went unprobed in {lapse.sweeps} of its {total} sweeps, which ended at a lost"
        + " probe short of it. {last_stop_that("kept answering", lapse.path)}"
    :looped(members) if lapse.is_over =>
      "An earlier path to {lapse.target} looped between {round(members)}."
    :looped(members) => "The path to {lapse.target} loops between {round(members)}."
    :dead_end if lapse.is_over => "An earlier path to {lapse.target} led nowhere. {last_stop_that("answered", lapse.path, "was")}"
    :dead_end => "{lapse.target} answered on an earlier path, but hasn't on this one."
      + " {last_stop_that("answers", lapse.path)}"
  }
}

fn last_stop_that(verb: Str, path: [Addr?], is_or_was: Str = "is") -> Text {
  stop = wording.end_of(path) else return "No stop {verb}."
  "The last stop that {verb} {is_or_was} {stop}."
}

// Names every address, however many there are.
fn round(members: [Member]) -> Text {
  members
    .chunks_by(member => member.zone)
    .map(neighbors => {
      addresses = neighbors.map(member => "{member.address}").join(" and ")
      "{addresses}, {wording.place(neighbors[0].zone, neighbors[0].zone)}"
    })
    .join(", and ")
}

pub fn row_title(kind: LapseKind, targets: [Text]) -> Text {
  (names, verb) = (wording.all_listed(targets), if targets.size == 1 { "is" } else { "are" })
  match kind {
    :unprobed => "{names} went unprobed"
    :looped => "{names} {verb} not reached, because of a loop"
    :dead_end => "{names} {verb} no longer reached"
  }
}

// Takes the path that leads to the stop that the row names.
pub fn row_whereabouts(kind: LapseKind, path: [Addr?]) -> Text {
  match (kind, wording.end_of(path)) {
    (:unprobed, _) | (_, none) => last_stop_that("kept answering", path)
    (:looped, some(stop)) => "The loop begins at {stop}."
    (:dead_end, some(_)) => last_stop_that("answers", path)
  }
}

pub const total_label = "lapses, which have no zone"

// The saved summary explains each kind that it has to the customer, and then adds `definition`.
pub table meaning(kind: LapseKind) -> Str {
  :unprobed => "A destination went unprobed if the tests stopped short of it, after getting no answer."
  :looped   => "In a loop, test messages went round in circles."
  :dead_end => "A destination is no longer reached if the way to it changed, and then led nowhere."
}

pub const definition = "That's called a lapse, and the tests can't tell whose fault it is."
