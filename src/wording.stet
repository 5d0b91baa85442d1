// Puts standings and their reasons into words.
import time { Date }
import ./assessment { Explanation, Standing }
import ./calendar { End, Period }
import ./events { Occurrence, SetAside }
import ./file_plan { Schedule, Trigger }
import ./holds { Freeze }
import ./inventory { Item }
import ./names { Id }
import ./terms { Start, Term }

// One line, such as "box B1: retained through 2030-06-30".
pub fn headline(item: Item, standing: Standing) -> Text {
  verdict = match standing {
    :may_go(since) => "may be destroyed since {since}"
    :retained(end) => retained(end)
    :held(some(end)) => "on hold, and {retained(end)}"
    :held(none) => "on hold"
  }

  "{item.kind.noun()} {item.id}: {verdict}\n"
}

// The headline, and an indented line for each reason. `on` is the date that was assessed.
pub fn explanation(item: Item, told: Explanation, on: Date) -> Text {
  var text = headline(item, told.standing)
  for reason in told.holds {
    text.add(reason_line(item, reason.item, hold_text(reason.freeze)))
  }

  for reason in told.terms {
    text.add(reason_line(item, reason.item, term_text(reason.term, on)))
  }

  text
}

fn reason_line(explained: Item, attached_to: Id, reason: Str) -> Text {
  if attached_to == explained.id { "  {reason}\n" } else { "  via {attached_to}: {reason}\n" }
}

fn retained(end: End) -> Text {
  match end {
    :through(last) => "retained through {last}"
    :undetermined => "retained with no end date yet"
    :forever => "retained permanently"
  }
}

fn hold_text(freeze: Freeze) -> Text {
  span = if freeze.lifted is some(last) { "through {last}" } else { "until it's lifted" }
  "hold {freeze.hold} on {freeze.target}, from {freeze.placed} {span}"
}

fn term_text(term: Term, on: Date) -> Text {
  match term.basis {
    :schedule(schedule, filed_under, start) => {
      rule = match schedule.retention {
        :permanent => "permanent"
        :after(trigger, period) => period_text(trigger, period, start, term.end, on)
      }

      "{schedule_name(schedule, filed_under)}: {rule}"
    }
    :unscheduled(category) => "no schedule applies to category {category}"
    :unfiled => "filed under no category, so no schedule applies"
    :empty_container => "no contents are listed, so nothing shows that they may go"
  }
}

fn schedule_name(schedule: Schedule, filed_under: Id) -> Text {
  heir = if filed_under == schedule.category { "" } else { ", inherited by {filed_under}" }
  "schedule {schedule.id} of {schedule.category}{heir}"
}

fn period_text(trigger: Trigger, period: Period, start: Start, end: End, on: Date) -> Text {
  beyond = if end is :forever { ", which runs past the year 9999" } else { "" }
  match start {
    :creation(some(date)) => "{period} after creation on {date}{beyond}"
    :creation(none) => "{period} after creation, but no creation date is listed"
    :milestone(milestone, history) => {
      happened = if history.latest.first() is some(first) {
        " on {first.date} ({history.latest.map(each => event_text(each, on)).join("; ")}){beyond}"
      } else {
        ", which hasn't happened"
      }

      "{period} after {milestone}{happened}{set_aside_text(history.set_aside)}"
    }
    :no_matter => "{period} after {trigger}, but the record names no matter of that kind"
    :not_needed => panic("only a permanent schedule has no start")
  }
}

fn event_text(latest: Occurrence, on: Date) -> Text {
  correcting = if latest.corrects is some(earlier) { ", correcting {earlier}" } else { "" }
  "event {latest.event}{correcting}{if latest.date > on { ", still to come" } else { "" }}"
}

fn set_aside_text(set_aside: [SetAside]) -> Text {
  set_aside.map(each => "; event {each.event} was set aside by {each.corrected_by}").join("")
}
