// One alarm's whole life, through any list of events. This adds up the claims in product.stet.

import ../driver/calendar { first_time }
import ../driver/schedules { Schedule, repeating }
import ../rtc { Interval, Time }
import ./product { Product, no_alarm }
import ./occurrences {
  leaves_adds_up, leaves_at_later_time, leaves_later_occurrences, skips_add_up, skips_go_forward,
}

// Everything that can happen, apart from replacing or canceling the alarm, or losing all power.
pub type Event = wait | restart | poll_alarm | now | set_time(Time) | correct(Time) | clear_warning

pub data Story {
  firings: Size = 0,

  // The product restarted after a poll failed with the alarm due, and before one got through.
  may_be_lost: Bool = false,
}

// Sets an alarm, and then lets the events happen. It only fails if setting the alarm does.
pub fn live(edit product: Product, at: Time, events: [Event]) -> Story {
  // **The alarm fires once.** Until it has, it's still pending, so the product will be woken for
  // it.
  claim if succeeds { result.firings <= 1 }
  claim if succeeds and result.firings == 0 { product.alarm() == at or result.may_be_lost }

  product.set_alarm(at)
  var story = Story {}, is_firing = false
  for event in events {
    invariant product.alarm() == no_alarm or (product.alarm() == at and story.firings == 0)
    invariant product.is_alarm_saved() or is_firing
    invariant product.schedule() is none or product.schedule() == Schedule { next: at }

    // The alarm only goes by firing, or by a restart while it's firing.
    invariant product.alarm() == at or story.firings == 1 or story.may_be_lost

    match event {
      :wait => product.wait()
      :restart => {
        product.restart()
        if is_firing { story.may_be_lost = true }
        is_firing = false
      }
      :poll_alarm => {
        state = product.poll_alarm() catch _ {
          if at <= product.chip.state.time { is_firing = true }
          continue
        }

        if state is :fired(_) { story.firings += 1 }
        is_firing = false
      }
      :now => _ = product.now() catch _ { continue }
      :set_time(time) => product.set_time(time) catch _ {}
      :correct(reference) => _ = product.correct(reference) catch _ { continue }
      :clear_warning => product.clear_battery_warning() catch _ {}
    }
  }

  story
}

pub data RepeatingStory {
  reported: Int = 0,  // How many occurrences have fired or been counted as missed.
  last_fired: Int = no_alarm,
  latest: Time,  // The latest time that the clock has shown at a poll.
  may_be_lost: Bool = false,
}

// Sets a repeating alarm, and then lets the events happen. It only fails if setting the alarm does.
pub fn live_repeating(
  edit product: Product,
  first: Time,
  interval: Interval,
  events: [Event],
) -> RepeatingStory {
  // **The alarm keeps to its schedule.** All that's gone is occurrences that a poll found due.
  claim if succeeds {
    repeating(first, interval).leaves(product.schedule(), result.latest)
  }

  // Each of those fired or was counted as missed, just once, unless a restart lost a firing.
  claim if succeeds and not result.may_be_lost {
    product.schedule() == repeating(first, interval).skip(result.reported)
  }

  // Even then, none that was reported can come again.
  claim if succeeds {
    product.alarm() == no_alarm or result.last_fired < product.alarm()
  }

  product.set_repeating_alarm(first, interval)
  schedule = repeating(first, interval)
  var story = RepeatingStory { latest: first_time }, is_firing = false
  proof leaves_at_later_time(schedule, schedule, first_time, first_time)

  for event in events {
    invariant is_on_course(schedule, product.schedule(), story)
    invariant is_on_course(schedule, product.saved_schedule(), story)
    invariant product.is_alarm_saved() or is_firing
    invariant story.may_be_lost or product.schedule() == schedule.skip(story.reported)

    match event {
      :wait => product.wait()
      :restart => {
        product.restart()
        if is_firing { story.may_be_lost = true }
        is_firing = false
      }
      :poll_alarm => is_firing = not poll_repeating(edit product, schedule, edit story)
      :now => _ = product.now() catch _ { continue }
      :set_time(time) => product.set_time(time) catch _ {}
      :correct(reference) => _ = product.correct(reference) catch _ { continue }
      :clear_warning => product.clear_battery_warning() catch _ {}
    }
  }

  story
}

spec fn is_on_course(schedule: Schedule, rest: Schedule?, story: RepeatingStory) -> Bool {
  schedule.leaves(rest, story.latest)
    and if rest is some(pending) { pending.repeats() and story.last_fired < pending.next }
}

// Returns whether the poll got through.
fn poll_repeating(edit product: Product, schedule: Schedule, edit story: RepeatingStory) -> Bool {
  proved require story.reported >= 0
  proved require is_on_course(schedule, product.schedule(), story)
  proved require is_on_course(schedule, product.saved_schedule(), story)
  proved require story.may_be_lost or product.schedule() == schedule.skip(story.reported)
  claim story.reported >= 0
  claim is_on_course(schedule, product.schedule(), story)
  claim is_on_course(schedule, product.saved_schedule(), story)
  claim story.may_be_lost or product.schedule() == schedule.skip(story.reported)
  claim if result { product.is_alarm_saved() }

  spec before = product.schedule()
  state = some(product.poll_alarm()) catch _ { none }
  now = product.chip.state.time
  latest = max(story.latest, now)
  proof {
    leaves_at_later_time(schedule, before, story.latest, latest)
    if before is some(pending) {
      if state is some(:fired_repeating(_, missed)) {
        skips_add_up(schedule, story.reported, missed + 1)
      }

      leaves_adds_up(schedule, pending, product.saved_schedule(), latest)
      if product.saved_schedule() is some(rest) { leaves_later_occurrences(pending, rest, now) }
    }
  }

  story.latest = latest
  if state is some(:fired_repeating(at, missed)) {
    story.reported += missed + 1
    story.last_fired = at
  }

  state is not none
}
