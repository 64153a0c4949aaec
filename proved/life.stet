// One alarm's whole life, through any list of events. This adds up the claims in product.stet.

import ../rtc { Time }
import ./product { Product, no_alarm }

// Everything that can happen, apart from replacing or canceling the alarm, or losing all power.
pub type Event = wait | restart | poll_alarm | now | set_time(Time) | correct(Time) | clear_warning

pub data Story {
  firings: Size = 0,

  // The product restarted after a poll failed with the alarm due, and before one got through.
  may_be_lost: Bool = false,
}

// Sets an alarm, and then lets the events happen. It only fails if setting the alarm does.
pub fn live(edit product: Product, at: Time, events: [Event]) -> Story {
  // **The alarm fires once.** Until it has, it's still pending, so the product will be woken for
  // it.
  claim if succeeds { result.firings <= 1 }
  claim if succeeds and result.firings == 0 { product.alarm() == at or result.may_be_lost }

  product.set_alarm(at)
  var story = Story {}, is_firing = false
  for event in events {
    invariant product.alarm() == no_alarm or (product.alarm() == at and story.firings == 0)
    invariant product.is_alarm_saved() or is_firing

    // The alarm only goes by firing, or by a restart while it's firing.
    invariant product.alarm() == at or story.firings == 1 or story.may_be_lost

    match event {
      :wait => product.wait()
      :restart => {
        product.restart()
        if is_firing { story.may_be_lost = true }
        is_firing = false
      }
      :poll_alarm => {
        state = product.poll_alarm() catch _ {
          if at <= product.chip.state.time { is_firing = true }
          continue
        }

        if state is :fired(_) { story.firings += 1 }
        is_firing = false
      }
      :now => _ = product.now() catch _ { continue }
      :set_time(time) => product.set_time(time) catch _ {}
      :correct(reference) => _ = product.correct(reference) catch _ { continue }
      :clear_warning => product.clear_battery_warning() catch _ {}
    }
  }

  story
}
