// A subscription service's first months, before and after a late event, and then by plan.
import cohorts { Choice, Event, NamedEvent, Period, Table }
import cohorts/report

// Each subscriber, and the months of 2026 in which they signed in.
const sign_ins: List<(Text, List<Int>)> = [
  ("ann", [1, 1, 2, 3, 4]),
  ("bob", [1, 3]),
  ("cy", [1, 2]),
  ("dee", [2, 3, 4]),
  ("eve", [2]),
  ("flo", [3, 4]),
  ("gus", [3]),
]

// Periods have to be consecutive numbers, so a number such as 202612 wouldn't do.
fn month_number(year: Int, month: Int) -> Period { year * 12 + month - 1 }

fn month_name(period: Period) -> Text { "{period / 12}-{(period % 12 + 1).zero_pad(2)}" }

fn main() {
  var log = List<Event<Text>>()
  for (subscriber, months) in sign_ins {
    for month in months {
      log.push(Event { key: subscriber, period: month_number(2026, month) })
    }
  }

  var activity = Table<Text>.new()
  activity.record_all(log)

  january = month_number(2026, 1)
  april = month_number(2026, 4)
  activity.finish_through(april - 1)

  Console.print("April (*) is still running, so it stays out of the averages.\n")
  Console.print(report.retention(activity, 12, month_name))
  Console.print(report.breakdown(activity, january, april, month_name))

  activity.record("flo", january)
  Console.print("A late event moves flo from March's cohort to January's.\n")
  Console.print(report.retention(activity, 12, month_name))

  // A name in a subscriber's first month sets their segment, so ann's upgrade is just activity.
  activity.record_all_named([
    NamedEvent { key: "ann", period: january, segment: "basic" },
    NamedEvent { key: "bob", period: january, segment: "basic" },
    NamedEvent { key: "cy", period: january, segment: "pro" },
    NamedEvent { key: "dee", period: january + 1, segment: "pro" },
    NamedEvent { key: "ann", period: april, segment: "pro" },
  ])
  Console.print("By the plan that each subscriber started on.\n")
  Console.print(report.comparison(activity, 12))

  plan = activity.segment_of("ann") else panic("ann has signed in")
  Console.print("Just those who started on {plan}, as ann did.\n")
  Console.print(report.breakdown(activity, january, april, month_name, Choice.of([plan])))
}
