// How each herd is faring, for the game's debrief.

import ./adult { Adult }
import ./circle { Circle }
import ./herd { Herd, herds_of, members_of }
import ./level { to_share }

pub data HerdReport {
  id: Int,
  // The id that add_herd gave to the herd that these animals were added in.
  origin: Int,
  species: Int,
  adults: Int,
  calves: Int,
  // The adults' mean, from 0 to 1.
  thirst: F64,
  // The drinking time that its adults have lost to the vehicle, added up. Divide it by `adults` for
  // how long the herd was kept from the water.
  lost_seconds: F64,
  // The ground that it's keeping out of, if it has lost patience and is going round.
  circle: Circle?,
}

// In microseconds.
spec fn lost_by_herd(adults: [Adult], id: Int) -> Int {
  adults.sum(adult => if adult.herd == id { adult.loss.total().micros() } else { 0 })
}

spec fn is_true_of(report: HerdReport, adults: [Adult]) -> Bool {
  lost = lost_by_herd(adults, report.id)
  report.adults == adults.count(adult => adult.herd == report.id)
    and report.calves
      == adults.sum(adult => if adult.herd == report.id { adult.family.calves.size } else { 0 })
    and Int.min_value() <= lost <= Int.max_value()
    and identical(report.lost_seconds, F64(lost) / 1e6)
    and any adult in adults {
      adult.herd == report.id and identical(adult.circle(), report.circle)
    }
}

// Each report has its own herd's figures, and every adult's loss is in exactly one of them.
pub spec fn account_for(reports: [HerdReport], adults: [Adult]) -> Bool {
  (every report in reports { report.adults > 0 and is_true_of(report, adults) })
    and (every adult in adults { reports.count(report => report.id == adult.herd) == 1 })
    and reports.sum(report => lost_by_herd(adults, report.id))
      == adults.sum(adult => adult.loss.total().micros())
}

pub fn reports_on(adults: [Adult]) -> List<HerdReport> {
  claim account_for(result, adults)

  reports = herds_of(adults).map(herd => report_on(herd, adults))
  proof losses_add_up(reports, adults)
  reports
}

proof fn losses_add_up(reports: [HerdReport], adults: [Adult]) {
  require every adult in adults { reports.count(report => report.id == adult.herd) == 1 }

  claim reports.sum(report => lost_by_herd(adults, report.id))
    == adults.sum(adult => adult.loss.total().micros())

  sum_by_rows_or_columns(
    reports,
    adults,
    (report, adult) => if adult.herd == report.id { adult.loss.total().micros() } else { 0 },
    report => lost_by_herd(adults, report.id),
    adult => adult.loss.total().micros(),
  )
}

fn report_on(herd: Herd, adults: [Adult]) -> HerdReport {
  proved require herd.members == members_of(adults, herd.id)

  claim result.id == herd.id and result.adults > 0 and is_true_of(result, adults)

  first = adults[herd.members[0]]
  lost = herd.members.sum(index => adults[index].loss.total().micros())
  proof sum_over_herd(adults, herd.id, adult => adult.loss.total().micros())
  proof sum_over_herd(adults, herd.id, adult => adult.family.calves.size)
  HerdReport {
    id: herd.id,
    origin: first.origin,
    species: first.species_id,
    adults: herd.members.size,
    calves: herd.members.sum(index => adults[index].family.calves.size),
    thirst: to_share(herd.mean_thirst(adults)),
    lost_seconds: F64(lost) / 1e6,
    circle: first.circle(),
  }
}

proof fn sum_over_herd(adults: [Adult], id: Int, f: fn(Adult) -> Int) {
  claim members_of(adults, id).sum(index => f(adults[index]))
    == adults.sum(adult => if adult.herd == id { f(adult) } else { 0 })
  claim members_of(adults, id).size == adults.count(adult => adult.herd == id)
}
