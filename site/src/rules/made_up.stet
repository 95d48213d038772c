// Makes up thirty years of rain, with the seasons of a part of Kenya and a few years that fail.
// It's for showing how tanks behave. None of it is a measurement.
import random { Rng }
import time
import ./rainfall { Rain, Record }

pub const years = 30

// `monthly` is rough millimeters from January on, `shower` is a usual wet day's millimeters, and
// `swing` is how much one half-year differs from the next.
pub table Climate | label: Str            | monthly: [Int; 12]                                    | shower: F64 | swing: F64 {
  lodwar          | "Lodwar, arid"        | [8, 6, 25, 48, 25, 8, 15, 10, 6, 10, 22, 14]          | 9.0         | 0.65
  kitui           | "Kitui, semi-arid"    | [40, 22, 85, 150, 40, 4, 2, 3, 5, 55, 220, 110]       | 13.0        | 0.42
  nairobi         | "Nairobi, highland"   | [55, 48, 95, 200, 150, 35, 17, 22, 25, 60, 150, 90]   | 10.0        | 0.3
  mombasa         | "Mombasa, coast"      | [30, 15, 60, 165, 255, 95, 70, 62, 62, 105, 105, 75]  | 10.0        | 0.3
  kisumu          | "Kisumu, by the lake" | [80, 80, 165, 210, 165, 85, 70, 90, 90, 95, 135, 105] | 10.5        | 0.2
}

// How much of one half-year's luck carries into the next. It's what makes rains fail twice running.
const memory = 0.35

// How much likelier rain is after a wet day than after a dry one.
const stickiness = 0.35

// The same climate and seed always give the same rain.
pub fn record(climate: Climate, seed: Int) -> Record {
  var rng = random.new(seed), rain = List<Rain>(), luck = 0.0, was_wet = false
  for year in 1..=years {
    for month in 1..=12 {
      // The long rains and the short rains each have their own luck.
      if month == 3 or month == 9 {
        luck = memory * luck + (1.0 - memory * memory).sqrt() * rng.normal()
      }

      days = time.days_in_month(year, month)
      wet_share = share_of_wet_days(climate, month, days, luck)
      for _ in 0..days {
        was_wet =
          rng.chance(wet_share * (1.0 - stickiness) + if was_wet { stickiness } else { 0.0 })
        rain.push(if was_wet { shower(climate, edit rng) } else { 0 })
      }
    }
  }

  Record { first_date: rainfall.undated_start, rain }
}

fn share_of_wet_days(climate: Climate, month: Int, days: Int, luck: F64) -> F64 {
  // This averages 1, so good seasons make up for bad ones.
  factor = (climate.swing * luck - climate.swing * climate.swing / 2.0).exp()
  min(factor * F64(climate.monthly[month - 1]) / climate.shower / F64(days), 0.95)
}

// Most showers are light and a few are heavy. They're given to a tenth of a millimeter, as a gauge
// is read.
fn shower(climate: Climate, edit rng: Rng) -> Rain {
  millimeters = -climate.shower * (1.0 - rng.float()).ln()
  (millimeters * 10.0).round().to_int_clamped(1, 2500) * 10
}
