// A season's terms, once they're compiled.

part compiler, wording

import ./calendar { Days }
import ./leg { Kilometers, Point, Wind }
import ./money { Share, Step }
import ./rain { Gauges, Millimeters }

// Every trigger applies to every market.
pub type Terms {
  pub readonly season: Days,
  pub readonly step: Step,
  pub readonly markets: Map<Text, Market>,
  pub readonly triggers: List<Trigger>,
}

pub data Market { place: Point, gauges: Gauges }

pub type DayCount = Int where it >= 0
pub type RunLength = Int where it >= 1

pub data Trigger { name: Text, waiting_days: DayCount, peril: Peril }
pub type Peril = storm(List<StormTier>) | rain(RunLength, List<RainTier>)

pub data StormTier { clause: Clause, distance: Kilometers, wind: Wind }
pub data RainTier { clause: Clause, total: Millimeters }

// What a tier pays, and where and how the terms word it.
pub data Clause { share: Share, line: Int, text: Text }
