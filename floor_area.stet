// Settles building applications that compete for the same unused floor area. This is all that
// another project sees. The work is done in src/, where each type is described.
pub module

import ./src/floor_area as library
import ./src/register
import ./src/settlement
import ./src/source
import ./src/town
import ./src/units

// Replays the register by date, and serves its applications by priority.
pub fn settle(entries: Register) -> Settlement fails Problem uses nothing {
  library.settle(entries)
}

pub type Id = units.Id
pub type SquareMeters = units.SquareMeters
pub type Area = units.Area

// What the office supplies.
pub type Register = register.Register
pub type Zone = register.Zone
pub type Plot = register.Plot
pub type Division = register.Division
pub type Parts = register.Parts
pub type Part = register.Part
pub type Building = register.Building
pub type Transfer = register.Transfer
pub type Application = register.Application
pub type StatedArea = register.StatedArea
pub type Ratio = register.Ratio
pub type Percent = register.Percent

// What it gets back.
pub type Settlement = settlement.Settlement
pub type PlotStatement = settlement.PlotStatement
pub type Remainder = settlement.Remainder
pub type Stake = settlement.Stake
pub type TransferOutcome = settlement.TransferOutcome
pub type Obstacle = settlement.Obstacle
pub type Decision = settlement.Decision
pub type Refusal = settlement.Refusal
pub type SourceStatement = settlement.SourceStatement
pub type Booking = settlement.Booking
pub type Draw = source.Draw
pub type Origin = source.Origin
pub type Use = source.Use

// A mistake in the register.
pub type Problem = town.Problem
pub type Entry = town.Entry
pub type Kind = town.Kind
