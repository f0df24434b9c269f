// Runs buyers' standing instructions through a tea auction's catalog. `Sale.new` or
// `Sale.from_json` checks the papers, `Results.of` runs the auction, and `tables` lays it out.
pub module

import ./src/mistakes
import ./src/paperwork
import ./src/places
import ./src/report
import ./src/results
import ./src/sale
import ./src/values
import ./src/warnings

// The values that papers are written in.
pub type Usd = values.Usd
pub type Money = values.Money
pub type Price = values.Price
pub type Rate = values.Rate
pub type Count = values.Count
pub type Name = values.Name
pub type Gardens = paperwork.Gardens
pub type LotNumbers = paperwork.LotNumbers

// What goes into an auction.
pub type Lot = paperwork.Lot
pub type Buyer = paperwork.Buyer
pub type Instruction = paperwork.Instruction
pub type GardenLimit = paperwork.GardenLimit
pub type LotPrice = paperwork.LotPrice
pub type Split = paperwork.Split
pub type Papers = paperwork.Papers
pub type Mistake = mistakes.Mistake
pub type Place = places.Place
pub type Sale = sale.Sale

// What comes out of it.
pub type Results = results.Results
pub type Sold = results.Sold
pub type Purchase = results.Purchase
pub type Unsold = results.Unsold
pub type Unfilled = results.Unfilled
pub type Warning = warnings.Warning

// Lays out the results for people to read, as the command prints them.
pub fn tables(outcome: Results) -> Text { report.text(outcome) }

// Lists each grade or garden that an instruction names and no lot has, which may be mistyped. They
// come in the order of the instructions, with the grade first, and then each garden once.
pub fn warnings_of(checked: Sale) -> List<Warning> { warnings.find(checked) }
