// Runs buyers' standing instructions through a tea auction's catalog. `Sale.new` or
// `Sale.from_json` checks the papers, `Results.of` runs the auction, and `tables` lays it out.
pub module

import ./src/places
import ./src/report
import ./src/results
import ./src/sale
import ./src/warnings

// The values that papers are written in.
pub type Usd = sale.Usd
pub type Money = sale.Money
pub type Price = sale.Price
pub type Rate = sale.Rate
pub type Count = sale.Count
pub type Name = sale.Name
pub type Gardens = sale.Gardens
pub type LotNumbers = sale.LotNumbers

// What goes into an auction.
pub type Lot = sale.Lot
pub type Buyer = sale.Buyer
pub type Instruction = sale.Instruction
pub type GardenLimit = sale.GardenLimit
pub type LotPrice = sale.LotPrice
pub type Split = sale.Split
pub type Papers = sale.Papers
pub type Mistake = sale.Mistake
pub type Place = places.Place
pub type Sale = sale.Sale

// What comes out of it.
pub type Results = results.Results
pub type Sold = results.Sold
pub type Purchase = results.Purchase
pub type Unsold = results.Unsold
pub type Unfilled = results.Unfilled
pub type Warning = warnings.Warning

// Lays out the results for people to read, as the command prints them.
pub fn tables(outcome: Results) -> Text { report.text(outcome) }

// Lists each grade or garden that an instruction names and no lot has, which may be mistyped. They
// come in the order of the instructions, with the grade first, and then each garden once.
pub fn warnings_of(checked: Sale) -> List<Warning> { warnings.find(checked) }
