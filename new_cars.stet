// Shares a month's cars among dealers. This is all that another project can import.
pub module

import ./src/allocation
import ./src/build_list
import ./src/month
import ./src/report
import ./src/supply

// What goes in.
pub type Month = month.Month
pub type PeriodDays = month.PeriodDays
pub type Factory = month.Factory
pub type Dealer = month.Dealer
pub type Order = month.Order
pub type Choice = month.Choice
pub type Mistake = month.Mistake

// What comes out.
pub type Allocation = allocation.Allocation
pub type Refusal = allocation.Refusal
pub type Wait = allocation.Wait
pub type BuildList = build_list.BuildList
pub type Car = build_list.Car
pub type Award = build_list.Award
pub type Loss = build_list.Loss
pub type Cause = build_list.Cause
pub type Request = build_list.Request
pub type Purpose = build_list.Purpose
pub type Standing = supply.Standing
pub type Cars = supply.Cars
pub type Days = supply.Days
pub type Rate = supply.Rate
pub type SellingDays = supply.SellingDays

// Fills the verified orders, and then shares what's left among the showrooms.
pub fn allocate(plan: Month) -> Allocation fails Mistake {
  claim same as allocation.allocate

  allocation.allocate(plan)
}

// Why one of this allocation's cars went to its dealer, and what happened to it before that.
pub fn explain(outcome: Allocation, car: Car) -> Text { report.explain(outcome, car) }

// The whole outcome, for people to read.
pub fn to_text(outcome: Allocation) -> Text { report.to_text(outcome) }

// Just the cars to build, for another program to read.
pub fn to_csv(outcome: Allocation) -> Text { report.to_csv(outcome) }

// Whatever a caller does, a car is only awarded, switched or taken back by a function that requires
// a reason for it.
claim never uses BuildList.assign except [
  Allocation.give_to_order,
  Allocation.give_to_showroom,
  Allocation.switch_car,
]

claim never uses Allocation.switch_car except [Allocation.amend]
claim never uses BuildList.take_back except [Allocation.take_back]
