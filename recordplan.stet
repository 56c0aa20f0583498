// Compares and hashes records in their buffers, by a plan that's derived from their layout.

pub module

must only panic explicitly

import ./src/layout
import ./src/order
import ./src/plan

pub type Layout = layout.Layout
pub type Field = layout.Field
pub type Meaning = layout.Meaning
pub type Bits = layout.Bits
pub type Union = layout.Union
pub type Case = layout.Case
pub type Counted = layout.Counted
pub type Slots = layout.Slots
pub type LayoutError = layout.LayoutError
pub type Problem = layout.Problem
pub type Order = order.Order
pub type Plan = plan.Plan
