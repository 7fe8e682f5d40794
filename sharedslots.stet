// Lets attributes that never occur together share bytes in one fixed-size record.
//
// Declare a Tree of categories, and make a Layout from it. README.md has an example.

pub module

import ./src/layout
import ./src/tree
import ./src/values

pub type Capacity = values.Capacity

pub type Tree = tree.Tree
pub type Attribute = tree.Attribute
pub type Group = tree.Group
pub type Category = tree.Category
pub type Name = tree.Name
pub type TreeError = tree.TreeError

pub type Kind = values.Kind
pub type Value = values.Value

pub type Layout = layout.Layout
pub type Sizing = layout.Sizing
pub type AttributeId = layout.AttributeId
pub type LayoutError = layout.LayoutError
pub type DamagedLayout = layout.DamagedLayout
pub type ListingError = layout.ListingError

pub type Migration = layout.Migration
pub type Move = layout.Move
pub type Unconvertible = layout.Unconvertible

pub type History = layout.History
pub type Version = layout.Version
pub type DamagedHistory = layout.DamagedHistory
pub type CannotForget = layout.CannotForget
pub type Refusal = layout.Refusal
pub type Reached = layout.Reached
pub type StoreError = layout.StoreError
pub type RefusedRecord = layout.RefusedRecord
