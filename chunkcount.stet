// Counts patterns in a stream whose chunks are read separately, and in any order.
//
// Make a Machine from a Table, summarize each chunk with `Summary.of`, add the summaries to a
// Tally, and ask it for a Report, or for an Outlook on what's certain despite the gaps.

pub module

must only panic explicitly

import ./core/machine
import ./core/outlook
import ./core/outlook/stretch
import ./core/range
import ./core/refusal
import ./core/results
import ./core/summary
import ./core/tables
import ./core/tally

pub type Position = range.Position
pub type Range = range.Range

pub type Table = tables.Table
pub type Row = tables.Row
pub type Ending = tables.Ending
pub type Symbols = tables.Symbols
pub type Action = tables.Action
pub type TableError = tables.TableError
pub type Machine = machine.Machine

pub type Summary = summary.Summary
pub type Refusal = refusal.Refusal
pub type Tally = tally.Tally

pub type Report = tally.Report
pub type Partial = tally.Partial
pub type Results = results.Results

pub type Outlook = outlook.Outlook
pub type Bounds = stretch.Bounds
pub type CertainSpan = stretch.CertainSpan
