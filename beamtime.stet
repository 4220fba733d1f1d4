// Bills free beam time whose results are kept private, and refunds it when they're published.
// This module is all that other projects see.
pub module

import time { Date }
import ./src/billing
import ./src/bills
import ./src/costs
import ./src/deadlines
import ./src/documents
import ./src/ledger
import ./src/promises
import ./src/records
import ./src/statements
import ./src/validation

// Adds the invoices and refunds that are due on `day` to the ledger. To see them without issuing
// them, pass a copy of it.
pub fn settle(edit ledger: Ledger, records: Records, day: Date) -> Statement
    fails Problem | LedgerMismatch | CostError {
  claim same as billing.settle

  billing.settle(edit ledger, records, day)
}

// What the facility knows.
pub type Records = records.Records
pub type RateTable = records.RateTable
pub type Session = records.Session
pub type Dataset = records.Dataset
pub type Stretch = records.Stretch
pub type Stretches = records.Stretches
pub type SharedTime = records.SharedTime
pub type Fault = records.Fault
pub type Publication = records.Publication
pub type Name = records.Name
pub type Money = records.Money
pub type Amount = records.Amount
pub type Minutes = records.Minutes
pub type BookedTime = records.BookedTime
pub type Work = records.Work
pub type SharedWork = records.SharedWork
pub type SessionIds = records.SessionIds
pub type Cause = records.Cause

// What has been issued.
pub type Ledger = ledger.Ledger
pub type Document = documents.Document
pub type Invoice = documents.Invoice
pub type Refund = documents.Refund
pub type RefundReason = documents.RefundReason
pub type Bill = bills.Bill
pub type Line = bills.Line
pub type Part = bills.Part

// What `settle` returns.
pub type Statement = statements.Statement
pub type Assessment = statements.Assessment
pub type Verdict = statements.Verdict
pub type Withheld = promises.Withheld
pub type Breach = promises.Breach
pub type Deadline = deadlines.Deadline

// Why records, a day or a saved ledger are refused.
pub type Problem = validation.Problem
pub type LedgerMismatch = billing.LedgerMismatch
pub type CostError = costs.CostError
pub type Inconsistent = ledger.Inconsistent
pub type WrongLine = ledger.WrongLine
