// The order in which stages are lent the time that nobody can use on their own budget.

must only panic explicitly

import ./pipeline { PipelineKind }
import ./units { Importance }

// All the stages of a pipeline are in one class, and the classes borrow in this order.
//
// A batch job without minimums mustn't change a plain or borrowing pipeline's report. It would if
// it held up a job that has some, since that one would then use them for longer.
pub type BorrowerClass = borrowing | batch_with_minimum | batch_without_minimum

// Where every pipeline is batch there's no such report to protect, so they're all in one class. A
// plain pipeline never borrows, so its class doesn't matter.
pub table class_of(kind: PipelineKind, has_minimums: Bool, is_all_batch: Bool) -> BorrowerClass {
  :plain or :borrowing | _     | _     => :borrowing
  :batch               | false | false => :batch_without_minimum
  :batch               | _     | _     => :batch_with_minimum
}

// A worker's place in the line for unused time. It has a copy of all that the order goes by.
pub data Borrower { class: BorrowerClass, importance: Importance, pipeline: Size, worker: Size }

// The earlier class goes first, then the higher importance, then the pipeline that's listed first,
// and then its later stage, so that items leave before more are started.
pub fn borrows_first(a: Borrower, b: Borrower) -> Bool {
  if a.class != b.class { return Int(a.class) < Int(b.class) }
  if a.importance != b.importance { return a.importance > b.importance }
  if a.pipeline != b.pipeline { return a.pipeline < b.pipeline }
  a.worker > b.worker
}
