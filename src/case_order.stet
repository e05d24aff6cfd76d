// The order in which a search checks the load cases. Similar stacks are limited by the same few
// cases, so those that lately limited one come first.
import ./jobs { Job }

// It lists each of a job's cases once, by its index.
pub type CaseOrder { pub readonly cases: List<Size> }

// It starts from the loads alone, so the order of the cases in the file can't change the stack.
pub fn CaseOrder.new(job: Job) -> CaseOrder {
  var cases: List<Size> = List.filled_by(job.cases.size, index => index)
  cases.sort_by(index => {
    load = job.cases[index].load
    (n, m) = (load.forces, load.moments)
    (-(n.x.abs() + n.y.abs() + n.xy.abs()), n.x, n.y, n.xy, m.x, m.y, m.xy, load.degrees_above_cure)
  })

  CaseOrder { cases }
}

pub fn CaseOrder.put_first(edit self, case: Size) {
  at = @cases.find(case) else panic("every case is listed")
  @cases[..at + 1].rotate_right(1)
}
