// Looks up whether a time is inside one of a sensor's faults.
part of screening

// A sensor can have tens of thousands of faults in a year, so they're searched by halves. With none
// inside an earlier one, the last that starts by some time is also the one that ends latest.
type FaultIndex { outermost: List<Fault> }
  claim every j in 0..@outermost.size {
    every i in 0..j {
      @outermost[i].start <= @outermost[j].start and @outermost[i].end < @outermost[j].end
    }
  }

fn FaultIndex.new(faults: [Fault]) -> FaultIndex {
  claim every fault in result.outermost { faults.has(fault) }
  claim every fault in faults { covers(result.outermost, fault.start, fault.end) }

  var outermost = List<Fault>()
  by_start = faults.sorted_by(fault => fault.start)
  for index, fault in by_start {
    invariant every kept in outermost { by_start[..index].has(kept) }
    invariant every done in by_start[..index] { covers(outermost, done.start, done.end) }

    if outermost.last() is some(last) and fault.end <= last.end { continue }
    outermost.push(fault)
  }

  FaultIndex { outermost }
}

fn FaultIndex.encloses(self, start: Int, end: Int) -> Bool {
  claim result == covers(@outermost, start, end)

  begun = @outermost.partition_point(fault => fault.start <= start)
  begun > 0 and end <= @outermost[begun - 1].end
}

fn FaultIndex.has(self, reading: Reading) -> Bool {
  claim result == is_in_fault(reading, @outermost)

  @encloses(reading.time, reading.time + 1)
}
