// Gathers a sensor's faults, which are the times when it was stuck or had changed its interval.
part of screening

pub type Reason = stuck(Symptom) | changed_interval

pub fn Reason.description(self) -> Str {
  match self {
    :stuck(symptom) => symptom.description
    :changed_interval => "changed interval"
  }
}

pub data Fault { reason: Reason, start: Int, end: Int }

spec fn covers(faults: [Fault], start: Int, end: Int) -> Bool {
  any fault in faults { fault.start <= start and end <= fault.end }
}

spec fn is_in_fault(reading: Reading, faults: [Fault]) -> Bool {
  any fault in faults { fault.start <= reading.time < fault.end }
}

spec fn Fault.is_real(self, readings: [Reading], interval: Int) -> Bool {
  match @reason {
    :stuck(symptom) => symptom.explains(self, readings, interval)
    :changed_interval => change_explains(self, readings, interval)
  }
}

spec fn are_the_faults(faults: [Fault], readings: [Reading], interval: Int) -> Bool {
  every symptom: Symptom { symptom.is_always_found(readings, interval, faults) }
    and has_every_change(faults, readings, interval, readings.size)
    and every fault in faults { fault.is_real(readings, interval) }
}

fn find_faults(readings: [Reading], interval: Interval) -> List<Fault> {
  proved require in_time_order(readings)
  claim are_the_faults(result, readings, interval)

  var faults = List<Fault>()
  for index, symptom in Symptom.all {
    invariant every fault in faults { fault.is_real(readings, interval) }
    invariant every done in Symptom.all[..index] {
      done.is_always_found(readings, interval, faults)
    }

    add_new(edit faults, symptom.faults_in(readings, interval))
  }

  add_new(edit faults, interval_changes(readings, interval))
  faults.sorted_by(fault => fault.start)
}

// A frozen sensor also has a stuck speed and a stuck count, but it's one fault.
fn add_new(edit faults: List<Fault>, found: [Fault]) {
  claim every fault in faults { (old faults).has(fault) or found.has(fault) }
  claim every fault in old faults { faults.has(fault) }
  claim every fault in found { covers(faults, fault.start, fault.end) }

  known = FaultIndex(faults)
  faults += found.filter(fault => not known.encloses(fault.start, fault.end))
}
