// What became of a node in a round. It's worked out once, at the round's end. The report prints it
// and the summary counts it, so the exit code is about just what was printed.
import ./diagnosis { Diagnosis }
import ./watch { LowReading }

pub type Conclusion =
  | down  // It has no power, so it shows nothing, though it keeps its alarms.
  | missed(alarms: List<LowReading>)  // It has heard nothing of this round, so it has no table.
  | diagnosed(found: Diagnosis, alarms: List<LowReading>)

// The low readings that the node shows, in order of sensor.
pub fn Conclusion.alarms(self) -> [LowReading] {
  match self {
    :down => []
    :missed(alarms) | :diagnosed(_, alarms) => alarms
  }
}
